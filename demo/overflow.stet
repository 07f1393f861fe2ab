// Finds an overflow at the far end of a range, by giving that end an anchor.

import smallfirst { Input, Limits, Part, Schema, Verdict, growing_numbers, record }

// This property is false: "the ends of a span can be added, to find its middle".
fn ends_can_be_added(edit input: Input, span: Part) -> Verdict {
  low = input.number(input.field(span, "low"))
  high = input.number(input.field(span, "high"))
  if low > high { :discarded } else { Verdict.of(low.checked_add(high) is not none) }
}

fn main() {
  spans = Schema.new("Span", [
    record("Span", [("low", "Index"), ("high", "Index")]),
    growing_numbers("Index", 0, Int.max_value(), anchors: [0, Int.max_value()]),
  ])

  Console.print("{smallfirst.explore(spans, Limits { max_size: 12 }, ends_can_be_added)}")
}
