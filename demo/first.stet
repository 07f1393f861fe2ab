// The first search that README.md shows.

import smallfirst { Input, Limits, Part, Schema, Verdict, explore, list_of, numbers }

// This property is false: "a list that begins with 0 never has 7 second".
fn no_seven_after_zero(edit input: Input, list: Part) -> Verdict {
  if input.is_a(list, "nil") or input.number(input.field(list, "head")) != 0 { return :discarded }
  rest = input.field(list, "tail")
  Verdict.of(input.is_a(rest, "nil") or input.number(input.field(rest, "head")) != 7)
}

fn main() {
  lists = Schema.new("List", [list_of("List", "Digit"), numbers("Digit", 0, 9)])
  report = explore(lists, Limits { max_size: 20, max_runs: 1000 }, no_seven_after_zero)
  Console.print("{report}")
}
