// Goes on from a report that held, and then from one that ran out of budget.

import smallfirst { Input, Limits, Part, Schema, Verdict, explore, list_of, numbers }

fn has_only_digits(edit input: Input, list: Part) -> Verdict {
  var rest = list
  while input.is_a(rest, "cons") {
    if input.number(input.field(rest, "head")) > 9 { return :failed }
    rest = input.field(rest, "tail")
  }

  :passed
}

fn main() {
  lists = Schema.new("List", [list_of("List", "Digit"), numbers("Digit", 0, 9)])
  first = explore(lists, Limits { max_size: 3 }, has_only_digits)

  further = Limits { start_size: first.next_size(), max_size: 7, max_runs: 500 }
  second = explore(lists, further, has_only_digits)

  third = explore(lists, Limits { start_size: second.next_size(), max_size: 7 }, has_only_digits)
  Console.print("{first}\n\n{second}\n\n{third}")
}
