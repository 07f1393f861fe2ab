// Finds the input on which some code panics.

import smallfirst { Input, Limits, Part, Schema, Verdict, explore, list_of, numbers }
import tasks

// The code under test, which divides by zero if it's given 7.
fn share(item: Int) -> Int { 100 / (item - 7) }

fn second_item_has_a_share(edit input: Input, list: Part) -> Verdict {
  if input.is_a(list, "nil") { return :discarded }
  rest = input.field(list, "tail")
  if input.is_a(rest, "nil") { return :discarded }

  // The Input can't be read in isolation, so what the code needs is read first.
  second = input.number(input.field(rest, "head"))
  _ = tasks.isolated(() => share(second)) catch tasks.StopReport(_) { return :failed }
  :passed
}

fn main() {
  lists = Schema.new("List", [list_of("List", "Digit"), numbers("Digit", 0, 9)])
  Console.print("{explore(lists, Limits { max_size: 9 }, second_item_has_a_share)}")
}
