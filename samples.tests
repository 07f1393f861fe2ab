// Types and properties that several files of tests use.

import ./smallfirst { Input, Part, Schema, alternative, choice, list_of, numbers }

// Lists of the numbers from 0 to `high`. One with n items has size 2n + 1.
pub fn lists(high: Int) -> Schema {
  Schema.new("List", [list_of("List", "Item"), numbers("Item", 0, high)])
}

// Binary trees. One with n forks has size 2n + 1.
pub fn trees() -> Schema {
  fork = alternative("fork", [("left", "Tree"), ("right", "Tree")])
  Schema.new("Tree", [choice("Tree", [alternative("leaf"), fork])])
}

// Stops at the first item that's out of order, and leaves the rest of the list as a hole.
pub fn is_sorted(edit input: Input, list: Part) -> Bool {
  var rest = list, previous = Int.min_value()
  while input.is_a(rest, "cons") {
    item = input.number(input.field(rest, "head"))
    if item < previous { return false }
    previous = item
    rest = input.field(rest, "tail")
  }

  true
}
