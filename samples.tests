// Types, properties and helpers that several files of tests use.

import runtime
import tasks
import ./smallfirst {
  Definition, Input, Part, Schema, alternative, choice, growing_numbers, list_of, numbers, record,
}

// Lists of the numbers from 0 to `high`. One with n items has size 2n + 1.
pub fn lists(high: Int) -> Schema {
  Schema.new("List", [list_of("List", "Item"), numbers("Item", 0, high)])
}

// The numbers from 0 to 9, as a growing range.
pub fn growing_from(anchors: [Int]) -> Schema {
  Schema.new("N", [growing_numbers("N", 0, 9, anchors)])
}

// Binary trees. One with n forks has size 2n + 1.
pub fn trees() -> Schema {
  fork = alternative("fork", [("left", "Tree"), ("right", "Tree")])
  Schema.new("Tree", [choice("Tree", [alternative("leaf"), fork])])
}

// Stops at the first item that's out of order, and leaves the rest of the list as a hole.
pub fn is_sorted(edit input: Input, list: Part) -> Bool {
  var rest = list, previous = Int.min_value()
  while input.is_a(rest, "cons") {
    item = input.number(input.field(rest, "head"))
    if item < previous { return false }
    previous = item
    rest = input.field(rest, "tail")
  }

  true
}

// A record of optional fields that all have different types, so that most runs meet a new bag.
pub fn settings(options: Size) -> Schema {
  names = List.filled_by(options, n => "Option{n}")
  var definitions: List<Definition> = [record("Settings", names.map(name => (name[..], name[..])))]
  for n, name in names {
    definitions.push(choice(name, [alternative("unset"), alternative("set", [("to", "Level{n}")])]))
    definitions.push(numbers("Level{n}", 0, n))
  }

  Schema.new("Settings", definitions)
}

// Looks at whether each of the settings is set, but not at its level.
pub fn count_set(edit input: Input, root: Part, options: Size) -> Int {
  var set = 0
  for n in 0..options {
    if input.is_a(input.field(root, "Option{n}"), "set") { set += 1 }
  }

  set
}

// Returns the message that an action panics with, or none if it doesn't. The message is as it's
// written in the source, since a stop's details hold no values.
pub fn panic_of<T, E: Copy>(action: concurrent fn() -> T fails E) -> Text? {
  tasks.isolated(() => { _ = action() }) catch tasks.StopReport(_) {
    return runtime.last_stop()?.message else "stopped with no message"
  }

  none
}
