// Types that several files of tests use.

import ./smallfirst { Schema, alternative, choice, list_of, numbers }

// Lists of the numbers from 0 to `high`. One with n items has size 2n + 1.
pub fn lists(high: Int) -> Schema {
  Schema.new("List", [list_of("List", "Item"), numbers("Item", 0, high)])
}

// Binary trees. One with n forks has size 2n + 1.
pub fn trees() -> Schema {
  fork = alternative("fork", [("left", "Tree"), ("right", "Tree")])
  Schema.new("Tree", [choice("Tree", [alternative("leaf"), fork])])
}
