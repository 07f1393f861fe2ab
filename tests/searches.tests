// Searches that several files of worked cases use.

import smallfirst {
  Input, Limits, Part, Report, Schema, Verdict, explore, growing_numbers, list_of,
}

// Searches with a property that always passes. Returns what it read in each run, and the report.
pub fn read_each<T: Owned>(
  schema: Schema,
  limits: Limits,
  read_root: fn(edit Input, Part) -> T,
) -> (List<T>, Report) {
  var seen = List<T>()
  report = explore(schema, limits, (edit input, root) => {
    seen.push(read_root(edit input, root))
    :passed
  })

  (seen, report)
}

fn sum_is_at_least_first(edit input: Input, list: Part) -> Verdict {
  var items = List<Int>(), rest = list
  while input.is_a(rest, "cons") {
    items.push(input.number(input.field(rest, "head")))
    rest = input.field(rest, "tail")
  }

  Verdict.of(items.is_empty() or items.sum() >= items[0])
}

// Searches lists of growing numbers with that property, which first fails in size 6.
pub fn check_sums(start_size: Size = 1, max_runs: Size? = none) -> Report {
  lists = Schema.new("List", [list_of("List", "Item"), growing_numbers("Item", -1000, 1000)])
  explore(lists, Limits { start_size, max_size: 100, max_runs }, sum_is_at_least_first)
}
