// Checks two binary searches on every list of up to 12 digits. One of them has a bug.

import smallfirst { Input, Limits, Part, Schema, Verdict, list_of, numbers, record }

fn buggy_search(sorted: [Int], wanted: Int) -> Bool {
  var low = 0, high = sorted.size
  while low < high {
    middle = (low + high) / 2
    if sorted[middle] == wanted { return true }
    if sorted[middle] < wanted { low = middle + 1 } else { high = middle - 1 }
  }

  false
}

fn mended_search(sorted: [Int], wanted: Int) -> Bool {
  var low = 0, high = sorted.size
  while low < high {
    middle = (low + high) / 2
    if sorted[middle] == wanted { return true }
    if sorted[middle] < wanted { low = middle + 1 } else { high = middle }
  }

  false
}

// Returns a list's items, or none if they don't rise. It gives up at the first item that's out of
// order, so all the lists that begin that way are discarded in one run.
fn read_rising(edit input: Input, list: Part) -> List<Int>? {
  var items = List<Int>(), rest = list
  while input.is_a(rest, "cons") {
    item = input.number(input.field(rest, "head"))
    if items.last() is some(previous) and item <= previous { return none }
    items.push(item)
    rest = input.field(rest, "tail")
  }

  items
}

fn agrees_with_a_scan(edit input: Input, query: Part, search: fn([Int], Int) -> Bool) -> Verdict {
  items = read_rising(edit input, input.field(query, "items")) else return :discarded
  wanted = input.number(input.field(query, "wanted"))
  Verdict.of(search(items, wanted) == items.has(wanted))
}

fn main() {
  queries = Schema.new("Query", [
    record("Query", [("items", "Digits"), ("wanted", "Digit")]),
    list_of("Digits", "Digit"),
    numbers("Digit", 0, 9),
  ])

  // The record, the wanted digit and `nil` count 1 each, and each item counts 2 with its `cons`.
  limits = Limits { max_size: 3 + 2 * 12, max_runs: 1_000_000 }

  buggy = smallfirst.explore(queries, limits, (edit input, query) => {
    agrees_with_a_scan(edit input, query, buggy_search)
  })

  Console.print("The buggy search:\n{buggy}\n")

  mended = smallfirst.explore(queries, limits, (edit input, query) => {
    agrees_with_a_scan(edit input, query, mended_search)
  })

  Console.print("The mended search:\n{mended}")
}
