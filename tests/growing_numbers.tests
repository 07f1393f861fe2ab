// Searches of growing ranges, as a user of the package would write them.

import smallfirst { Limits, Report, Schema, Verdict, explore, growing_numbers, numbers, record }
import ./searches { check_sums, read_each }

const min_int = Int.min_value()
const max_int = Int.max_value()
const limits = Limits { max_size: 100 }

fn just(low: Int, high: Int, anchors: [Int] = []) -> Schema {
  Schema.new("N", [growing_numbers("N", low, high, anchors)])
}

fn read_numbers(schema: Schema) -> (List<Int>, Report) {
  read_each(schema, limits, (edit input, root) => input.number(root))
}

fn values_by_size(report: Report) -> Text { report.covered.map(each => "{each.values}").join(" ") }

test "with no anchors given, numbers grow from the one that's nearest to zero" {
  (seen, report) = read_numbers(just(-5, 9))
  expect seen == [0, 1, -1, 2, -2, 3, -3, 4, -4, 5, -5, 6, 7, 8, 9]
  expect values_by_size(report) == "1 2 4 6 2"
  expect "{report}".ends_with("\nHeld. Covered 15 values, the whole type.")

  (negatives, their_report) = read_numbers(just(-6, -3))
  expect negatives == [-3, -4, -5, -6] and values_by_size(their_report) == "1 1 2"
  expect read_numbers(just(3, 6)).0 == [3, 4, 5, 6]
}

test "anchors take turns as they're listed, and the first gets a number that's halfway" {
  (seen, report) = read_numbers(just(0, 10, [10, 0]))
  expect seen == [10, 0, 9, 1, 8, 2, 7, 3, 6, 4, 5] and values_by_size(report) == "2 2 4 3"
  expect read_numbers(just(0, 8, [6, 2])).0 == [6, 2, 7, 5, 3, 1, 8, 4, 0]
}

test "a wide range doesn't swamp a search" {
  expect "{check_sums()}" == """
    size 1: 1 passed, 0 failed, 0 discarded, in 1 run
    size 3: 1 passed, 0 failed, 0 discarded, in 1 run
    size 4: 2 passed, 0 failed, 0 discarded, in 2 runs
    size 5: 5 passed, 0 failed, 0 discarded, in 5 runs
    size 6: 11 passed, 1 failed, 0 discarded, in 12 runs
    Refuted by cons(0, cons(-1, nil)), of size 6.
    """
}

test "the budget follows the sizes of growing numbers" {
  cut_short = "\nsize 6: cut short by the budget, not covered\n"
  expect "{check_sums(max_runs: 10)}".ends_with(
    "{cut_short}Out of budget. Covered 9 values, up to size 5."
  )
  expect "{check_sums(max_runs: 11)}".ends_with(
    "{cut_short}Refuted by cons(0, cons(-1, nil)), of size 6."
  )
}

test "every Int is covered in 65 runs if the number isn't read" {
  (schema, largest) =
    each((just(min_int, max_int), "1"), (just(min_int, max_int, [min_int]), "9223372036854775808"))

  report = explore(schema, limits, (_, _) => :passed)
  expect report.runs == 65 and report.covered.size == 65
  expect "{report.covered[64].values}" == largest and "{smallfirst.count(schema, 65)}" == largest
  expect smallfirst.count(schema, each(0, 66, 1 << 56)).is_zero()
  expect "{report}".ends_with("\nHeld. Covered 18446744073709551616 values, the whole type.")
}

test "an anchor at the end of a range finds an overflow there" {
  span = record("Span", [("low", "End"), ("high", "End")])
  spans = Schema.new("Span", [span, growing_numbers("End", 0, max_int, [0, max_int])])
  report = explore(spans, limits, (edit input, root) => {
    low = input.number(input.field(root, "low"))
    high = input.number(input.field(root, "high"))
    if low > high { :discarded } else { Verdict.of(low.checked_add(high) is not none) }
  })

  expect "{report}" == """
    size 3: 2 passed, 1 failed, 1 discarded, in 4 runs
    Refuted by Span(9223372036854775807, 9223372036854775807), of size 3.
    """
}

test "a number that isn't read costs no run, and is shown as the first that gives the right size" {
  rows = Schema.new("Row", [
    record("Row", [("first", "First"), ("second", "Second"), ("third", "Digit")]),
    growing_numbers("First", 0, 100),
    growing_numbers("Second", 0, 100, [50, 7]),
    numbers("Digit", 0, 9),
  ])

  report = explore(rows, limits, (edit input, row) => {
    Verdict.of(input.number(input.field(row, "first")) < 5)
  })

  expect report.outcome is :refuted(found) and "{found.family_size}" == "20"
  expect "{report}" == """
    size 4: 20 passed, 0 failed, 0 discarded, in 1 run
    size 5: 60 passed, 0 failed, 0 discarded, in 2 runs
    size 6: 160 passed, 0 failed, 0 discarded, in 4 runs
    size 7: 340 passed, 60 failed, 0 discarded, in 8 runs
    Refuted by Row(5, 50, 0), of size 7. Only Row(5, _, _) was inspected.
    """
}

// There are 2^64 - 1 smaller numbers to skip.
test "reading a number goes straight to the size that's left for it" {
  var runs = 0
  report = explore(just(min_int, max_int), limits, (edit input, root) => {
    runs += 1
    Verdict.of(runs < 65 or input.value(root) != :number(min_int))
  })

  expect report.runs == 65 and report.is_exhaustive
  expect "{report}".ends_with("\nRefuted by -9223372036854775808, of size 65.")
}
