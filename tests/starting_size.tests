// Searches that are given a starting size, as a user of the package would write them.

import smallfirst {
  Limits, Report, Schema, Verdict, alternative, choice, explore, growing_numbers, list_of, numbers,
  record,
}
import ./searches { check_sums, read_each }

const nothing_tested = "Nothing was tested, as no value passed or failed."

fn digit_lists() -> Schema {
  Schema.new("List", [list_of("List", "Digit"), numbers("Digit", 0, 9)])
}

fn small_range() -> Schema { Schema.new("N", [growing_numbers("N", -5, 9)]) }

fn read_values(schema: Schema, limits: Limits) -> (List<Text>, Report) {
  read_each(schema, limits, (edit input, root) => "{input.value(root)}")
}

fn read_digit_lists(limits: Limits) -> Report { read_values(digit_lists(), limits).1 }

test "a search begins at its starting size, and its report names both ends" {
  (start_size, max_size, sizes) = each((5, 7, "5 6 7"), (4, 8, "4 5 6 7 8"))
  max_runs: Size? = if each(true, false) { none } else { 1100 }
  (seen, report) = read_values(digit_lists(), Limits { start_size, max_size, max_runs })
  expect seen.size == 1100 and report.runs == 1100 and report.first_size == start_size
  expect report.covered.map(each => "{each.size}").join(" ") == sizes
  expect "{report}" == """
    size 5: 100 passed, 0 failed, 0 discarded, in 100 runs
    size 7: 1000 passed, 0 failed, 0 discarded, in 1,000 runs
    Held. Covered 1100 values, from size {start_size} up to size {max_size}.
    """
}

test "a starting size of 0 or 1 is the same as none" {
  (limits, ending) = each(
    (Limits { max_size: 7 }, "Held. Covered 1111 values, up to size 7."),
    (Limits { max_size: 7, max_runs: 0 }, "Out of budget. Covered 0 values, up to size 0."),
    (Limits { max_size: 0 }, "passed or failed. Covered 0 values, up to size 0."),
  )

  report = read_digit_lists(Limits { ..limits, start_size: each(0, 1) })
  expect report == read_digit_lists(limits) and "{report}".ends_with(ending)
}

test "the budget is only spent from the starting size on" {
  expect "{read_digit_lists(Limits { start_size: 5, max_size: 7, max_runs: 100 })}" == """
    size 5: 100 passed, 0 failed, 0 discarded, in 100 runs
    size 7: cut short by the budget, not covered
    Out of budget. Covered 100 values, from size 5 up to size 6.
    """

  expect "{read_digit_lists(Limits { start_size: 5, max_size: 7, max_runs: 99 })}" == """
    size 5: cut short by the budget, not covered
    Out of budget. Covered 0 values.
    """

  expect "{read_digit_lists(Limits { start_size: 4, max_size: 7, max_runs: 0 })}" == """
    size 5: cut short by the budget, not covered
    Out of budget. Covered 0 values, from size 4 up to size 4.
    """
}

test "a finite type ends the search, which doesn't say that it covered the whole type" {
  (seen, report) = read_values(small_range(), Limits { start_size: 4, max_size: 100 })
  expect seen.join(" ") == "4 -4 5 -5 6 7 8 9" and not report.is_exhaustive
  expect "{report}".ends_with("\nHeld. Covered 8 values, from size 4 up to size 5.")

  // Here no value was skipped.
  box = record("Box", [("bit", "Bit")])
  boxes = Schema.new("Box", [box, growing_numbers("Bit", 0, 1)])
  (_, whole) = read_values(boxes, Limits { start_size: 2, max_size: 100 })
  expect "{whole}".ends_with("\nHeld. Covered 2 values, from size 2 up to size 3.")
  expect not whole.is_exhaustive
}

test "a start beyond the limit or the largest value tests nothing, and doesn't count up to it" {
  (schema, start_size, max_size) = each(
    (small_range(), 6, 100),
    (small_range(), 4, 3),
    (small_range(), 1 << 56, 1 << 56),
    (digit_lists(), 1 << 56, (1 << 56) - 1),
  )

  (seen, report) = read_values(schema, Limits { start_size, max_size })
  expect seen.is_empty() and report.outcome == :vacuous and not report.is_exhaustive
  expect "{report}" == "{nothing_tested} Covered 0 values." and report.next_size() == start_size
}

test "a large size costs one run if nothing is read" {
  report = explore(digit_lists(), Limits { start_size: 41, max_size: 41 }, (_, _) => :passed)
  expect report.runs == 1
  expect "{report}".lines().last()
    == "Held. Covered 100000000000000000000 values, from size 41 up to size 41."
}

test "a value that would pass below the starting size doesn't make a property hold" {
  report = explore(digit_lists(), Limits { start_size: 3, max_size: 5 }, (edit input, list) => {
    if input.is_a(list, "nil") { Verdict.passed } else { :discarded }
  })

  expect report.runs == 2
  expect "{report}".ends_with("\n{nothing_tested} Covered 110 values, from size 3 up to size 5.")
}

test "going on from a report leaves no gap and repeats no completed size" {
  first = read_digit_lists(each(Limits { max_size: 5 }, Limits { max_size: 7, max_runs: 50 }))
  second = read_digit_lists(Limits { start_size: first.next_size(), max_size: 7 })
  expect first.covered + second.covered == read_digit_lists(Limits { max_size: 7 }).covered
}

const smallest_sum = "\nRefuted by cons(0, cons(-1, nil)), of size 6."

test "a failure gets the report that a search from size 1 would give" {
  report = check_sums(each(5, 6))
  expect "{report}".ends_with(smallest_sum) and report == check_sums(1)
}

test "a smaller counterexample is found below the starting size" {
  report = check_sums(each(7, 8, 20))
  expect "{report}".ends_with(smallest_sum) and "{report}" == "{check_sums(1)}"
  expect report.runs > check_sums(1).runs
}

test "the skipped sizes get the budget before the rest of the size that failed" {
  // Size 5 takes 5 runs, size 6 fails in the second of its 12, and the skipped sizes take 4.
  expect "{check_sums(5, 11)}".ends_with(smallest_sum) and check_sums(5, 11) == check_sums(1, 11)

  // Size 41 could never be finished.
  report = explore(digit_lists(), Limits { start_size: 41, max_size: 41 }, (edit input, list) => {
    Verdict.of("{input.value(list)}" == "nil")
  })

  expect report.runs == 12 and "{report}".ends_with("\nRefuted by cons(0, nil), of size 3.")
}

test "a failure that isn't known to be smallest is reported, but not as a counterexample" {
  report = check_sums(5, 10)
  expect report.outcome == :failed_at(6) and report.runs == 10
  expect "{report}" == """
    size 1: 1 passed, 0 failed, 0 discarded, in 1 run
    size 3: 1 passed, 0 failed, 0 discarded, in 1 run
    size 4: cut short by the budget, not covered
    Failed at size 6, but the budget ran out before the smaller sizes were checked.
    """

  expect check_sums(5, 7).outcome == :failed_at(6) and check_sums(5, 6).outcome == :out_of_budget
}

test "going back over sizes with no values needs no budget" {
  boxes = Schema.new("Box", [record("Box", [("bit", "Bit")]), numbers("Bit", 0, 1)])
  report = explore(boxes, Limits { start_size: 2, max_size: 2, max_runs: 1 }, (_, _) => :failed)
  expect report.outcome is :refuted(found) and "{found.value}" == "Box(0)"
}

test "a smaller counterexample is shown though the budget cuts its size short" {
  limits = Limits { start_size: 5, max_size: 5, max_runs: 8 }
  report = explore(digit_lists(), limits, (edit input, list) => {
    if input.is_a(list, "nil") { return :discarded }
    Verdict.of(input.number(input.field(list, "head")) != 2)
  })

  expect report.runs == 8 and report.next_size() == 3
  expect "{report}" == """
    size 1: 0 passed, 0 failed, 1 discarded, in 1 run
    size 3: cut short by the budget, not covered
    Refuted by cons(2, nil), of size 3. Only cons(2, _) was inspected.
    """
}

data EmptyList {}

test "a property's own failure in a skipped size ends the search, with no report" {
  var calls = 0
  expect explore(digit_lists(), Limits { start_size: 5, max_size: 5 }, (edit input, list) => {
    calls += 1
    if input.is_a(list, "nil") { fail EmptyList {} }
    :failed
  }) fails EmptyList {}

  expect calls == 2
}

test "a search from a type's only size is exhaustive if it went back, and not otherwise" {
  pair = record("Pair", [("first", "Bit"), ("second", "Bit")])
  pairs = Schema.new("Pair", [pair, numbers("Bit", 0, 1)])
  (has_failure, ending) = each(
    (true, "\nRefuted by Pair(1, 1), of size 3."),
    (false, "\nHeld. Covered 4 values, from size 3 up to size 3."),
  )

  report = explore(pairs, Limits { start_size: 3, max_size: 9 }, (edit input, root) => {
    if input.number(input.field(root, "first")) == 0 { return :passed }
    Verdict.of(input.number(input.field(root, "second")) == 0 or not has_failure)
  })

  expect report.runs == 3 and "{report}".ends_with(ending) and report.is_exhaustive == has_failure
}

// The first choice for a tree is a fork, which a smallest job has no room for.
fn jobs() -> Schema {
  fork = alternative("fork", [("left", "Tree"), ("right", "Tree")])
  Schema.new("Job", [
    record("Job", [("tree", "Tree"), ("level", "Level"), ("bit", "Bit")]),
    choice("Tree", [fork, alternative("leaf")]),
    growing_numbers("Level", -6, -3),
    numbers("Bit", 0, 1),
  ])
}

test "a counterexample from a skipped size has its holes completed for that size" {
  report = explore(jobs(), Limits { start_size: 9, max_size: 9 }, (edit input, job) => {
    Verdict.of(input.number(input.field(job, "bit")) != 1)
  })

  expect report.runs == 4
  expect "{report}" == """
    size 4: 1 passed, 1 failed, 0 discarded, in 2 runs
    Refuted by Job(leaf, -3, 1), of size 4. Only Job(_, _, 1) was inspected.
    """
}

test "if the skipped sizes all pass, the first failure is completed for its own size" {
  var calls = 0
  report = explore(jobs(), Limits { start_size: 9, max_size: 9 }, (_, _) => {
    calls += 1
    Verdict.of(calls > 1)
  })

  expect report.runs == 6
  expect "{report}" == """
    size 4: 2 passed, 0 failed, 0 discarded, in 1 run
    size 5: 2 passed, 0 failed, 0 discarded, in 1 run
    size 6: 6 passed, 0 failed, 0 discarded, in 1 run
    size 7: 2 passed, 0 failed, 0 discarded, in 1 run
    size 8: 8 passed, 0 failed, 0 discarded, in 1 run
    size 9: 0 passed, 4 failed, 0 discarded, in 1 run
    Refuted by Job(fork(fork(leaf, leaf), leaf), -4, 0), of size 9. Only _ was inspected.
    """
}
