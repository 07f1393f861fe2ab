import ./samples { count_set, is_sorted, lists, settings, trees }
import ./smallfirst { alternative, choice, count, explore, list_of, numbers, record }

// Lists each size that has values, as "size: passed+failed+discarded in runs".
fn tallies(report: Report) -> List<Text> {
  report.covered
    .filter(each => not each.values.is_zero())
    .map(each => "{each.size}: {each.passed}+{each.failed}+{each.discarded} in {each.runs}")
}

fn sorted_only(edit input: Input, list: Part) -> Verdict {
  if is_sorted(edit input, list) { :passed } else { :discarded }
}

test "a property that inspects nothing settles each size in one run" {
  report = explore(lists(9), Limits { max_size: 5 }, (_, _) => :passed)
  expect report.covered.map(each => each.size) == [1, 2, 3, 4, 5]
  expect tallies(report) == ["1: 1+0+0 in 1", "3: 10+0+0 in 1", "5: 100+0+0 in 1"]
  expect report.runs == 3 and "{report.values_covered()}" == "111"
}

test "a list's tail is left alone once the list is out of order" {
  report = explore(lists(1), Limits { max_size: 9 }, sorted_only)
  expect tallies(report) == [
    "1: 1+0+0 in 1",
    "3: 2+0+0 in 2",
    "5: 3+0+1 in 4",
    "7: 4+0+4 in 7",
    "9: 5+0+11 in 11",
  ]
}

test "counts stay exact beyond 64 bits" {
  report = explore(lists(1), Limits { max_size: 201 }, sorted_only)
  expect tallies(report).last() == "201: 101+0+1267650600228229401496703205275 in 5051"
  expect "{report.values_covered()}" == "2535301200456458802993406410751"
}

test "a later field can be inspected while an earlier one stays a hole" {
  report = explore(trees(), Limits { max_size: 9 }, (edit input, tree) => {
    if input.name(tree) == "leaf" { return :discarded }
    if input.is_a(input.field(tree, "right"), "leaf") { :passed } else { :discarded }
  })

  expect tallies(report)[2..] == ["5: 1+0+1 in 2", "7: 2+0+3 in 2", "9: 5+0+9 in 2"]
}

test "naming a field doesn't fill it, and asking twice gives one answer" {
  pair = record("Pair", [("wide", "Wide"), ("top", "Top")])
  wide = numbers("Wide", Int.min_value(), Int.max_value())
  top = numbers("Top", Int.max_value() - 1, Int.max_value())
  report = explore(Schema.new("Pair", [pair, wide, top]), Limits { max_size: 3 }, (input, root) => {
    _ = input.field(root, "wide")
    Verdict.of(input.number(input.field(root, "top")) == input.number(input.field(root, "top")))
  })

  expect tallies(report) == ["3: 36893488147419103232+0+0 in 2"]
}

fn always_sorted(edit input: Input, list: Part) -> Verdict {
  Verdict.of(is_sorted(edit input, list))
}

test "the first size with a failure is finished, and is the last" {
  report = explore(lists(2), Limits { max_size: 99 }, always_sorted)
  expect report.outcome is :refuted(found)
    and "{found.value}" == "cons(1, cons(0, nil))"
    and found.size == 5
  expect tallies(report) == ["1: 1+0+0 in 1", "3: 3+0+0 in 3", "5: 6+3+0 in 9"]
  expect report.covered.size == 5
}

test "a counterexample is completed without splitting its family" {
  report = explore(lists(9), Limits { max_size: 99 }, (edit input, list) => {
    if input.is_a(list, "nil") { return :discarded }
    tail = input.field(list, "tail")
    Verdict.of(input.is_a(tail, "nil") or input.number(input.field(tail, "head")) != 7)
  })

  :refuted(found) = report.outcome else panic("the second item can be 7")
  expect "{found.value}" == "cons(0, cons(7, nil))"
  expect found.pattern == "cons(_, cons(7, _))" and "{found.family_size}" == "10"
  expect tallies(report).last() == "5: 90+10+0 in 10"
}

test "the holes of a nested record are filled in at every level" {
  images = Schema.new("Image", [
    record("Image", [("top", "Row"), ("bottom", "Row")]),
    record("Row", [("left", "Bit"), ("right", "Bit")]),
    numbers("Bit", 0, 1),
  ])

  report = explore(images, Limits { max_size: 100_000, max_runs: 10 }, (edit input, image) => {
    Verdict.of(input.number(input.field(input.field(image, "top"), "left")) != 1)
  })

  expect "{report}" == """
    size 7: 8 passed, 8 failed, 0 discarded, in 2 runs
    Refuted by Image(Row(1, 0), Row(0, 0)), of size 7. Only Image(Row(1, _), _) was inspected.
    """
}

test "a hole skips an alternative whose fields have no values that are small enough" {
  schema = Schema.new("Maybe", [
    choice("Maybe", [alternative("two", [("a", "Box"), ("b", "Box")]), alternative("neither")]),
    record("Box", [("bit", "Bit")]),
    numbers("Bit", 0, 1),
  ])

  report = explore(schema, Limits { max_size: 9 }, (_, _) => :failed)
  expect report.outcome is :refuted(found) and "{found.value}" == "neither"
}

test "a property can take each value whole" {
  var seen = List<Text>()
  _ = explore(trees(), Limits { max_size: 5 }, (edit input, tree) => {
    seen.push("{input.value(tree)}")
    :passed
  })

  expect seen
    == ["leaf", "fork(leaf, leaf)", "fork(leaf, fork(leaf, leaf))", "fork(fork(leaf, leaf), leaf)"]
}

// Searches lists of digits with a property that reads no digit, and fails on two items.
fn refuse_two_items(before_failing: fn(edit Input, Part)) -> Report {
  explore(lists(9), Limits { max_size: 9 }, (edit input, list) => {
    var items = 0, rest = list
    while input.is_a(rest, "cons") {
      items += 1
      rest = input.field(rest, "tail")
    }

    if items != 2 { return :passed }
    before_failing(edit input, list)
    :failed
  })
}

test "following a list to its end doesn't fill in its items" {
  report = refuse_two_items((_, _) => {})
  expect report.runs == 3
  expect "{report}".lines().last()
    == "Refuted by cons(0, cons(0, nil)), of size 5. Only cons(_, cons(_, nil)) was inspected."
}

test "reading the whole value before failing takes a run for each value that fails" {
  report = refuse_two_items((edit input, list) => { _ = input.value(list) })
  expect report.runs == 102
  expect "{report}".lines().last_items(2) == [
    "size 5: 0 passed, 100 failed, 0 discarded, in 100 runs",
    "Refuted by cons(0, cons(0, nil)), of size 5.",
  ]
}

test "a property only holds if some value passed" {
  expect explore(lists(1), Limits { max_size: 9 }, sorted_only).outcome == :held
  expect explore(lists(1), Limits { max_size: 9 }, (_, _) => :discarded).outcome == :vacuous
  expect explore(lists(1), Limits { max_size: 0 }, (_, _) => :failed).outcome == :vacuous
}

test "a size is covered by exactly the runs that it needs, and not by one fewer" {
  enough = explore(lists(1), Limits { max_size: 5, max_runs: 7 }, sorted_only)
  expect enough.outcome == :held and enough.cut_short is none and enough.runs == 7
  expect "{enough.values_covered()}" == "7"

  short = explore(lists(1), Limits { max_size: 5, max_runs: 6 }, sorted_only)
  expect short.outcome == :out_of_budget and short.cut_short == 5 and short.runs == 6
  expect short.covered.size == 4 and "{short.values_covered()}" == "3"
}

test "with no budget at all, the property is never called" {
  report = explore(lists(1), Limits { max_size: 5, max_runs: 0 }, (_, _) => panic("it was called"))
  expect report.outcome == :out_of_budget and report.cut_short == 1 and report.covered.is_empty()
}

test "a size with no values needs no budget" {
  report = explore(lists(1), Limits { max_size: 4, max_runs: 3 }, sorted_only)
  expect report.outcome == :held and report.covered.size == 4
}

test "a counterexample is kept when the budget cuts its size short" {
  report = explore(lists(2), Limits { max_size: 99, max_runs: 8 }, always_sorted)
  expect report.outcome is :refuted(found) and "{found.value}" == "cons(1, cons(0, nil))"
  expect report.cut_short == 5 and report.covered.size == 4
}

test "a finite type ends the search at its largest value" {
  // The list can't be reached from the root, so it doesn't matter that it's endless.
  schema = Schema.new("Maybe", [
    choice("Maybe", [alternative("both", [("x", "Bit"), ("y", "Bit")]), alternative("neither")]),
    numbers("Bit", 0, 1),
    list_of("Bits", "Bit"),
  ])

  report = explore(schema, Limits { max_size: 1 << 56, max_runs: 9 }, (_, _) => :passed)
  expect report.outcome == :held and report.is_exhaustive and report.covered.size == 3
  expect count(schema, 1 << 56).is_zero()

  expect not explore(schema, Limits { max_size: 2 }, (_, _) => :passed).is_exhaustive
  expect not explore(schema, Limits { max_size: 3, max_runs: 1 }, (_, _) => :passed).is_exhaustive
  expect not explore(lists(0), Limits { max_size: 9 }, (_, _) => :passed).is_exhaustive
}

test "a type whose only value is too large for an Int to measure has no small ones" {
  var definitions = List.filled_by(70, n => record("T{n}", [("x", "T{n + 1}"), ("y", "T{n + 1}")]))
  definitions.push(numbers("T70", 0, 0))
  report = explore(Schema.new("T0", definitions), Limits { max_size: 9 }, (_, _) => :failed)
  expect report.outcome == :vacuous and not report.is_exhaustive
}

test "clearing out the cache again and again doesn't change a report" {
  limits = Limits { max_size: 99, cache_size: each(0, 40, 1 << 15) }
  report = explore(settings(8), limits, (edit input, record) => {
    if count_set(edit input, record, 8) % 2 == 0 { :passed } else { :discarded }
  })

  // Option n has n + 2 values, so there are 9! in all.
  expect report.runs == 256 and "{report.values_covered()}" == "362880"
  expect tallies(report)[..3] == ["9: 1+0+0 in 1", "10: 0+0+36 in 8", "11: 546+0+0 in 28"]
}

data Stopped {}

test "a property's own failure reaches the caller" {
  expect explore(trees(), Limits { max_size: 5 }, (edit input, tree) => {
    if input.is_a(tree, "fork") { fail Stopped {} }
    :passed
  }) fails Stopped {}
}
