// Compares the package with a plain search, which builds every value and tries each one. It does so
// for random types and random properties, and uses only what a user of the package can.

import random
import smallfirst { Limits, Outcome, Report, Value, Verdict }
import ./sketches {
  Ranges, Sketch, Trial, choices_in, look_in_input, look_in_value, pattern_of, random_property,
  random_types, to_schema,
}

fn all_values(types: [Sketch], id: Int, size: Int) -> List<Value> {
  var values = List<Value>()
  match types[id] {
    :range(_, _) | :growing(_, _, _) => for number in types[id].numbers() {
      if types[id].size_of(number) == size { values.push(:number(number)) }
    }
    :choice(alternatives) => for index, fields in alternatives {
      for row in all_rows(types, fields, size - 1) { values.push(:alternative("a{index}", row)) }
    }
  }

  values
}

// Every way to give the fields values whose sizes add up to `size`.
fn all_rows(types: [Sketch], fields: [Int], size: Int) -> List<List<Value>> {
  var rows = List<List<Value>>()
  if fields.is_empty() and size == 0 { rows.push([]) }
  first = fields.first() else return rows
  for first_size in 1..=size {
    rests = all_rows(types, fields[1..], size - first_size)
    if rests.is_empty() { continue }
    for value in all_values(types, first, first_size) {
      for rest in rests { rows.push([value].list() + rest) }
    }
  }

  rows
}

// Returns the size of a type's largest value, or none if they go on forever. Every type has a
// value, so they do if its fields lead back to a type that's on the way here.
fn largest_size(types: [Sketch], id: Int, on_the_way: [Int] = []) -> Int? {
  if on_the_way.has(id) { return none }
  :choice(alternatives) =
    types[id] else return types[id].numbers().map(n => types[id].size_of(n)).max()
  var largest = 0
  for fields in alternatives {
    var size = 1
    for field in fields { size += try largest_size(types, field, on_the_way + [id]) }
    largest = max(largest, size)
  }

  largest
}

// Every value of one size, and how the property did on each.
data Level { values: List<Value>, trials: List<Trial> }

fn Level.count(self, verdict: Verdict) -> Int { @trials.count(trial => trial.verdict == verdict) }

// Values that look the same to the property should share one run, and the runs should go from the
// earliest answers to the latest.
fn Level.runs(self) -> List<Trial> { Set.of(@trials).keys().sorted_by(trial => trial.turns[..]) }

fn Level.families(self) -> Int { Set.of(@trials).size }

// Returns the values that a run stands for.
fn Level.family(self, run: Trial) -> List<Value> {
  var family = List<Value>()
  for at, value in @values {
    if @trials[at] == run { family.push(value) }
  }

  family
}

fn Level.has_failure(self) -> Bool { @count(:failed) > 0 }

// Tries each size in turn, until one from `start_size` on has a failure, or they get too large to
// try one by one.
fn plain_search(types: [Sketch], seed: u64, start_size: Int) -> List<Level> {
  var levels = List<Level>()
  for size in 1..=9 {
    values = all_values(types, 0, size)
    trials = values.map(value => random_property(types, seed, at => look_in_value(value, at.path)))
    levels.push(Level { values, trials })
    if values.size > 100 or (size >= start_size and levels[size - 1].has_failure()) { break }
  }

  levels
}

data Run { size: Int, trial: Trial }

// Lists the runs of a search that has no budget. After its first failure, it makes the runs that a
// search from size 1 would, but for those that it has made already.
fn planned_runs(levels: [Level], start_size: Int) -> List<Run> {
  var all = List<Run>()
  for index, level in levels {
    all.append(level.runs().map(trial => Run { size: index + 1, trial }))
  }

  upward = all.filter(run => run.size >= start_size)
  failure = upward.find_where(run => run.trial.verdict == :failed) else return upward
  smallest = all.first_where(run => run.trial.verdict == :failed) else panic("one of them failed")
  made = upward[..failure + 1]
  made + all.filter(run => run.size <= smallest.size and not made.has(run))
}

// Expects that the package agrees with the plain search.
fn compare(types: [Sketch], seed: u64, levels: [Level], limits: Limits) -> Report {
  schema = to_schema(types)
  var calls = List<Trial>()
  report = smallfirst.explore(schema, limits, (edit input, root) => {
    trial = random_property(types, seed, place => look_in_input(edit input, root, types, place))
    calls.push(trial)
    trial.verdict
  })

  planned = planned_runs(levels, limits.start_size)
  runs = planned.first_items(limits.max_runs else planned.size)
  expect calls == runs.map(run => run.trial) and report.runs == runs.size

  failures = runs.filter(run => run.trial.verdict == :failed)
  failure = failures.min_by(run => run.size)
  cut_short = planned.get(runs.size)?.size
  largest = largest_size(types, 0)
  first_size = if failure is none { max(limits.start_size, 1) } else { 1 }
  last_size = if cut_short is some(size) {
    size - 1
  } else {
    failure?.size else min(levels.size, largest else levels.size)
  }

  var total = 0
  for index, level in levels {
    size = index + 1
    expect "{smallfirst.count(schema, size)}" == "{level.values.size}"
    if not first_size <= size <= last_size {
      expect not report.is_exhaustive or level.values.is_empty()
      continue
    }

    total += level.values.size
    covered = report.covered[size - first_size]
    expect covered.size == size and covered.runs == level.families()
    expect "{covered.values}" == "{level.values.size}"
    expect "{covered.passed}" == "{level.count(:passed)}"
    expect "{covered.failed}" == "{level.count(:failed)}"
    expect "{covered.discarded}" == "{level.count(:discarded)}"
  }

  expect report.cut_short == cut_short and "{report.values_covered()}" == "{total}"
  expect report.first_size == first_size
  expect report.covered.size == max(last_size + 1 - first_size, 0)
  expect report.is_exhaustive == (first_size == 1 and largest == last_size)
  if report.is_exhaustive {
    for extra in 1..=3 {
      expect all_values(types, 0, report.covered.size + extra).is_empty()
    }
  }

  if failure is some(unsettled) and cut_short is some(size) and size < unsettled.size {
    expect report.outcome == :failed_at(unsettled.size)
  } else if failure is some(smallest) {
    :refuted(found) = report.outcome else panic("a failure wasn't reported")
    family = levels[smallest.size - 1].family(smallest.trial)
    first = family.min_by(
      value => choices_in(types, 0, value).map(((id, choice)) => types[id].turn_of(choice))
    )
    expect levels.find_where(level => level.has_failure()) == found.size - 1
    expect first == found.value
    expect found.pattern == pattern_of(found.value, [], smallest.trial)
    expect "{found.family_size}" == "{family.size}"
  } else if cut_short is not none {
    expect report.outcome == :out_of_budget
  } else {
    has_passed = levels[first_size - 1..].any(level => level.count(:passed) > 0)
    expect report.outcome == if has_passed { Outcome.held } else { :vacuous }
  }

  report
}

// Compares the package with the plain search, for one random type and property. It does so with no
// budget, with budgets around what's needed, and with the smallest cache. Returns the reports.
fn expect_agreement(seed: u64, ranges: Ranges, has_start: Bool = false) -> List<Report> {
  var rng = random.new(seed)
  types = random_types(edit rng, ranges, max_width: 12)
  property = u64(rng.below(1 << 40))
  wanted_start = if has_start { 2 + rng.below(6) } else { 1 }
  levels = plain_search(types, property, wanted_start)
  start_size = min(wanted_start, levels.size + 1)
  needed = planned_runs(levels, start_size).size
  budgets: List<Size?> = [none, needed, max(needed - 1, 0), rng.below(needed + 1)]
  var limits = budgets.map(max_runs => Limits { start_size, max_size: levels.size, max_runs })
  limits.push(Limits { start_size, max_size: levels.size, cache_size: 0 })
  limits.map(each => compare(types, property, levels, each))
}

test "the package agrees with a plain search" (seed: u64) {
  set_time_limit(120s)
  _ = expect_agreement(seed, :plain)
}

test "the package agrees with a plain search on fixed cases that reach every outcome" {
  set_time_limit(120s)
  reports = List.filled_by(300, seed => expect_agreement(u64(seed), :plain)).flat_map(each => each)
  outcomes = reports.map(report => report.outcome)
  expect outcomes.count(outcome => outcome is :refuted(found) and found.size >= 5) >= 20
  expect outcomes.has(:held) and outcomes.has(:vacuous) and outcomes.has(:out_of_budget)

  // A search can be refuted at its type's last size, or before it, or by a family of many values.
  refuted = reports.filter(report => report.outcome is :refuted(_))
  expect refuted.any(each => each.is_exhaustive) and refuted.any(each => not each.is_exhaustive)
  expect outcomes.count(each => each is :refuted(found) and found.family_size.to_u64() != 1) >= 20
}

test "the package agrees with a plain search on growing ranges" (seed: u64) {
  set_time_limit(120s)
  _ = expect_agreement(seed, :growing)
}

test "the package agrees with a plain search on fixed growing ranges that reach every outcome" {
  set_time_limit(120s)
  reports =
    List.filled_by(2000, seed => expect_agreement(u64(seed), :growing)).flat_map(each => each)
  outcomes = reports.map(report => report.outcome)
  expect outcomes.has(:held) and outcomes.has(:vacuous) and outcomes.has(:out_of_budget)
  expect reports.count(report => report.is_exhaustive) >= 20
  expect outcomes.count(each => each is :refuted(found) and found.size >= 5) >= 20
  expect outcomes.count(each => each is :refuted(found) and found.family_size.to_u64() != 1) >= 20
}

test "the package agrees with a plain search when there's a starting size" (
  seed: u64,
  ranges: Ranges,
) {
  set_time_limit(120s)
  _ = expect_agreement(seed, ranges, has_start: true)
}

test "the package agrees with a plain search on fixed starting sizes that reach every outcome" {
  set_time_limit(120s)
  ranges = [Ranges.growing, :plain]
  reports = List
    .filled_by(1000, seed => expect_agreement(u64(seed), ranges[seed % 2], has_start: true))
    .flat_map(each => each)
  outcomes = reports.map(report => report.outcome)
  expect outcomes.has(:held) and outcomes.has(:vacuous) and outcomes.has(:out_of_budget)
  expect outcomes.count(each => each is :failed_at(_)) >= 20

  // Only a counterexample from below the starting size leaves runs that are in no completed size.
  finished = reports.filter(report => report.outcome is :refuted(_) and report.cut_short is none)
  from_below = finished.count(report => report.runs > report.covered.sum(each => each.runs))
  expect from_below >= 20 and finished.size - from_below >= 20
}
