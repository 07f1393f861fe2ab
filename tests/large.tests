// Checks searches whose values are far too many to try one by one.
//
// Runs that got different answers from the input share no value. So if the runs of a size all
// differ, and a separate count of their families adds up to the whole size, they reached every
// value exactly once.

import big { Nat }
import random
import smallfirst { Input, Limits, Part, Report, Value, Verdict }
import ./sketches {
  Ranges, Sketch, Trial, choices_in, look_in_input, look_in_value, pattern_of, random_property,
  random_types, to_schema,
}

const max_size = 40

// A count for each size from 0 to `max_size`.
type Counts = List<Nat>

fn only_at(size: Int, count: Int) -> Counts {
  List.filled_by(max_size + 1, each => Nat.from_u64(if each == size { u64(count) } else { 0 }))
}

// Counts the rows that have one value for each of these types, by their total size.
fn count_rows(values: [Counts], row: [Int]) -> Counts {
  var rows = only_at(0, 1)
  for id in row {
    var longer = only_at(0, 0)
    for a, left in rows {
      if left.is_zero() { continue }
      for b in 0..=max_size - a { longer[a + b] = longer[a + b].add(left.mul(values[id][b])) }
    }

    rows = longer
  }

  rows
}

// Counts each type's values. Each pass finds those that are one level deeper.
fn count_values(types: [Sketch]) -> List<Counts> {
  var values = List.filled(types.size, only_at(0, 0))
  loop {
    deeper = types.map(sketch => match sketch {
      :range(low, high) => only_at(1, high - low + 1)
      :growing(_, _, _) => {
        sizes = sketch.numbers().map(number => sketch.size_of(number))
        List.filled_by(max_size + 1, size => Nat.from_u64(u64(sizes.count(each => each == size))))
      }
      :choice(alternatives) => {
        var total = only_at(0, 0)
        for fields in alternatives {
          rows = count_rows(values, fields)
          for size in 1..=max_size { total[size] = total[size].add(rows[size - 1]) }
        }

        total
      }
    })

    if deeper == values { return values }
    values = deeper
  }
}

// Returns the types of the places that a run didn't look at, at or below `path`.
fn holes_in(types: [Sketch], run: Trial, id: Int = 0, path: [Int] = []) -> List<Int> {
  (_, answer) = run.seen.first_where(((place, _)) => place == path) else return [id]
  var holes = List<Int>()
  if types[id] is :choice(alternatives) {
    for at, field in alternatives[answer] { holes.append(holes_in(types, run, field, path + [at])) }
  }

  holes
}

fn has_type(types: [Sketch], id: Int, value: Value) -> Bool {
  choice = look_in_value(value, [])
  match (types[id], value) {
    (:range(low, high) | :growing(low, high, _), :number(_)) => low <= choice <= high
    (:choice(alternatives), :alternative(_, fields)) => {
      if fields.size != alternatives[choice].size { return false }
      for at, field in fields {
        if not has_type(types, alternatives[choice][at], field) { return false }
      }

      true
    }
    else => false
  }
}

// Some random types, and a random property that looks at only a few places in a value.
data Subject { types: List<Sketch>, property_seed: u64, max_looks: Int }

fn random_subject(edit rng: random.Rng, ranges: Ranges) -> Subject {
  types = random_types(edit rng, ranges, max_width: 300)
  Subject { types, property_seed: u64(rng.below(1 << 40)), max_looks: rng.below(7) }
}

// Searches, and returns the runs and the report. After the random property has had its look,
// `judge` is given that one's verdict and the number of earlier runs, and gives the real verdict.
fn Subject.search(
  self,
  limits: Limits,
  judge: fn(edit Input, Part, Verdict, Int) -> Verdict,
) -> (List<Trial>, Report) {
  var runs = List<Trial>()
  report = smallfirst.explore(to_schema(@types), limits, (edit input, root) => {
    trial = random_property(
      @types,
      @property_seed,
      place => look_in_input(edit input, root, @types, place),
      @max_looks,
    )
    verdict = judge(edit input, root, trial.verdict, runs.size)
    runs.push(Trial { ..trial, verdict })
    verdict
  })

  (runs, report)
}

fn leniently(verdict: Verdict) -> Verdict {
  if verdict == :failed { :discarded } else { verdict }
}

// Checks the runs and the counts of one random search against a separate count. Returns its report.
fn expect_each_value_once(seed: u64, ranges: Ranges) -> Report {
  var rng = random.new(seed)
  subject = random_subject(edit rng, ranges)
  limits = Limits { max_size, max_runs: 500, cache_size: if rng.below(2) == 0 { 0 } else { 99 } }

  // The early failures are held back, or few searches would get far.
  lenient_runs = rng.below(500)
  (runs, report) = subject.search(limits, (_, _, verdict, earlier_runs) => {
    if earlier_runs < lenient_runs { return leniently(verdict) }
    if earlier_runs == lenient_runs { :failed } else { verdict }
  })

  expect report.covered.size <= max_size

  types = subject.types
  values = count_values(types)
  var rows = Map<List<Int>, Counts>(), done = 0
  for run in runs {
    holes = holes_in(types, run)
    _ = rows.get_or_insert_by(holes, () => count_rows(values, holes))
  }

  for covered in report.covered {
    own = runs[done..done + covered.runs]
    done += covered.runs
    for at in 1..own.size { expect own[at - 1].turns < own[at].turns }

    var totals = List.filled(Verdict.all.size, Nat.zero())
    for run in own {
      family_size = rows[holes_in(types, run)][covered.size - run.size_seen]
      expect not family_size.is_zero()
      totals[Int(run.verdict)] = totals[Int(run.verdict)].add(family_size)
    }

    expect totals == [covered.passed, covered.failed, covered.discarded]
    expect covered.values == values[0][covered.size]
    expect totals[0].add(totals[1]).add(totals[2]) == covered.values
  }

  if runs.first_where(run => run.verdict == :failed) is some(run) {
    :refuted(found) = report.outcome else panic("a failure wasn't reported")
    expect has_type(types, 0, found.value)
    expect choices_in(types, 0, found.value).sum(((id, choice)) => types[id].size_of(choice))
      == found.size
    expect run.seen.all(((path, answer)) => look_in_value(found.value, path) == answer)
    expect found.pattern == pattern_of(found.value, [], run)
    expect found.family_size == rows[holes_in(types, run)][found.size - run.size_seen]
  }

  report
}

test "the runs of a large size reach each of its values once, and are counted rightly" (seed: u64) {
  set_time_limit(120s)
  _ = expect_each_value_once(seed, :plain)
}

test "each value is reached once in fixed searches of large sizes, with counts beyond 64 bits" {
  set_time_limit(120s)
  reports = List.filled_by(300, seed => expect_each_value_once(u64(seed), :plain))
  expect reports.count(report => report.values_covered().to_u64() is none) >= 3
  expect reports.count(report => report.outcome is :refuted(found) and found.size >= 20) >= 10
}

test "the runs of a large size reach each value once when its ranges grow" (seed: u64) {
  set_time_limit(120s)
  _ = expect_each_value_once(seed, :growing)
}

test "each value is reached once in fixed searches of growing ranges, which get to large sizes" {
  set_time_limit(120s)
  reports = List.filled_by(400, seed => expect_each_value_once(u64(seed), :growing))
  expect reports.count(report => report.values_covered().to_u64() is none) >= 3
  expect reports.count(report => report.outcome is :refuted(found) and found.size >= 20) >= 5
}

fn search_leniently(subject: Subject, limits: Limits) -> (List<Trial>, Report) {
  subject.search(limits, (_, _, verdict, _) => leniently(verdict))
}

test "a starting size leaves each size with the counts and runs that it has from size 1" (
  seed: u64,
) {
  set_time_limit(120s)
  var rng = random.new(seed)
  subject = random_subject(edit rng, :either)
  (all_runs, whole) = search_leniently(subject, Limits { max_size, max_runs: 500 })

  skipped = rng.below(whole.covered.size + 1)
  saved = whole.covered[..skipped].sum(each => each.runs)
  cache_size = if rng.below(2) == 0 { 0 } else { 99 }
  limits = Limits { start_size: skipped + 1, max_size, max_runs: 500 - saved, cache_size }
  (runs, report) = search_leniently(subject, limits)
  expect runs == all_runs[saved..] and report.covered == whole.covered[skipped..]
  expect report.cut_short == whole.cut_short
}

// A property that reads a whole value gets the first choices that fit, from left to right. The one
// here fails by its count of runs, so its holes usually have more room than they need.
fn expect_holes_as_if_read(seed: u64) -> Report {
  var rng = random.new(seed)
  subject = random_subject(edit rng, :either)
  failing_run = 1 + rng.below(100)
  limits = Limits { max_size, max_runs: failing_run }
  var whole: Value? = none
  reports = [false, true].map(reads_it_all => {
    (_, report) = subject.search(limits, (edit input, root, _, earlier_runs) => {
      if earlier_runs + 1 < failing_run { return :passed }
      if reads_it_all { whole = input.value(root) }
      :failed
    })

    report
  })

  expect whole == if reports[0].outcome is :refuted(found) { some(found.value) } else { none }
  expect reports[0].covered.size <= max_size
  reports[0]
}

test "a counterexample's holes get what reading them would have given" (seed: u64) {
  set_time_limit(120s)
  _ = expect_holes_as_if_read(seed)
}

test "a counterexample's holes get what reading would give, in fixed cases with many choices" {
  set_time_limit(120s)
  outcomes = List.filled_by(500, seed => expect_holes_as_if_read(u64(seed)).outcome)
  expect outcomes.count(each => each is :refuted(found) and found.family_size.bit_length() > 10)
    >= 30
}
