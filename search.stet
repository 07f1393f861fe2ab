// Runs a property on each family of each size, and adds up its verdicts.

import big { Nat }
import ./input { Input, Part, SearchHash }
import ./meaning { Tree, has_none_larger, has_type, is_written_as, size_of, ways_to_fill }
import ./report {
  Counterexample, CoveredSize, Outcome, Report, Verdict, are_in_order_and_add_up, has_no_failure,
}
import ./schema { Schema }
import ./trail { is_value, ways_to_finish }

pub data Limits {
  // The size to begin at, where 0 is the same as 1. Smaller sizes are only run once a value has
  // failed, to find a smallest counterexample.
  start_size: Size = 1,
  // The largest size to check. The search ends sooner if the type has no values that large.
  max_size: Size,
  // The budget, which is the most times that the property may be called, over all sizes.
  max_runs: Size? = none,
  // About how many combinations of holes to remember the counts of. It trades memory for speed, and
  // never changes a report.
  cache_size: Size = 1 << 15,
}

// How far the runs of one size have got. It only moves down this list, and may skip to the end.
type Progress =
  | no_failure_yet
  // The size's first failure has just been found, and the Input is still as that run left it.
  | paused_at_failure
  // The rest of the size is being run, so that its failures are counted.
  | past_failure
  // Every value has a verdict.
  | complete

// The verdicts so far in one size.
type Tally {
  size: Int,
  values: Nat,
  passed: Nat = Nat.zero(),
  failed: Nat = Nat.zero(),
  discarded: Nat = Nat.zero(),
  runs: Int = 0,
  progress: Progress,
}

// What came of running some sizes in a row.
type Sweep {
  // The sizes that were completed with no failure.
  covered: List<CoveredSize>,
  // The size after those, if a value failed or the budget ran out in it.
  stopped_in: Tally?,
}

fn Tally.add(edit self, verdict: Verdict, family_size: Nat) {
  claim @runs == old @runs + 1
  claim @passed.value()
    == old @passed.value() + if verdict is :passed { family_size.value() } else { 0 }
  claim @failed.value()
    == old @failed.value() + if verdict is :failed { family_size.value() } else { 0 }
  claim @discarded.value()
    == old @discarded.value() + if verdict is :discarded { family_size.value() } else { 0 }

  match verdict {
    :passed => @passed = @passed.add(family_size)
    :failed => @failed = @failed.add(family_size)
    :discarded => @discarded = @discarded.add(family_size)
  }

  @runs += 1
}

// The number of values was counted apart from the families, so if the two disagree, this package
// has a bug and mustn't call the size covered.
fn Tally.cover(self) -> CoveredSize {
  (size, values) = (@size, @values)
  if @passed.add(@failed).add(@discarded) != values {
    panic("the families of size {size} don't add up to its {values} values")
  }

  CoveredSize { size, values, passed: @passed, failed: @failed, discarded: @discarded, runs: @runs }
}

// True if a tally is for the size that an Input is in.
spec fn Tally.is_for(self, input: Input) -> Bool {
  @size == input.size()
    and @values.value() == ways_to_fill(input.schema.types, [input.schema.root], @size)
    and (@progress is :complete or @values.value() > 0)
}

// True of the values of a tally's size that have no verdict yet.
spec fn Tally.awaits(self, input: Input, tree: Tree) -> Bool {
  input.family.is_about(tree)
    and @progress is not :complete
    and not input.is_done_with(tree)
    and not (@progress is :paused_at_failure and input.stands_for(tree))
}

// True if an Input still stands for the values of a run that failed.
spec fn is_at_a_failure(input: Input) -> Bool {
  any run_once(failed) returned :failed {
    identical(failed.schema, input.schema)
      and failed.size() == input.size()
      and failed.family.trail == input.family.trail
  }
}

// True if some run's verdict was for this value, among others. Here `input` is as that run left it.
internal spec fn was_run(tree: Tree) -> Bool {
  any run_once(input) returned _ { input.stands_for(tree) }
}

internal spec fn has_failed(tree: Tree) -> Bool {
  any run_once(input) returned :failed { input.stands_for(tree) }
}

internal spec fn has_failed_at(size: Int) -> Bool {
  any run_once(input) returned :failed { input.size() == size }
}

internal spec fn ran_none_below(size: Int) -> Bool {
  every run_once(input) returned _ { input.size() >= size }
}

// True if a report's sizes end at the size limit, or leave no larger value to check.
internal spec fn has_reached_the_end(schema: Schema, limits: Limits, report: Report) -> Bool {
  last_size = report.first_size + report.covered.size - 1
  if report.first_size == 1 { return last_size == limits.max_size or report.is_exhaustive }
  last_size == max(limits.max_size, report.first_size - 1)
    or has_none_larger(schema.types, schema.root, last_size)
}

// True if a counterexample is a whole value of the stated size, from the family of a run that
// failed.
internal spec fn is_real(schema: Schema, found: Counterexample) -> Bool {
  any run_once(input) returned :failed {
    any tree: Tree {
      input.stands_for(tree)
        and is_value(schema, found.size, tree)
        and is_written_as(schema.types, schema.root, tree, found.value)
    }
  }
}

// True if no value has been in two runs. Here each input is as its run left it.
internal spec fn no_value_ran_twice() -> Bool {
  after run_once(first) returned _ {
    every run_once(second) returned _ {
      every tree: Tree { not (first.stands_for(tree) and second.stands_for(tree)) }
    }
  }
}

internal spec fn have_right_counts(schema: Schema, covered: [CoveredSize]) -> Bool {
  every each in covered {
    each.values.value() == ways_to_fill(schema.types, [schema.root], each.size)
  }
}

internal fn run<E>(
  schema: Schema,
  limits: Limits,
  property: fn(edit Input, Part) -> Verdict fails E,
) -> Report fails E {
  claim if limits.max_runs is some(budget) { run_once.calls.size <= budget }
  claim if succeeds { result.runs == run_once.calls.size }
  claim if succeeds and limits.max_runs is some(budget) { result.runs <= budget }

  // No failure goes unreported, and none is made up.
  claim if succeeds {
    (result.outcome is :refuted(_) | :failed_at(_)) == run_once returned :failed
  }

  // It only stops early for a reason: a failure, a budget that's used up, or the end of the type.
  claim if succeeds and result.cut_short is not none { result.runs == limits.max_runs }
  claim if succeeds and result.outcome is :held | :vacuous {
    has_reached_the_end(schema, limits, result)
  }

  claim if succeeds {
    if run_once returned :failed {
      result.first_size == 1
    } else {
      result.first_size == max(limits.start_size, 1) and ran_none_below(limits.start_size)
    }
  }

  claim if succeeds and result.outcome is :failed_at(size) {
    has_failed_at(size) and result.cut_short is some(cut) and cut < limits.start_size
  }

  claim if succeeds and result.is_exhaustive {
    has_none_larger(schema.types, schema.root, result.covered.size)
  }

  // Each value of a completed size is reached by a run.
  claim if succeeds {
    every tree: Tree {
      if has_type(schema.types, schema.root, tree) and result.has_covered(size_of(tree)) {
        was_run(tree)
      }
    }
  }

  claim no_value_ran_twice()

  claim if succeeds and result.outcome is :refuted(found) { is_real(schema, found) }

  // A value that fails can be far larger than the one that's shown, so no other is written out.
  claim if succeeds {
    Input.counterexample.calls.size == if result.outcome is :refuted(_) { 1 } else { 0 }
  }

  // A run that fails is of the reported size, unless it's the one that sent the search back to a
  // smaller counterexample. So none of a smaller value does.
  claim if succeeds {
    every run_once(input) returned verdict {
      identical(input.schema, schema)
        and (verdict is not :failed
          or (result.outcome is :failed_at(size) and size == input.size())
          or (result.outcome is :refuted(found)
            and (found.size == input.size() or found.size < limits.start_size <= input.size())))
    }
  }

  claim if succeeds { have_right_counts(schema, result.covered) }

  // Sizes with no values use up no budget, so a finite type has to end the search by itself.
  largest_size = schema.largest_size()
  last_size = min(limits.max_size, largest_size else limits.max_size)
  first_size = max(limits.start_size, 1)

  hash = hash_search(schema, limits)
  var input = Input.new(hash, schema, limits.cache_size)
  var runs = 0
  sweep = run_sizes(edit input, first_size, last_size, edit runs, limits.max_runs, property)
  var covered = sweep.covered
  var tally = sweep.stopped_in else {
    outcome = if covered.any(each => not each.passed.is_zero()) { Outcome.held } else { :vacuous }
    return Report.new(outcome, first_size, covered, none, runs, largest_size)
  }

  if tally.progress is not :paused_at_failure {
    return Report.new(:out_of_budget, first_size, covered, tally.size, runs, largest_size)
  }

  // A size that was skipped may have a smaller counterexample. Those come before the rest of this
  // size, which could use up the budget and leave no counterexample that's known to be smallest.
  if first_size > 1 {
    var lower_input = Input.new(hash, schema, limits.cache_size)
    lower = run_sizes(edit lower_input, 1, first_size - 1, edit runs, limits.max_runs, property)
    if lower.stopped_in is some(smaller) {
      if smaller.progress is not :paused_at_failure {
        outcome = Outcome.failed_at(tally.size)
        return Report.new(outcome, 1, lower.covered, smaller.size, runs, largest_size)
      }

      input = lower_input
      tally = copy smaller
      covered = lower.covered
    } else {
      covered = lower.covered + covered
    }
  }

  found = input.counterexample()

  // The size is finished so that its failures are counted. If the budget cuts it short, its first
  // failure is still a smallest one.
  run_size(edit input, edit tally, edit runs, limits.max_runs, property)
  if tally.progress is :complete { covered.push(tally.cover()) }
  cut_short = if tally.progress is :complete { none } else { some(tally.size) }
  Report.new(:refuted(found), 1, covered, cut_short, runs, largest_size)
}

// Hashes all that a search is given, by FNV-1a. A random stamp would tell even identical searches
// apart, but then every importer would have to grant `Random`, and pure code couldn't search.
fn hash_search(schema: Schema, limits: Limits) -> SearchHash {
  var hash: u64 = 0xcbf2_9ce4_8422_2325
  for byte in "{schema.root} {schema.types} {limits}".bytes {
    hash = (hash ^ u64(byte)) *% 0x100_0000_01b3
  }

  hash
}

// Runs one size after another with a new Input, until a value fails or the budget runs out.
fn run_sizes<E>(
  edit input: Input,
  first_size: Size,
  last_size: Size,
  edit runs: Int,
  max_runs: Size?,
  property: fn(edit Input, Part) -> Verdict fails E,
) -> Sweep fails E {
  spec schema = old input.schema

  proved require input.size() == 0 and first_size >= 1
  proved require if max_runs is some(budget) { runs <= budget }
  claim if max_runs is some(budget) { run_once.calls.size <= budget - old runs }
  claim if succeeds { runs == old runs + run_once.calls.size }
  claim if succeeds and max_runs is some(budget) { runs <= budget }
  claim identical(input.schema, schema)
  claim no_value_ran_twice()

  claim if succeeds {
    are_in_order_and_add_up(first_size, result.covered)
      and has_no_failure(result.covered)
      and have_right_counts(schema, result.covered)
  }

  claim every run_once(earlier) returned _ {
    identical(earlier.schema, schema) and first_size <= earlier.size() <= last_size
  }

  claim if succeeds and result.stopped_in is none {
    result.covered.size == max(last_size + 1 - first_size, 0) and not run_once returned :failed
  }

  claim if succeeds and result.stopped_in is some(tally) {
    tally.is_for(input)
      and tally.size == first_size + result.covered.size
      and tally.size <= last_size
      and match tally.progress {
        :paused_at_failure => is_at_a_failure(input)
        :no_failure_yet => runs == max_runs and not run_once returned :failed
        :past_failure | :complete => false
      }
  }

  claim if succeeds {
    every run_once(earlier) returned verdict {
      verdict is not :failed or earlier.size() == input.size()
    }
  }

  // Each value of a completed size is reached by a run.
  claim if succeeds {
    every tree: Tree {
      if has_type(schema.types, schema.root, tree)
          and first_size <= size_of(tree) < first_size + result.covered.size {
        was_run(tree)
      }
    }
  }

  // The size that it stopped in can be taken up just where it was left.
  claim if succeeds and result.stopped_in is some(tally) {
    every tree: Tree {
      tally.awaits(input, tree) == (input.family.is_about(tree) and not was_run(tree))
    }
  }

  if first_size > last_size { return Sweep { covered: [], stopped_in: none } }

  // The smaller sizes aren't run, but the counts of the larger ones are built from theirs.
  for skipped in 1..first_size {
    invariant identical(input.schema, schema) and input.size() == skipped - 1

    _ = input.start_next_size()
  }

  var covered = List<CoveredSize>()
  for size in first_size..last_size + 1 {
    invariant covered.size == size - first_size

    // A larger size is only begun if every earlier one was completed, with no failure.
    invariant are_in_order_and_add_up(first_size, covered) and has_no_failure(covered)

    // This lets `explore` rely on the budget without counting calls.
    invariant if max_runs is some(budget) { runs <= budget }
    invariant runs == old runs + run_once.calls.size and not run_once returned :failed
    invariant identical(input.schema, schema) and input.size() == size - 1
    invariant every run_once(earlier) returned _ {
      identical(earlier.schema, schema) and first_size <= earlier.size() < size
    }

    invariant every tree: Tree {
      if has_type(schema.types, schema.root, tree) and first_size <= size_of(tree) < size {
        was_run(tree)
      }
    }

    values = input.start_next_size()
    proof trail.uncounted_size_has_no_values(schema, size)
    progress = if values.is_zero() { Progress.complete } else { :no_failure_yet }
    var tally = Tally { size, values, progress }
    run_size(edit input, edit tally, edit runs, max_runs, property)
    if tally.progress is not :complete { return Sweep { covered, stopped_in: tally } }

    covered.push(tally.cover())
  }

  Sweep { covered, stopped_in: none }
}

// Runs the property on each family that a tally still awaits, and adds those runs to `runs`.
// It pauses at the size's first failure, and a second call carries on from there.
fn run_size<E>(
  edit input: Input,
  edit tally: Tally,
  edit runs: Int,
  max_runs: Size?,
  property: fn(edit Input, Part) -> Verdict fails E,
) fails E {
  proved require tally.is_for(input)
  proved require if max_runs is some(budget) { runs <= budget }
  claim if max_runs is some(budget) { run_once.calls.size <= budget - old runs }
  claim if succeeds { runs == old runs + run_once.calls.size }
  claim if succeeds and max_runs is some(budget) { runs <= budget }
  claim if succeeds { tally.runs == old tally.runs + run_once.calls.size }

  // It only leaves a size unfinished for its first failure, or a budget that's used up.
  claim if succeeds and tally.progress is :no_failure_yet | :past_failure { runs == max_runs }
  claim if succeeds and tally.progress is :paused_at_failure { is_at_a_failure(input) }
  claim if succeeds and old tally.progress is :no_failure_yet {
    tally.progress is not :past_failure
      and (tally.progress is :paused_at_failure) == run_once returned :failed
  }

  claim if succeeds and old tally.progress is :paused_at_failure | :past_failure {
    tally.progress is :past_failure | :complete
  }

  claim if succeeds and old tally.progress is :complete {
    tally.progress is :complete and not run_once returned :failed
  }

  claim if succeeds and tally.progress is :complete and old tally.progress is not :complete {
    last Input.next_family returned false
  }

  claim if succeeds and not run_once returned :failed {
    tally.failed.value() == old tally.failed.value()
  }

  claim tally.is_for(input)
  claim identical(input.schema, old input.schema) and input.size() == (old input).size()
  claim every run_once(after_run) returned _ {
    identical(after_run.schema, old input.schema) and after_run.size() == (old input).size()
  }

  // The values that it ran are just those that are no longer awaited.
  claim every tree: Tree {
    if was_run(tree) { (old tally).awaits(old input, tree) }
  }

  claim if succeeds {
    every tree: Tree {
      tally.awaits(input, tree) == ((old tally).awaits(old input, tree) and not was_run(tree))
    }
  }

  claim no_value_ran_twice()

  // Each verdict is counted once for every value of its run's family.
  claim before Tally.add(_, verdict, family_size) {
    last run_once(asked) returned given
      and verdict == given
      and family_size.value() == ways_to_finish(asked.schema, asked.size(), asked.family.trail)
  }

  claim if succeeds { Tally.add.calls.size == run_once.calls.size }

  if tally.progress is :paused_at_failure {
    tally.progress = if input.next_family() { :past_failure } else { :complete }
  }

  // The stamp is set after the step above, which would move it on by one, and on every call, since
  // the search may have run other sizes during a pause. From here `next_family` keeps it in step
  // with `runs`. Setting it for each run instead makes the cheapest searches 4% slower.
  input.set_stamp(runs)
  while tally.progress is not :complete and max_runs != runs {
    invariant match old tally.progress {
      :no_failure_yet => tally.progress is :no_failure_yet | :complete
      :paused_at_failure | :past_failure => tally.progress is :past_failure | :complete
      :complete => tally.progress is :complete
    }

    invariant if old tally.progress is :no_failure_yet | :complete { not run_once returned :failed }
    invariant no_value_ran_twice()
    invariant every tree: Tree {
      if was_run(tree) { (old tally).awaits(old input, tree) }
    }

    invariant every tree: Tree {
      tally.awaits(input, tree) == ((old tally).awaits(old input, tree) and not was_run(tree))
    }

    invariant runs == old runs + run_once.calls.size and runs == old runs + Tally.add.calls.size
    invariant if max_runs is some(budget) { runs <= budget }
    invariant identical(input.schema, old input.schema) and input.size() == (old input).size()
    invariant every run_once(after_run) returned _ {
      identical(after_run.schema, old input.schema) and after_run.size() == (old input).size()
    }

    verdict = run_once(edit input, property)
    runs += 1
    tally.add(verdict, input.family_size())
    if verdict == :failed and tally.progress is :no_failure_yet {
      tally.progress = :paused_at_failure
      return
    }

    if not input.next_family() { tally.progress = :complete }
  }
}

// The property is only ever called here, so that claims can count its calls.
internal fn run_once<E>(
  edit input: Input,
  property: fn(edit Input, Part) -> Verdict fails E,
) -> Verdict fails E {
  claim identical(input.schema, old input.schema) and input.size() == (old input).size()
  claim input.run_start == old input.run_start

  root = input.root()
  property(edit input, root)
}
