// A whole search. It sweeps up from the starting size, and if a value fails, it goes back to the
// sizes that it skipped, and then finishes the size of the smallest failure.
//
// A *run* is one call of the property. The loops that make the runs are in sweep.stet.

part sweep

import big { Nat }
import ./input { Input, Part, SearchHash }
import ./meaning { Tree, has_none_larger, has_type, is_written_as, size_of, ways_to_fill }
import ./report {
  Counterexample, CoveredSize, Outcome, Report, Verdict, are_in_order_and_add_up, has_no_failure,
}
import ./schema { Schema }
import ./trail { is_value, ways_to_finish }

pub data Limits {
  // The size to begin at, where 0 is the same as 1. Smaller sizes are only run once a value has
  // failed, to find a smallest counterexample.
  start_size: Size = 1,
  // The largest size to check. The search ends sooner if the type has no values that large.
  max_size: Size,
  // The budget, which is the most times that the property may be called, over all sizes.
  max_runs: Size? = none,
  // About how many combinations of holes to remember the counts of. It trades memory for speed, and
  // never changes a report.
  cache_size: Size = 1 << 15,
}

// True if some run's verdict was for this value, among others. Here `input` is as that run left it.
internal spec fn was_run(tree: Tree) -> Bool {
  any run_once(input) returned _ { input.stands_for(tree) }
}

internal spec fn has_failed(tree: Tree) -> Bool {
  any run_once(input) returned :failed { input.stands_for(tree) }
}

internal spec fn has_failed_at(size: Int) -> Bool {
  any run_once(input) returned :failed { input.size() == size }
}

internal spec fn ran_none_below(size: Int) -> Bool {
  every run_once(input) returned _ { input.size() >= size }
}

// True if a report's sizes end at the size limit, or leave no larger value to check.
internal spec fn has_reached_the_end(schema: Schema, limits: Limits, report: Report) -> Bool {
  last_size = report.first_size + report.covered.size - 1
  if report.first_size == 1 { return last_size == limits.max_size or report.is_exhaustive }
  last_size == max(limits.max_size, report.first_size - 1)
    or has_none_larger(schema.types, schema.root, last_size)
}

// True if a counterexample is a whole value of the stated size, from the family of a run that
// failed.
internal spec fn is_real(schema: Schema, found: Counterexample) -> Bool {
  any run_once(input) returned :failed {
    any tree: Tree {
      input.stands_for(tree)
        and is_value(schema, found.size, tree)
        and is_written_as(schema.types, schema.root, tree, found.value)
    }
  }
}

// True if no value has been in two runs. Here each input is as its run left it.
internal spec fn no_value_ran_twice() -> Bool {
  after run_once(first) returned _ {
    every run_once(second) returned _ {
      every tree: Tree { not (first.stands_for(tree) and second.stands_for(tree)) }
    }
  }
}

internal spec fn have_right_counts(schema: Schema, covered: [CoveredSize]) -> Bool {
  every each in covered {
    each.values.value() == ways_to_fill(schema.types, [schema.root], each.size)
  }
}

internal fn check_property<E>(
  schema: Schema,
  limits: Limits,
  property: fn(edit Input, Part) -> Verdict fails E,
) -> Report fails E {
  claim if limits.max_runs is some(budget) { run_once.calls.size <= budget }
  claim if succeeds { result.runs == run_once.calls.size }
  claim if succeeds and limits.max_runs is some(budget) { result.runs <= budget }

  // No failure goes unreported, and none is made up.
  claim if succeeds {
    (result.outcome is :refuted(_) | :failed_at(_)) == run_once returned :failed
  }

  // It only stops early for a reason: a failure, a budget that's used up, or the end of the type.
  claim if succeeds and result.cut_short is not none { result.runs == limits.max_runs }
  claim if succeeds and result.outcome is :held | :vacuous {
    has_reached_the_end(schema, limits, result)
  }

  claim if succeeds {
    if run_once returned :failed {
      result.first_size == 1
    } else {
      result.first_size == max(limits.start_size, 1) and ran_none_below(limits.start_size)
    }
  }

  claim if succeeds and result.outcome is :failed_at(size) {
    has_failed_at(size) and result.cut_short is some(cut) and cut < limits.start_size
  }

  claim if succeeds and result.is_exhaustive {
    has_none_larger(schema.types, schema.root, result.covered.size)
  }

  // Each value of a completed size is reached by a run.
  claim if succeeds {
    every tree: Tree {
      if has_type(schema.types, schema.root, tree) and result.has_covered(size_of(tree)) {
        was_run(tree)
      }
    }
  }

  claim no_value_ran_twice()

  claim if succeeds and result.outcome is :refuted(found) { is_real(schema, found) }

  // A value that fails can be far larger than the one that's shown, so no other is written out.
  claim if succeeds {
    Input.counterexample.calls.size == if result.outcome is :refuted(_) { 1 } else { 0 }
  }

  // A run that fails is of the reported size, unless it's the one that sent the search back to a
  // smaller counterexample. So none of a smaller value does.
  claim if succeeds {
    every run_once(input) returned verdict {
      identical(input.schema, schema)
        and (verdict is not :failed
          or (result.outcome is :failed_at(size) and size == input.size())
          or (result.outcome is :refuted(found)
            and (found.size == input.size() or found.size < limits.start_size <= input.size())))
    }
  }

  claim if succeeds { have_right_counts(schema, result.covered) }

  // Sizes with no values use up no budget, so a finite type has to end the search by itself.
  largest_size = schema.largest_size()
  last_size = min(limits.max_size, largest_size else limits.max_size)
  first_size = max(limits.start_size, 1)

  hash = hash_search(schema, limits)
  var input = Input.new(hash, schema, limits.cache_size), runs = 0
  var sweep = sweep_sizes(edit input, first_size, last_size, edit runs, limits.max_runs, property)

  outcome: Outcome = if sweep.failed_size() is some(failed_size) {
    // The skipped sizes come before the rest of this one, which could use up the budget and leave
    // no counterexample that's known to be smallest.
    if first_size > 1 {
      lower_input = Input.new(hash, schema, limits.cache_size)
      go_back(edit sweep, edit input, lower_input, edit runs, limits.max_runs, property)
    }

    prove sweep.first_size == 1 and are_in_order_and_add_up(1, sweep.covered)
    prove has_no_failure(sweep.covered) and have_right_counts(schema, sweep.covered)
    if sweep.failed_size() is none {
      :failed_at(failed_size)
    } else {
      prove is_at_a_failure(input) and identical(input.schema, schema)
      found = input.counterexample()
      prove is_real(schema, found)
      finish_failed_size(edit sweep, edit input, edit runs, limits.max_runs, property)
      :refuted(found)
    }
  } else {
    outcome_with_no_failure(sweep)
  }

  Report.new(
    outcome,
    first_size: sweep.first_size,
    covered: sweep.covered,
    cut_short: sweep.stopped_in?.size,
    runs,
    largest_size,
  )
}

fn outcome_with_no_failure(sweep: Sweep) -> Outcome {
  if sweep.stopped_in is not none { return :out_of_budget }
  if sweep.covered.any(each => not each.passed.is_zero()) { :held } else { :vacuous }
}

// Sweeps the sizes that were skipped, with a new Input, so that the sweep then begins at size 1. If
// a value fails there or the budget runs out, that sweep and its Input replace the earlier ones.
fn go_back<E>(
  edit sweep: Sweep,
  edit input: Input,
  take lower_input: Input,
  edit runs: Int,
  max_runs: Size?,
  property: fn(edit Input, Part) -> Verdict fails E,
) fails E {
  proved require lower_input.size() == 0
  proved require if max_runs is some(budget) { runs <= budget }

  lower = sweep_sizes(edit lower_input, 1, sweep.first_size - 1, edit runs, max_runs, property)
  if lower.stopped_in is none {
    sweep.first_size = 1
    sweep.covered = lower.covered + sweep.covered
  } else {
    sweep = lower
    input = lower_input
  }
}

// Runs the rest of the size that a sweep stopped in, so that its failures are counted. If the
// budget cuts it short, its first failure is still a smallest one.
fn finish_failed_size<E>(
  edit sweep: Sweep,
  edit input: Input,
  edit runs: Int,
  max_runs: Size?,
  property: fn(edit Input, Part) -> Verdict fails E,
) fails E {
  proved require sweep.stopped_in is some(tally)
    and tally.is_for(input)
    and tally.progress is :paused_at_failure
  proved require if max_runs is some(budget) { runs <= budget }

  var tally = sweep.stopped_in.take() else panic("a sweep stops in the size that failed")
  settle_families(edit input, edit tally, edit runs, max_runs, property)
  if tally.progress is :complete {
    sweep.covered.push(tally.cover())
  } else {
    sweep.stopped_in = tally
  }
}

// Hashes all that a search is given, by FNV-1a. A random stamp would tell even identical searches
// apart, but then every importer would have to grant `Random`, and pure code couldn't search.
fn hash_search(schema: Schema, limits: Limits) -> SearchHash {
  var hash: u64 = 0xcbf2_9ce4_8422_2325
  for byte in "{schema.root} {schema.types} {limits}".bytes {
    hash = (hash ^ u64(byte)) *% 0x100_0000_01b3
  }

  hash
}
