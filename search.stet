// Runs a property on each family of each size, and adds up its verdicts.

import big { Nat }
import ./input { Input, Part, Stamp }
import ./meaning { Tree, has_none_larger, has_type, is_written_as, size_of, ways_to_fill }
import ./report {
  Counterexample, CoveredSize, Report, Verdict, are_in_order_and_add_up, has_no_failure,
}
import ./schema { Schema }
import ./trail { is_value, ways_to_finish }

pub data Limits {
  // The largest size to check. The search ends sooner if the type has no values that large.
  max_size: Size,
  // The budget, which is the most times that the property may be called, over all sizes.
  max_runs: Size? = none,
  // About how many combinations of holes to remember the counts of. It trades memory for speed, and
  // never changes a report.
  cache_size: Size = 1 << 15,
}

// The verdicts so far in one size.
type Tally {
  passed: Nat = Nat.zero(),
  failed: Nat = Nat.zero(),
  discarded: Nat = Nat.zero(),
  runs: Int = 0,
  first_failure: Counterexample? = none,
  is_cut_short: Bool = false,
}

fn Tally.add(edit self, verdict: Verdict, family_size: Nat) {
  claim @runs == old @runs + 1
  claim @passed.value()
    == old @passed.value() + if verdict is :passed { family_size.value() } else { 0 }
  claim @failed.value()
    == old @failed.value() + if verdict is :failed { family_size.value() } else { 0 }
  claim @discarded.value()
    == old @discarded.value() + if verdict is :discarded { family_size.value() } else { 0 }

  match verdict {
    :passed => @passed = @passed.add(family_size)
    :failed => @failed = @failed.add(family_size)
    :discarded => @discarded = @discarded.add(family_size)
  }

  @runs += 1
}

// The number of values was counted apart from the families, so if the two disagree, this package
// has a bug and mustn't call the size covered.
fn Tally.cover(self, size: Int, values: Nat) -> CoveredSize {
  if @passed.add(@failed).add(@discarded) != values {
    panic("the families of size {size} don't add up to its {values} values")
  }

  CoveredSize { size, values, passed: @passed, failed: @failed, discarded: @discarded, runs: @runs }
}

// True if some run's verdict was for this value, among others. Here `input` is as that run left it.
internal spec fn was_run(tree: Tree) -> Bool {
  any run_once(input) returned _ { input.stands_for(tree) }
}

internal spec fn has_failed(tree: Tree) -> Bool {
  any run_once(input) returned :failed { input.stands_for(tree) }
}

// True if a counterexample is a whole value of the stated size, from the family of a run that
// failed.
internal spec fn is_real(schema: Schema, found: Counterexample) -> Bool {
  any run_once(input) returned :failed {
    any tree: Tree {
      input.stands_for(tree)
        and is_value(schema, found.size, tree)
        and is_written_as(schema.types, schema.root, tree, found.value)
    }
  }
}

// True if no value has been in two runs. Here each input is as its run left it.
internal spec fn no_value_ran_twice() -> Bool {
  after run_once(first) returned _ {
    every run_once(second) returned _ {
      every tree: Tree { not (first.stands_for(tree) and second.stands_for(tree)) }
    }
  }
}

internal fn run<E>(
  schema: Schema,
  limits: Limits,
  property: fn(edit Input, Part) -> Verdict fails E,
) -> Report fails E {
  claim if limits.max_runs is some(budget) { run_once.calls.size <= budget }
  claim if succeeds { result.runs == run_once.calls.size }
  claim if succeeds and limits.max_runs is some(budget) { result.runs <= budget }

  // No failure goes unreported, and none is made up.
  claim if succeeds { (result.outcome is :refuted(_)) == run_once returned :failed }

  // It only stops early for a reason: a failure, a budget that's used up, or the end of the type.
  claim if succeeds and result.cut_short is not none { result.runs == limits.max_runs }
  claim if succeeds and result.outcome is :held | :vacuous {
    result.covered.size == limits.max_size or result.is_exhaustive
  }

  claim if succeeds and result.is_exhaustive {
    has_none_larger(schema.types, schema.root, result.covered.size)
  }

  // Each value of a completed size is reached by a run.
  claim if succeeds {
    every tree: Tree {
      if has_type(schema.types, schema.root, tree) and size_of(tree) <= result.covered.size {
        was_run(tree)
      }
    }
  }

  claim no_value_ran_twice()

  claim if succeeds and result.outcome is :refuted(found) { is_real(schema, found) }

  // A run that fails is of the counterexample's size, so none of a smaller value does.
  claim if succeeds {
    every run_once(input) returned verdict {
      identical(input.schema, schema)
        and (verdict is not :failed
          or (result.outcome is :refuted(found) and found.size == input.size()))
    }
  }

  claim if succeeds {
    every each in result.covered {
      each.values.value() == ways_to_fill(schema.types, [schema.root], each.size)
    }
  }

  // Sizes with no values use up no budget, so a finite type has to end the search by itself.
  largest_size = schema.largest_size()
  last_size = min(limits.max_size, largest_size else limits.max_size)

  var input = Input.new(first_stamp(schema, limits), schema, limits.cache_size)
  var covered = List<CoveredSize>(), runs = 0
  for sizes_done in 0..last_size {
    invariant covered.size == sizes_done

    // A larger size is only begun if every smaller one was completed, with no failure.
    invariant are_in_order_and_add_up(covered) and has_no_failure(covered)

    // This lets `explore` rely on the budget without counting calls.
    invariant if limits.max_runs is some(budget) { runs <= budget }
    invariant runs == run_once.calls.size and not run_once returned :failed
    invariant identical(input.schema, schema) and input.size() == sizes_done
    invariant every run_once(earlier) returned _ { earlier.size() <= sizes_done }

    invariant every tree: Tree {
      if has_type(schema.types, schema.root, tree) and size_of(tree) <= sizes_done { was_run(tree) }
    }

    size = sizes_done + 1
    values = input.start_next_size()
    proof trail.uncounted_size_has_no_values(schema, size)
    runs_left = limits.max_runs.map(budget => Size(budget - runs))
    tally = if values.is_zero() {
      Tally {}
    } else {
      run_size(edit input, size, runs_left, property)
    }

    runs += tally.runs

    cut_short = if tally.is_cut_short { some(size) } else { none }
    if cut_short is none { covered.push(tally.cover(size, values)) }

    // A failure in a size that was cut short is still a smallest one.
    if tally.first_failure is some(found) {
      return Report.new(:refuted(found), covered, cut_short, runs, largest_size)
    }

    if cut_short is not none {
      return Report.new(:out_of_budget, covered, cut_short, runs, largest_size)
    }
  }

  has_passed = covered.any(each => not each.passed.is_zero())
  Report.new(if has_passed { :held } else { :vacuous }, covered, none, runs, largest_size)
}

// Hashes all that a search is given, by FNV-1a. A random stamp would tell even identical searches
// apart, but then every importer would have to grant `Random`, and pure code couldn't search.
fn first_stamp(schema: Schema, limits: Limits) -> Stamp {
  var hash: u64 = 0xcbf2_9ce4_8422_2325
  for byte in "{schema.root} {schema.types} {limits}".bytes {
    hash = (hash ^ u64(byte)) *% 0x100_0000_01b3
  }

  hash
}

// Runs the property on each family of a size that has some values. It carries on after a failure,
// so that the failures are counted.
fn run_size<E>(
  edit input: Input,
  size: Int,
  runs_left: Size?,
  property: fn(edit Input, Part) -> Verdict fails E,
) -> Tally fails E {
  proved require input.run_start == [] and size == input.size()
  proved require ways_to_fill(input.schema.types, [input.schema.root], size) > 0
  claim if runs_left is some(most) { run_once.calls.size <= most }
  claim if succeeds { result.runs == run_once.calls.size }
  claim if succeeds and runs_left is some(most) { result.runs <= most }
  claim if succeeds and result.is_cut_short { result.runs == runs_left }
  claim if succeeds and not result.is_cut_short { last Input.next_family returned false }
  claim if succeeds {
    (result.first_failure is not none) == run_once returned :failed
  }

  claim if succeeds and result.first_failure is some(found) {
    found.size == size and is_real(old input.schema, found)
  }

  claim if succeeds and result.first_failure is none { result.failed.value() == 0 }

  claim identical(input.schema, old input.schema) and input.size() == (old input).size()
  claim every run_once(after_run) returned _ {
    identical(after_run.schema, old input.schema) and after_run.size() == (old input).size()
  }

  claim if succeeds and not result.is_cut_short {
    every tree: Tree {
      if input.family.is_about(tree) { was_run(tree) }
    }
  }

  claim no_value_ran_twice()

  // Each verdict is counted once for every value of its run's family.
  claim before Tally.add(_, verdict, family_size) {
    last run_once(asked) returned given
      and verdict == given
      and family_size.value() == ways_to_finish(asked.schema, asked.size(), asked.family.trail)
  }

  claim if succeeds { Tally.add.calls.size == run_once.calls.size }

  var tally = Tally {}
  loop {
    invariant no_value_ran_twice()
    invariant every run_once(earlier) returned _ {
      every tree: Tree {
        if earlier.stands_for(tree) { input.is_done_with(tree) }
      }
    }

    invariant tally.runs == run_once.calls.size and tally.runs == Tally.add.calls.size
    invariant if runs_left is some(most) { tally.runs <= most }
    invariant if tally.first_failure is some(found) {
      found.size == size and is_real(old input.schema, found)
    }

    invariant identical(input.schema, old input.schema) and input.size() == (old input).size()
    invariant every run_once(after_run) returned _ {
      identical(after_run.schema, old input.schema) and after_run.size() == (old input).size()
    }

    invariant every tree: Tree {
      if input.family.is_about(tree) and input.is_done_with(tree) { was_run(tree) }
    }

    if runs_left == tally.runs { return Tally { ..tally, is_cut_short: true } }

    verdict = run_once(edit input, property)
    tally.add(verdict, input.family_size())
    if verdict == :failed and tally.first_failure is none {
      tally.first_failure = input.counterexample(size)
    }

    if not input.next_family() { return tally }
  }
}

// The property is only ever called here, so that claims can count its calls.
internal fn run_once<E>(
  edit input: Input,
  property: fn(edit Input, Part) -> Verdict fails E,
) -> Verdict fails E {
  claim identical(input.schema, old input.schema) and input.size() == (old input).size()
  claim input.run_start == old input.run_start

  root = input.root()
  property(edit input, root)
}
