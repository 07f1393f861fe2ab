// Runs a property on each family of some sizes in a row, and adds up its verdicts.

part of search

// How far the runs of one size have got. It only moves down this list, and may skip to the end.
type Progress =
  | no_failure_yet
  // The size's first failure has just been found, and the Input is still as that run left it.
  | paused_at_failure
  // The rest of the size is being run, so that its failures are counted.
  | past_failure
  // Every value has a verdict.
  | complete

// The verdicts so far in one size.
type Tally {
  size: Int,
  values: Nat,
  passed: Nat = Nat.zero(),
  failed: Nat = Nat.zero(),
  discarded: Nat = Nat.zero(),
  runs: Int = 0,
  progress: Progress,
}

fn Tally.add(edit self, verdict: Verdict, family_size: Nat) {
  claim @runs == old @runs + 1
  claim @passed.value()
    == old @passed.value() + if verdict is :passed { family_size.value() } else { 0 }
  claim @failed.value()
    == old @failed.value() + if verdict is :failed { family_size.value() } else { 0 }
  claim @discarded.value()
    == old @discarded.value() + if verdict is :discarded { family_size.value() } else { 0 }

  match verdict {
    :passed => @passed = @passed.add(family_size)
    :failed => @failed = @failed.add(family_size)
    :discarded => @discarded = @discarded.add(family_size)
  }

  @runs += 1
}

// The number of values was counted apart from the families, so if the two disagree, this package
// has a bug and mustn't call the size covered.
fn Tally.cover(self) -> CoveredSize {
  (size, values) = (@size, @values)
  if @passed.add(@failed).add(@discarded) != values {
    panic("the families of size {size} don't add up to its {values} values")
  }

  CoveredSize { size, values, passed: @passed, failed: @failed, discarded: @discarded, runs: @runs }
}

// True if a tally is for the size that an Input is in.
spec fn Tally.is_for(self, input: Input) -> Bool {
  @size == input.size()
    and @values.value() == ways_to_fill(input.schema.types, [input.schema.root], @size)
    and (@progress is :complete or @values.value() > 0)
}

// True of the values of a tally's size that have no verdict yet.
spec fn Tally.awaits(self, input: Input, tree: Tree) -> Bool {
  input.family.is_about(tree)
    and @progress is not :complete
    and not input.is_done_with(tree)
    and not (@progress is :paused_at_failure and input.stands_for(tree))
}

// True if an Input still stands for the values of a run that failed.
spec fn is_at_a_failure(input: Input) -> Bool {
  any run_once(failed) returned :failed {
    identical(failed.schema, input.schema)
      and failed.size() == input.size()
      and failed.family.trail == input.family.trail
  }
}

// What came of running some sizes in a row.
type Sweep {
  first_size: Size,
  // The sizes that were completed, in order from the first.
  covered: List<CoveredSize>,
  // The size after those, if a value failed or the budget ran out in it.
  stopped_in: Tally?,
}

// Returns the size that it stopped in, if that was for a failure and not for the budget.
fn Sweep.failed_size(self) -> Int? {
  tally = try @stopped_in
  if tally.progress is :paused_at_failure { tally.size } else { none }
}

// Runs one size after another with a new Input, until a value fails or the budget runs out.
fn sweep_sizes<E>(
  edit input: Input,
  first_size: Size,
  last_size: Size,
  edit runs: Int,
  max_runs: Size?,
  property: fn(edit Input, Part) -> Verdict fails E,
) -> Sweep fails E {
  spec schema = old input.schema

  proved require input.size() == 0 and first_size >= 1
  proved require if max_runs is some(budget) { runs <= budget }
  claim if max_runs is some(budget) { run_once.calls.size <= budget - old runs }
  claim if succeeds { runs == old runs + run_once.calls.size }
  claim if succeeds and max_runs is some(budget) { runs <= budget }
  claim identical(input.schema, schema)
  claim no_value_ran_twice()

  claim if succeeds {
    result.first_size == first_size
      and are_in_order_and_add_up(first_size, result.covered)
      and has_no_failure(result.covered)
      and have_right_counts(schema, result.covered)
  }

  claim every run_once(earlier) returned _ {
    identical(earlier.schema, schema) and first_size <= earlier.size() <= last_size
  }

  claim if succeeds and result.stopped_in is none {
    result.covered.size == max(last_size + 1 - first_size, 0) and not run_once returned :failed
  }

  claim if succeeds and result.stopped_in is some(tally) {
    tally.is_for(input)
      and tally.size == first_size + result.covered.size
      and tally.size <= last_size
      and match tally.progress {
        :paused_at_failure => is_at_a_failure(input)
        :no_failure_yet => runs == max_runs and not run_once returned :failed
        :past_failure | :complete => false
      }
  }

  claim if succeeds {
    every run_once(earlier) returned verdict {
      verdict is not :failed or earlier.size() == input.size()
    }
  }

  // Each value of a completed size is reached by a run.
  claim if succeeds {
    every tree: Tree {
      if has_type(schema.types, schema.root, tree)
          and first_size <= size_of(tree) < first_size + result.covered.size {
        was_run(tree)
      }
    }
  }

  // The size that it stopped in can be taken up just where it was left.
  claim if succeeds and result.stopped_in is some(tally) {
    every tree: Tree {
      tally.awaits(input, tree) == (input.family.is_about(tree) and not was_run(tree))
    }
  }

  if first_size > last_size { return Sweep { first_size, covered: [], stopped_in: none } }

  // The smaller sizes aren't run, but the counts of the larger ones are built from theirs.
  for skipped in 1..first_size {
    invariant identical(input.schema, schema) and input.size() == skipped - 1

    _ = input.start_next_size()
  }

  var covered = List<CoveredSize>()
  for size in first_size..last_size + 1 {
    invariant covered.size == size - first_size

    // A larger size is only begun if every earlier one was completed, with no failure.
    invariant are_in_order_and_add_up(first_size, covered) and has_no_failure(covered)

    // This lets `explore` rely on the budget without counting calls.
    invariant if max_runs is some(budget) { runs <= budget }
    invariant runs == old runs + run_once.calls.size and not run_once returned :failed
    invariant identical(input.schema, schema) and input.size() == size - 1
    invariant every run_once(earlier) returned _ {
      identical(earlier.schema, schema) and first_size <= earlier.size() < size
    }

    invariant every tree: Tree {
      if has_type(schema.types, schema.root, tree) and first_size <= size_of(tree) < size {
        was_run(tree)
      }
    }

    values = input.start_next_size()
    proof trail.uncounted_size_has_no_values(schema, size)
    progress = if values.is_zero() { Progress.complete } else { :no_failure_yet }
    var tally = Tally { size, values, progress }
    settle_families(edit input, edit tally, edit runs, max_runs, property)
    if tally.progress is not :complete { return Sweep { first_size, covered, stopped_in: tally } }

    covered.push(tally.cover())
  }

  Sweep { first_size, covered, stopped_in: none }
}

// Runs the property on each family that a tally still awaits, and adds those runs to `runs`.
// It pauses at the size's first failure, and a second call carries on from there.
fn settle_families<E>(
  edit input: Input,
  edit tally: Tally,
  edit runs: Int,
  max_runs: Size?,
  property: fn(edit Input, Part) -> Verdict fails E,
) fails E {
  proved require tally.is_for(input)
  proved require if max_runs is some(budget) { runs <= budget }
  claim if max_runs is some(budget) { run_once.calls.size <= budget - old runs }
  claim if succeeds { runs == old runs + run_once.calls.size }
  claim if succeeds and max_runs is some(budget) { runs <= budget }
  claim if succeeds { tally.runs == old tally.runs + run_once.calls.size }

  // It only leaves a size unfinished for its first failure, or a budget that's used up.
  claim if succeeds and tally.progress is :no_failure_yet | :past_failure { runs == max_runs }
  claim if succeeds and tally.progress is :paused_at_failure { is_at_a_failure(input) }
  claim if succeeds and old tally.progress is :no_failure_yet {
    tally.progress is not :past_failure
      and (tally.progress is :paused_at_failure) == run_once returned :failed
  }

  claim if succeeds and old tally.progress is :paused_at_failure | :past_failure {
    tally.progress is :past_failure | :complete
  }

  claim if succeeds and old tally.progress is :complete {
    tally.progress is :complete and not run_once returned :failed
  }

  claim if succeeds and tally.progress is :complete and old tally.progress is not :complete {
    last Input.next_family returned false
  }

  claim if succeeds and old tally.progress is :no_failure_yet | :complete {
    tally.progress is :paused_at_failure or tally.failed.value() == old tally.failed.value()
  }

  claim tally.is_for(input)
  claim identical(input.schema, old input.schema) and input.size() == (old input).size()
  claim every run_once(after_run) returned _ {
    identical(after_run.schema, old input.schema) and after_run.size() == (old input).size()
  }

  // The values that it ran are just those that are no longer awaited.
  claim every tree: Tree {
    if was_run(tree) { (old tally).awaits(old input, tree) }
  }

  claim if succeeds {
    every tree: Tree {
      tally.awaits(input, tree) == ((old tally).awaits(old input, tree) and not was_run(tree))
    }
  }

  claim no_value_ran_twice()

  // Each verdict is counted once for every value of its run's family.
  claim before Tally.add(_, verdict, family_size) {
    last run_once(asked) returned given
      and verdict == given
      and family_size.value() == ways_to_finish(asked.schema, asked.size(), asked.family.trail)
  }

  claim if succeeds { Tally.add.calls.size == run_once.calls.size }

  if tally.progress is :paused_at_failure {
    tally.progress = if input.next_family() { :past_failure } else { :complete }
  }

  // The stamp is set after the step above, which would move it on by one, and on every call, since
  // the search may have run other sizes during a pause. From here `next_family` keeps it in step
  // with `runs`. Setting it for each run instead makes the cheapest searches 4% slower.
  input.set_stamp(runs)
  while tally.progress is not :complete and max_runs != runs {
    invariant match old tally.progress {
      :no_failure_yet => tally.progress is :no_failure_yet | :complete
      :paused_at_failure | :past_failure => tally.progress is :past_failure | :complete
      :complete => tally.progress is :complete
    }

    invariant if old tally.progress is :no_failure_yet | :complete { not run_once returned :failed }
    invariant no_value_ran_twice()
    invariant every tree: Tree {
      if was_run(tree) { (old tally).awaits(old input, tree) }
    }

    invariant every tree: Tree {
      tally.awaits(input, tree) == ((old tally).awaits(old input, tree) and not was_run(tree))
    }

    invariant runs == old runs + run_once.calls.size and runs == old runs + Tally.add.calls.size
    invariant if max_runs is some(budget) { runs <= budget }
    invariant identical(input.schema, old input.schema) and input.size() == (old input).size()
    invariant every run_once(after_run) returned _ {
      identical(after_run.schema, old input.schema) and after_run.size() == (old input).size()
    }

    verdict = run_once(edit input, property)
    runs += 1
    tally.add(verdict, input.family_size())
    if verdict == :failed and tally.progress is :no_failure_yet {
      tally.progress = :paused_at_failure
      return
    }

    if not input.next_family() { tally.progress = :complete }
  }
}

// The property is only ever called here, so that claims can count its calls.
internal fn run_once<E>(
  edit input: Input,
  property: fn(edit Input, Part) -> Verdict fails E,
) -> Verdict fails E {
  claim identical(input.schema, old input.schema) and input.size() == (old input).size()
  claim input.run_start == old input.run_start

  root = input.root()
  property(edit input, root)
}
