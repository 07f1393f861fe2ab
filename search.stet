// Runs a property on each family of each size, and adds up its verdicts.

import big { Nat }
import ./input { Input, Part }
import ./report { CoveredSize, Report, Verdict }
import ./schema { Schema }

pub data Limits {
  // The largest size to check.
  max_size: Size,
}

// The verdicts so far in one size.
type Tally {
  passed: Nat = Nat.zero(),
  failed: Nat = Nat.zero(),
  discarded: Nat = Nat.zero(),
  runs: Int = 0,
}

fn Tally.add(edit self, verdict: Verdict, family_size: Nat) {
  match verdict {
    :passed => @passed = @passed.add(family_size)
    :failed => @failed = @failed.add(family_size)
    :discarded => @discarded = @discarded.add(family_size)
  }

  @runs += 1
}

// The number of values was counted apart from the families, so if the two disagree, this package
// has a bug and mustn't call the size covered.
fn Tally.cover(self, size: Int, values: Nat) -> CoveredSize {
  if @passed.add(@failed).add(@discarded) != values {
    panic("the families of size {size} don't add up to its {values} values")
  }

  CoveredSize { size, values, passed: @passed, failed: @failed, discarded: @discarded, runs: @runs }
}

internal fn run<E>(
  schema: Schema,
  limits: Limits,
  property: fn(edit Input, Part) -> Verdict fails E,
) -> Report fails E {
  var input = Input.new(schema), covered = List<CoveredSize>(), runs = 0
  for size in 1..=limits.max_size {
    values = input.start_next_size()
    var tally = Tally {}, has_family = not values.is_zero()
    while has_family {
      root = input.root()
      verdict = property(edit input, root)
      tally.add(verdict, input.family_size())
      has_family = input.next_family()
    }

    runs += tally.runs
    covered.push(tally.cover(size, values))
  }

  Report.new(covered, runs)
}
