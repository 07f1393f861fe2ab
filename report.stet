// What a property says of a value, and what a search says of the property.

import big { Nat }
import ./value { Value }

// A value is discarded if the property doesn't apply to it, as when a precondition is false.
pub type Verdict = passed | failed | discarded

// Returns `:passed` if the condition is true, and otherwise `:failed`.
pub fn Verdict.of(condition: Bool) -> Verdict {
  if condition { :passed } else { :failed }
}

// A size in which every value got a verdict. The Nats count values, and `runs` counts the calls of
// the property that settled them.
pub data CoveredSize { size: Int, values: Nat, passed: Nat, failed: Nat, discarded: Nat, runs: Int }

pub data Counterexample {
  value: Value,
  size: Int,
  // The parts of the value that the property inspected, with `_` for each that it didn't.
  pattern: Text,
  // How many values of this size fit the pattern. They all fail.
  family_size: Nat,
}

pub type Outcome =
  // This value fails, and no smaller one does.
  | refuted(Counterexample)
  // Every size from the first to the limit was covered. No value failed, and at least one passed.
  | held
  // Those sizes were covered, but they had no values or all were discarded.
  | vacuous
  // The budget ran out before any value failed. Only the report's completed sizes are covered.
  | out_of_budget
  // A value of this size failed, but the budget ran out in the sizes below the starting size. It
  // may not be a smallest counterexample, so it isn't shown.
  | failed_at(Int)

pub type Report {
  pub readonly outcome: Outcome,
  // The size that the report begins at. It's 1 if a value failed or there's no starting size.
  pub readonly first_size: Size,
  // The sizes that were completed, in order from the first.
  pub readonly covered: List<CoveredSize>,
  // The size that the budget ran out in. It isn't covered, even if it has the counterexample.
  pub readonly cut_short: Int?,
  // True if the type has no value outside the completed sizes, and those begin at 1.
  pub readonly is_exhaustive: Bool,
  // How many times the property was called, including in a size that was cut short.
  pub readonly runs: Int,
}
  claim @first_size >= 1 and are_in_order_and_add_up(@first_size, @covered)
  // A size that was cut short is the one after the completed sizes, and so isn't among them.
  claim if @cut_short is some(size) { size == @first_size + @covered.size }
  claim is_backed_by(@outcome, @first_size, @covered, @cut_short)

internal spec fn are_in_order_and_add_up(first_size: Int, covered: [CoveredSize]) -> Bool {
  every index, each in covered {
    each.size == first_size + index
      and each.passed.value() + each.failed.value() + each.discarded.value() == each.values.value()
  }
}

internal spec fn has_no_failure(covered: [CoveredSize]) -> Bool {
  every each in covered { each.failed.value() == 0 }
}

internal spec fn is_backed_by(
  outcome: Outcome,
  first_size: Int,
  covered: [CoveredSize],
  cut_short: Int?,
) -> Bool {
  match outcome {
    // Every smaller size was completed with no failure, and no larger one was begun.
    :refuted(found) => first_size == 1
      and found.size == (cut_short else covered.size)
      and every each in covered { each.size == found.size or each.failed.value() == 0 }
    :held => cut_short is none
      and has_no_failure(covered)
      and any each in covered { each.passed.value() > 0 }
    :vacuous => cut_short is none
      and has_no_failure(covered)
      and every each in covered { each.passed.value() == 0 }
    :out_of_budget => cut_short is not none and has_no_failure(covered)
    :failed_at(size) => first_size == 1
      and cut_short is some(unfinished)
      and unfinished < size
      and has_no_failure(covered)
  }
}

internal fn Report.new(
  take outcome: Outcome,
  first_size: Size,
  take covered: List<CoveredSize>,
  cut_short: Int?,
  runs: Int,
  largest_size: Int?,
) -> Report {
  proved require first_size >= 1 and are_in_order_and_add_up(first_size, covered)
  proved require is_backed_by(outcome, first_size, covered, cut_short)
  proved require if cut_short is some(size) { size == first_size + covered.size }

  is_exhaustive = first_size == 1 and largest_size == covered.size
  Report { outcome, first_size, covered, cut_short, is_exhaustive, runs }
}

// Returns the size after the completed ones, which is the starting size for a search that goes on
// from this one.
pub fn Report.next_size(self) -> Size { @first_size + @covered.size }

internal spec fn Report.has_covered(self, size: Int) -> Bool {
  @first_size <= size < @first_size + @covered.size
}

// Returns the exact number of values in the completed sizes, including those that were discarded.
pub fn Report.values_covered(self) -> Nat {
  var total = Nat.zero()
  for each in @covered { total = total.add(each.values) }
  total
}

// Prints a line for each completed size that has values, and then the outcome.
pub Report is Shown {
  fn text(self) -> Text {
    var out = ""
    for each in @covered {
      if each.values.is_zero() { continue }
      out.add("size {each.size}: {each.passed} passed, {each.failed} failed, ")
      out.add("{each.discarded} discarded, in {each.runs.with_noun("run", "runs")}\n")
    }

    if @cut_short is some(size) {
      out.add("size {size}: cut short by the budget, not covered\n")
    }

    out + @conclusion()
  }
}

fn Report.conclusion(self) -> Text {
  total = @values_covered()
  values = if total.to_u64() == 1 { "1 value" } else { "{total} values" }
  extent = if @is_exhaustive {
    ", the whole type"
  } else if @first_size == 1 {
    ", up to size {@covered.size}"
  } else if @covered.last() is some(last) {
    ", from size {@first_size} up to size {last.size}"
  } else {
    ""
  }

  match @outcome {
    :held => "Held. Covered {values}{extent}."
    :vacuous => "Nothing was tested, as no value passed or failed. Covered {values}{extent}."
    :out_of_budget => "Out of budget. Covered {values}{extent}."
    :failed_at(size) => {
      "Failed at size {size}, but the budget ran out before the smaller sizes were checked."
    }
    :refuted(found) => {
      smallest = "Refuted by {found.value}, of size {found.size}."
      if found.pattern == "{found.value}" { return smallest }
      "{smallest} Only {found.pattern} was inspected."
    }
  }
}
