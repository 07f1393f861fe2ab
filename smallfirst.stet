// Checks a property on every value of a type up to a size, smallest first.

pub module

import big { Nat }
import ./census { Census }
import ./input as partial
import ./meaning { Tree, has_type, size_of, ways_to_fill }
import ./report as results
import ./search
import ./schema as description
import ./value

pub type Form = description.Form

pub type Alternative = description.Alternative
pub type Definition = description.Definition
pub type Schema = description.Schema
pub type SchemaError = description.SchemaError

pub type Input = partial.Input
pub type Part = partial.Part
pub type Value = value.Value

pub type Limits = search.Limits

pub type Counterexample = results.Counterexample
pub type CoveredSize = results.CoveredSize
pub type Outcome = results.Outcome
pub type Report = results.Report
pub type Verdict = results.Verdict

// Defines a type whose values each take one of these alternatives. They're tried in this order.
pub fn choice(name: Str, alternatives: [Alternative]) -> Definition {
  Definition { name, form: :alternatives(alternatives) }
}

// One alternative of a `choice`. Each field is its name and its type's name.
pub fn alternative(name: Str, fields: [(Str, Str)] = []) -> Alternative {
  Alternative { name, fields: fields.map(((field, type_name)) => (copy field, copy type_name)) }
}

// Defines a type with a single alternative, which has the type's own name.
pub fn record(name: Str, fields: [(Str, Str)]) -> Definition {
  choice(name, [alternative(name, fields)])
}

// Defines a list, whose alternatives are `nil` and `cons`, with the fields `head` and `tail`.
pub fn list_of(name: Str, item: Str) -> Definition {
  choice(name, [alternative("nil"), alternative("cons", [("head", item), ("tail", name)])])
}

// Defines the whole numbers from `low` to `high`, including both. Each of them has size 1.
pub fn numbers(name: Str, low: Int, high: Int) -> Definition {
  Definition { name, form: :numbers(low, high) }
}

// Defines the whole numbers from `low` to `high`, including both, with the simple ones first.
//
// The anchors are the simplest, and if none are given, the one anchor is the number that's nearest
// to zero. A number's size is 1 plus the binary digits in its distance from its nearest anchor.
// They're tried by distance, then by their anchors as listed, and then above before below.
pub fn growing_numbers(name: Str, low: Int, high: Int, anchors: [Int] = []) -> Definition {
  Definition { name, form: :growing_numbers(low, high, anchors) }
}

// Returns how many values have exactly this size, without building any. A value's size is the sum
// over its alternatives and numbers. All but growing numbers count 1, so `cons(7, nil)` has size 3
// if the 7 is a plain number.
pub fn count(schema: Schema, size: Size) -> Nat {
  claim result.value() == ways_to_fill(schema.types, [schema.root], size)

  proof meaning.none_larger_counts_none(schema.types, schema.root, size)
  if schema.largest_size() is some(largest) and size > largest { return Nat.zero() }

  var census = Census.new(schema)
  while census.size < size { census.grow() }

  census.value_count()
}

// Checks a property on every value of the schema, one size after another, and stops after the
// first size in which a value fails. It begins at `limits.start_size`, and only goes back to the
// sizes below that if a value fails, so that the counterexample is still a smallest one.
//
// The property gets an Input and the Part that stands for the whole value. Its verdict settles
// every value of the current size that agrees with the parts that it inspected, so it has to depend
// on nothing else. If the property itself fails, so does this call.
pub fn explore<E>(
  schema: Schema,
  limits: Limits,
  property: fn(edit Input, Part) -> Verdict fails E,
) -> Report fails E {
  claim if succeeds { result.runs == search.run_once.calls.size }
  claim if succeeds and limits.max_runs is some(budget) { result.runs <= budget }
  claim if succeeds and result.cut_short is not none { result.runs == limits.max_runs }
  claim if succeeds and result.outcome is :held | :vacuous {
    search.has_reached_the_end(schema, limits, result)
  }

  // Only a failure takes a search, or its report, below the starting size.
  claim if succeeds {
    if result.outcome is :refuted(_) | :failed_at(_) {
      result.first_size == 1
    } else {
      result.first_size == max(limits.start_size, 1) and search.ran_none_below(limits.start_size)
    }
  }

  // A counterexample is only held back if the budget ran out below the starting size.
  claim if succeeds and result.outcome is :failed_at(size) {
    search.has_failed_at(size) and result.cut_short is some(cut) and cut < limits.start_size
  }

  // A value that the report vouches for was never skipped, and never failed.
  claim if succeeds {
    every tree: Tree {
      if has_type(schema.types, schema.root, tree) and vouches_for(result, limits, size_of(tree)) {
        search.was_run(tree) and not search.has_failed(tree)
      }
    }
  }

  claim if succeeds and result.outcome is :refuted(found) { search.is_real(schema, found) }
  claim search.no_value_ran_twice()

  search.check_property(schema, limits, property)
}

// True if a reader of the report would take it that no value of this size fails.
spec fn vouches_for(report: Report, limits: Limits, size: Int) -> Bool {
  match report.outcome {
    :refuted(found) => size < found.size
    :held | :vacuous => limits.start_size <= size <= limits.max_size or report.is_exhaustive
    :out_of_budget | :failed_at(_) => report.has_covered(size)
  }
}
