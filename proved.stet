// Claims about the calls of a property, which `explore` can't name for itself.
//
// The search's claims are only proved for the properties that this package passes to it. So this
// passes one that may do whatever a user's could with its Input, in any order. A new question
// on Input needs a Move here.

import ./search
import ./smallfirst { Input, Limits, Part, Report, Schema, Verdict, explore }

// Each question is about one of the Parts that the property has so far, by its position.
pub type Move =
  | is_a(Size, Text)
  | name(Size)
  | field(Size, Text)
  | number(Size)
  | value(Size)
  | give_verdict(Verdict)
  | give_up

// Nothing is known of its answers, so a proof has to hold for all of them.
pub port AnyProperty {
  next_move() -> Move
}

pub data GaveUp {}

fn any_property(edit input: Input, root: Part) -> Verdict {
  var parts: List<Part> = [root]
  loop {
    match AnyProperty.next_move() {
      :is_a(at, alternative) => _ = input.is_a(parts[at], alternative)
      :name(at) => _ = input.name(parts[at])
      :field(at, name) => parts.push(input.field(parts[at], name))
      :number(at) => _ = input.number(parts[at])
      :value(at) => _ = input.value(parts[at])
      :give_verdict(verdict) => return verdict
      :give_up => fail GaveUp {}
    }
  }
}

// A run is one call of the property, and has that call's verdict.
pub fn run_once_watched(edit input: Input) -> Verdict {
  claim any_property.calls.size == 1
  claim if succeeds { last any_property returned verdict and verdict == result }

  search.run_once(edit input, any_property)
}

// The property is never called in any other way. This returns the report, and how many calls the
// property counted for itself.
pub fn explore_watched(schema: Schema, limits: Limits) -> (Report, Int) {
  claim if succeeds { result.0.runs == result.1 }
  claim if succeeds and limits.max_runs is some(budget) { result.1 <= budget }

  var calls = 0
  report = explore(schema, limits, (edit input, root) => {
    calls += 1
    any_property(edit input, root)
  })

  (report, calls)
}
