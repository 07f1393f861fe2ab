// Checks a property on every value of a type up to a size, smallest first.

pub module

import big { Nat }
import ./census { Census }
import ./schema as description

pub type Form = description.Form

pub type Alternative = description.Alternative
pub type Definition = description.Definition
pub type Schema = description.Schema
pub type SchemaError = description.SchemaError

// Defines a type whose values each take one of these alternatives. They're tried in this order.
pub fn choice(name: Str, alternatives: [Alternative]) -> Definition {
  Definition { name, form: :alternatives(alternatives) }
}

// One alternative of a `choice`. Each field is its name and its type's name.
pub fn alternative(name: Str, fields: [(Str, Str)] = []) -> Alternative {
  Alternative { name, fields: fields.map(((field, type_name)) => (copy field, copy type_name)) }
}

// Defines a type with a single alternative, which has the type's own name.
pub fn record(name: Str, fields: [(Str, Str)]) -> Definition {
  choice(name, [alternative(name, fields)])
}

// Defines a list, whose alternatives are `nil` and `cons`, with the fields `head` and `tail`.
pub fn list_of(name: Str, item: Str) -> Definition {
  choice(name, [alternative("nil"), alternative("cons", [("head", item), ("tail", name)])])
}

// Defines the whole numbers from `low` to `high`, including both. Each of them has size 1.
pub fn numbers(name: Str, low: Int, high: Int) -> Definition {
  Definition { name, form: :numbers(low, high) }
}

// Returns how many values have exactly this size, without building any. A value's size is the
// number of alternatives and numbers in it, so `cons(7, nil)` has size 3.
pub fn count(schema: Schema, size: Size) -> Nat {
  var census = Census.new(schema)
  while census.size < size { census.grow() }
  census.value_count()
}
