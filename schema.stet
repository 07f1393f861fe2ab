// The description of the type to search, and the checks that it has to pass.

part proofs/schema

import ./growing { GrowingRange }
import ./meaning {
  Row, Tree, field_types, first_choice, has_a_value, has_none_larger, has_type, size_of,
}

// One of the forms that a type's values can take. Each field is its name and its type's name.
pub data Alternative { name: Text, fields: List<(Text, Text)> }

// A range of numbers includes both of its ends. A growing one also has its anchors, if any are
// given.
pub type Form =
  | alternatives(List<Alternative>)
  | numbers(Int, Int)
  | growing_numbers(Int, Int, List<Int>)

// One type, as the user writes it. It may name itself, and types that are defined after it.
pub data Definition { name: Text, form: Form }

// Why a description was refused. The first Text of each case is the name of a type.
pub type SchemaError =
  | unknown_type(Text)
  | repeated_type(Text)
  | repeated_alternative(Text, Text)
  | repeated_field(Text, Text)
  | no_values(Text)
  | anchor_out_of_range(Text, Int)
  | repeated_anchor(Text, Int)

pub SchemaError is Shown {
  fn text(self) -> Text {
    match self {
      :unknown_type(name) => "the type {name} isn't defined"
      :repeated_type(name) => "the type {name} is defined twice"
      :repeated_alternative(name, alternative) => "{name} has two alternatives named {alternative}"
      :repeated_field(name, field) => "an alternative of {name} has two fields named {field}"
      :no_values(name) => "{name} has no finite values"
      :anchor_out_of_range(name, anchor) => "the anchor {anchor} is outside the range of {name}"
      :repeated_anchor(name, anchor) => "{name} has the anchor {anchor} twice"
    }
  }
}

// A position in a Schema's types.
internal type TypeId = Size

// These mirror the types above, with each type's name looked up.
internal data Field { name: Text, type_id: TypeId }
internal data Case { name: Text, fields: List<Field> }
internal data Type { name: Text, shape: Shape }

// A GrowingRange is behind a pointer, as a larger Shape slows every question that a property asks.
internal type Shape = cases(List<Case>) | numbers(Int, Int) | growing(Frozen<GrowingRange>)

// A description that has been checked. `root` is the type whose values are searched.
pub type Schema { internal readonly types: List<Type>, internal readonly root: TypeId }
  // This includes the types that the root never uses.
  claim every id in 0..@types.size { has_a_value(@types, id) }

// Checks the definitions, and chooses the type named `root` as the one to search.
pub fn Schema.new(root: Str, definitions: [Definition]) -> Schema fails SchemaError {
  var ids = Map<Text, TypeId>()
  for id, definition in definitions {
    if ids.has(definition.name) { fail :repeated_type(definition.name) }
    ids[definition.name] = id
  }

  types = definitions.map(definition => resolve(definition, ids))

  // Such a type is a slip, like a recursion with no base case. It would silently drop every value
  // that needs it from the search, and a property could pass without being tried.
  if find_empty(types) is some(id) { fail :no_values(types[id].name) }

  Schema { types, root: look_up(root, ids) }
}

fn look_up(name: Str, ids: Map<Text, TypeId>) -> TypeId fails SchemaError {
  ids.get(name) else fail :unknown_type(name)
}

fn resolve(definition: Definition, ids: Map<Text, TypeId>) -> Type fails SchemaError {
  name = definition.name
  match definition.form {
    :numbers(low, high) => Type { name, shape: :numbers(low, high) }
    // An empty range is left for `find_empty`, so that it's refused just as a plain one is.
    :growing_numbers(low, high, _) if low > high => Type { name, shape: :numbers(low, high) }
    :growing_numbers(low, high, anchors) => {
      Type { name, shape: :growing(Frozen.of(resolve_growing(name, low, high, anchors))) }
    }
    :alternatives(alternatives) => {
      if first_repeat(alternatives.map(alternative => alternative.name)) is some(repeat) {
        fail :repeated_alternative(name, repeat)
      }

      Type { name, shape: :cases(alternatives.map(each => resolve_alternative(name, each, ids))) }
    }
  }
}

fn resolve_growing(name: Str, low: Int, high: Int, anchors: [Int]) -> GrowingRange
    fails SchemaError {
  require low <= high

  if anchors.is_empty() {
    return GrowingRange.new(low, high, [Int(0).clamp(low, high)])
  }

  var seen = Set<Int>()
  for at, anchor in anchors {
    invariant every done in 0..at { low <= anchors[done] <= high and seen.has(anchors[done]) }

    if not low <= anchor <= high { fail :anchor_out_of_range(name, anchor) }
    if seen.has(anchor) { fail :repeated_anchor(name, anchor) }
    seen.add(anchor)
  }

  GrowingRange.new(low, high, anchors)
}

fn resolve_alternative(owner: Str, alternative: Alternative, ids: Map<Text, TypeId>) -> Case
    fails SchemaError {
  fields = alternative.fields.map(((name, kind)) => Field { name, type_id: look_up(kind, ids) })
  if first_repeat(fields.map(field => field.name)) is some(repeat) {
    fail :repeated_field(owner, repeat)
  }

  Case { name: alternative.name, fields }
}

fn first_repeat(names: [Text]) -> Text? {
  var seen = Set<Text>()
  for name in names {
    if seen.has(name) { return name }
    seen.add(name)
  }

  none
}

// Returns the first type that has no finite value, if there is one.
fn find_empty(types: [Type]) -> TypeId? {
  claim if result is none {
    every id in 0..types.size { has_a_value(types, id) }
  }

  var has_value = List.filled(types.size, false)
  loop {
    // A type is only marked once a value of it can be built from those of marked types.
    invariant marks_only_types_with_values(types, has_value)

    var has_grown = false
    for id, each in types {
      if not has_value[id] and each.shape.can_be_built(has_value) {
        proof built_type_has_a_value(types, id, has_value)
        has_value[id] = true
        has_grown = true
      }
    }

    if not has_grown { return has_value.find(false) }
  }
}

fn Shape.can_be_built(self, has_value: [Bool]) -> Bool {
  claim if result { has_marked_choice(self, has_value) }

  match self {
    :numbers(low, high) => low <= high
    :growing(_) => true
    :cases(cases) => cases.any(case => case.fields.all(field => has_value[field.type_id]))
  }
}

// Returns the size of the root type's largest value. It's none if the values go on forever, or if
// that size is too large for a Size, and so beyond any search.
internal fn Schema.largest_size(self) -> Size? {
  claim if result is some(size) { has_none_larger(@types, @root, size) }

  var largest = List<Size?>.filled(@types.size, none)
  loop {
    // No value is larger than the size that has been found for its type.
    invariant are_limits(@types, largest)

    var has_grown = false
    for id, each in @types {
      if largest[id] is none and each.shape.largest_size(largest) is some(size) {
        proof limits_of_fields_limit_a_type(@types, id, largest, size)
        largest[id] = size
        has_grown = true
      }
    }

    // A type that leads to a cycle waits forever for its fields. Every type has a value, so the
    // cycle can always be taken once more.
    if not has_grown { return largest[@root] }
  }
}

fn Shape.largest_size(self, known: [Size?]) -> Size? {
  claim if result is some(size) { fits_within(self, known, size) }

  if self is :growing(range) { return range.largest_size }
  :cases(cases) = self else return 1
  var largest: Size = 0
  for index, case in cases {
    invariant every earlier in 0..index { case_fits_within(cases[earlier], known, largest) }

    var size: Size = 1
    for field in case.fields { size = try Size.of(size + try known[field.type_id]) }

    largest = max(largest, size)
  }

  largest
}
