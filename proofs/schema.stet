// Why a Schema's types all have values, and why none is larger than `largest_size` says.

part of schema

spec fn marks_only_types_with_values(types: [Type], marks: [Bool]) -> Bool {
  marks.size == types.size and every id in 0..marks.size {
    if marks[id] { has_a_value(types, id) }
  }
}

spec fn has_marked_fields(case: Case, marks: [Bool]) -> Bool {
  every field in case.fields { field.type_id < marks.size and marks[field.type_id] }
}

spec fn has_marked_choice(shape: Shape, marks: [Bool]) -> Bool {
  match shape {
    :numbers(low, high) => low <= high
    :growing(_) => true
    :cases(cases) => any case in cases { has_marked_fields(case, marks) }
  }
}

spec fn is_row_of(types: [Type], ids: [Int], row: Row) -> Bool {
  meaning.have_types(types, ids, row.trees)
}

proof fn values_make_a_row(types: [Type], ids: [Int]) {
  require every id in ids { has_a_value(types, id) }
  claim any row: Row { is_row_of(types, ids, row) }

  if ids.size == 0 { return }

  (front, id) = (ids[..ids.size - 1], ids[ids.size - 1])
  values_make_a_row(types, front)
  prove every row: Row {
    every tree: Tree {
      if is_row_of(types, front, row) and has_type(types, id, tree) {
        is_row_of(types, ids, Row { trees: row.trees + [tree] })
      }
    }
  }
}

proof fn choice_has_a_value(types: [Type], id: Int, choice: Int) {
  require meaning.is_choice(types, id, choice)
  require every field in field_types(types, id, choice) { has_a_value(types, field) }
  claim has_a_value(types, id)

  values_make_a_row(types, field_types(types, id, choice))
  prove every row: Row {
    if is_row_of(types, field_types(types, id, choice), row) {
      has_type(types, id, Tree {
        choice,
        own_size: meaning.choice_size(types, id, choice),
        fields: row.trees,
      })
    }
  }
}

proof fn built_type_has_a_value(types: [Type], id: Int, marks: [Bool]) {
  require 0 <= id < types.size, marks_only_types_with_values(types, marks)
  require has_marked_choice(types[id].shape, marks)
  claim has_a_value(types, id)

  if types[id].shape is :cases(cases) {
    prove every choice in 0..cases.size {
      if has_marked_fields(cases[choice], marks) { has_a_value(types, id) }
    } by {
      choice_has_a_value(types, id, choice)
    }
  } else {
    choice_has_a_value(types, id, first_choice(types, id))
  }
}

spec fn are_limits(types: [Type], limits: [Size?]) -> Bool {
  limits.size == types.size and every id in 0..limits.size {
    if limits[id] is some(size) { has_none_larger(types, id, size) }
  }
}

spec fn has_limit(field: Field, limits: [Size?]) -> Bool {
  field.type_id < limits.size and limits[field.type_id] is not none
}

spec fn limit_of(field: Field, limits: [Size?]) -> Int {
  if field.type_id < limits.size and limits[field.type_id] is some(size) { size } else { 0 }
}

spec fn case_fits_within(case: Case, limits: [Size?], size: Int) -> Bool {
  1 + case.fields.sum(field => limit_of(field, limits)) <= size
    and every field in case.fields { has_limit(field, limits) }
}

spec fn fits_within(shape: Shape, limits: [Size?], size: Int) -> Bool {
  match shape {
    :numbers(_, _) => size >= 1
    :growing(range) => size >= range.largest_size
    :cases(cases) => every case in cases { case_fits_within(case, limits, size) }
  }
}

proof fn limits_of_fields_limit_a_type(types: [Type], id: Int, limits: [Size?], size: Int) {
  require 0 <= id < types.size,
    are_limits(types, limits),
    fits_within(types[id].shape, limits, size)
  claim has_none_larger(types, id, size)
}
