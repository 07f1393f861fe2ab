// How a step changes a trail's holes, and why a family whose count is 0 has no values.

part of trail

proof fn holes_join(a: [Slot], b: [Slot]) { claim holes_of(a + b) == holes_of(a) + holes_of(b) }

proof fn new_slots_are_holes(ids: [Int]) {
  claim holes_of(ids.map(id => Slot { type_id: id })) == ids

  if ids.size > 0 { new_slots_are_holes(ids[..ids.size - 1]) }
}

// Returns the types of all the holes but one.
internal spec fn holes_beside(slots: [Slot], node: Int) -> [Int] {
  if 0 <= node < slots.size { holes_of(slots[..node]) + holes_of(slots[node + 1..]) } else { [] }
}

internal proof fn hole_is_among_the_holes(slots: [Slot], node: Int) {
  require is_hole(slots, node)
  claim is_permutation(holes_of(slots), holes_beside(slots, node) + [slots[node].type_id])

  holes_join(slots[..node] + [slots[node]], slots[node + 1..])
  prove holes_of([slots[node]]) == [slots[node].type_id]
}

internal proof fn step_swaps_a_hole_for_its_fields(schema: Schema, trail: [Step], step: Step) {
  spec slots = slots_of(schema, trail)

  require is_hole(slots, step.node)

  claim holes_of(slots_of(schema, trail + [step]))
    == holes_beside(slots, step.node)
      + field_types(schema.types, slots[step.node].type_id, step.choice)

  (node, type_id) = (step.node, slots[step.node].type_id)
  filled = Slot { type_id, choice: step.choice, first_field: slots.size }
  fields = field_types(schema.types, type_id, step.choice)
  holes_join(slots[..node] + [filled], slots[node + 1..])
  new_slots_are_holes(fields)
}

// Each part has its slot's type. If that slot is filled, the part has its choice, and the part's
// fields are the parts at its fields' nodes.
internal spec fn fit_slots(types: [Type], slots: [Slot], parts: [Tree]) -> Bool {
  parts.size == slots.size
    and every node in 0..slots.size { has_type(types, slots[node].type_id, parts[node]) }
    and every node in 0..slots.size {
      if slots[node].choice is some(choice) {
        parts[node].choice == choice
          and 0 <= slots[node].first_field <= parts.size - parts[node].fields.size
          and every at in 0..parts[node].fields.size {
            parts[slots[node].first_field + at] == parts[node].fields[at]
          }
      }
    }
}

// Returns the parts that are at holes.
spec fn parts_at_holes(slots: [Slot], parts: [Tree]) -> [Tree] {
  if slots.size == 0 or slots.size != parts.size { return [] }
  last = slots.size - 1
  parts_at_holes(slots[..last], parts[..last])
    + if slots[last].choice is none { [parts[last]] } else { [] }
}

spec fn size_at_holes(slots: [Slot], parts: [Tree]) -> Int {
  meaning.total_size(parts_at_holes(slots, parts))
}

proof fn filling_a_hole_takes_its_size(slots: [Slot], parts: [Tree], node: Int, filled: Slot) {
  require slots.size == parts.size, is_hole(slots, node), filled.choice is not none
  claim size_at_holes(slots.with_item_at(node, filled), parts)
    == size_at_holes(slots, parts) - size_of(parts[node])

  last = slots.size - 1
  if node < last {
    filling_a_hole_takes_its_size(slots[..last], parts[..last], node, filled)
  }
}

proof fn new_holes_add_their_parts(slots: [Slot], parts: [Tree], holes: [Slot], more: [Tree]) {
  require slots.size == parts.size,
    holes.size == more.size,
    every hole in holes { hole.choice is none }
  claim parts_at_holes(slots + holes, parts + more) == parts_at_holes(slots, parts) + more

  if holes.size > 0 {
    last = holes.size - 1
    new_holes_add_their_parts(slots, parts, holes[..last], more[..last])
  }
}

proof fn parts_at_holes_have_their_types(types: [Type], slots: [Slot], parts: [Tree]) {
  require parts.size == slots.size
  require every node in 0..slots.size { has_type(types, slots[node].type_id, parts[node]) }
  claim meaning.have_types(types, holes_of(slots), parts_at_holes(slots, parts))

  if slots.size > 0 {
    last = slots.size - 1
    parts_at_holes_have_their_types(types, slots[..last], parts[..last])
  }
}

proof fn step_uses_its_size(types: [Type], slots: [Slot], parts: [Tree], step: Step) {
  require fit_slots(types, slots, parts),
    is_hole(slots, step.node),
    parts[step.node].choice == step.choice
  claim size_at_holes(after_step(types, slots, step), parts + parts[step.node].fields)
    == size_at_holes(slots, parts) - choice_size(types, slots[step.node].type_id, step.choice)

  (node, type_id) = (step.node, slots[step.node].type_id)
  filled = Slot { type_id, choice: step.choice, first_field: slots.size }
  filling_a_hole_takes_its_size(slots, parts, node, filled)
  new_holes_add_their_parts(
    slots.with_item_at(node, filled),
    parts,
    field_types(types, type_id, step.choice).map(id => Slot { type_id: id }),
    parts[node].fields,
  )
}

internal proof fn value_within_fits(schema: Schema, size: Int, trail: [Step], tree: Tree) {
  require is_trail(schema, trail),
    is_value(schema, size, tree),
    standing(schema, tree, trail) is :within
  claim fit_slots(schema.types, slots_of(schema, trail), parts_of(tree, trail))
  claim size_at_holes(slots_of(schema, trail), parts_of(tree, trail))
    == size - size_used(schema, trail)

  if trail.last() is some(step) {
    earlier = trail[..trail.size - 1]
    value_within_fits(schema, size, earlier, tree)
    step_uses_its_size(schema.types, slots_of(schema, earlier), parts_of(tree, earlier), step)
  }
}

internal proof fn value_within_is_counted(schema: Schema, size: Int, trail: [Step], tree: Tree) {
  require is_trail(schema, trail),
    is_value(schema, size, tree),
    standing(schema, tree, trail) is :within
  claim ways_to_finish(schema, size, trail) > 0

  (slots, parts) = (slots_of(schema, trail), parts_of(tree, trail))
  value_within_fits(schema, size, trail, tree)
  parts_at_holes_have_their_types(schema.types, slots, parts)
  meaning.values_are_counted(schema.types, holes_of(slots), parts_at_holes(slots, parts))
}

// True if a choice is tried after `previous` and before `next`. Either may be none, for no limit.
internal spec fn is_between(
  types: [Type],
  id: Int,
  previous: Int?,
  choice: Int,
  next: Int?,
) -> Bool {
  (if previous is some(last) { is_tried_before(types, id, last, choice) } else { true })
    and if next is some(end) { is_tried_before(types, id, choice, end) } else { true }
}

// True if no value within a trail's family has a choice at this node that's between these two.
internal spec fn are_unused(
  schema: Schema,
  size: Int,
  trail: [Step],
  node: Int,
  previous: Int?,
  next: Int?,
) -> Bool {
  every tree: Tree {
    if is_value(schema, size, tree) and standing(schema, tree, trail) is :within {
      not is_between(
        schema.types,
        type_at(schema, trail, node),
        previous,
        choice_at(tree, trail, node),
        next,
      )
    }
  }
}

internal proof fn used_choice_is_counted(
  schema: Schema,
  size: Int,
  trail: [Step],
  node: Int,
  tree: Tree,
) {
  spec step = Step { node, choice: choice_at(tree, trail, node) }

  require is_trail(schema, trail), is_hole(slots_of(schema, trail), node)
  require is_value(schema, size, tree), standing(schema, tree, trail) is :within

  claim ways_to_finish(schema, size, trail + [step]) > 0

  value_within_fits(schema, size, trail, tree)
  value_within_is_counted(schema, size, trail + [step], tree)
}

internal proof fn uncounted_choice_is_unused(schema: Schema, size: Int, trail: [Step], step: Step) {
  require is_trail(schema, trail + [step]), ways_to_finish(schema, size, trail + [step]) == 0
  claim every tree: Tree {
    if is_value(schema, size, tree) and standing(schema, tree, trail) is :within {
      choice_at(tree, trail, step.node) != step.choice
    }
  } by {
    used_choice_is_counted(schema, size, trail, step.node, tree)
  }
}

internal proof fn values_have_only_choices(schema: Schema, size: Int, trail: [Step], node: Int) {
  require is_trail(schema, trail), is_hole(slots_of(schema, trail), node)
  claim every tree: Tree {
    if is_value(schema, size, tree) and standing(schema, tree, trail) is :within {
      is_choice(schema.types, slots_of(schema, trail)[node].type_id, choice_at(tree, trail, node))
    }
  } by {
    value_within_fits(schema, size, trail, tree)
  }
}

internal proof fn every_number_fits(schema: Schema, size: Int, trail: [Step], step: Step) {
  spec slots = slots_of(schema, trail)

  require is_hole(slots, step.node), 0 <= slots[step.node].type_id < schema.types.size
  require schema.types[slots[step.node].type_id].shape is :numbers(_, _)

  claim if ways_to_finish(schema, size, trail) > 0 {
    ways_to_finish(schema, size, trail + [step]) > 0
  }

  (type_id, others) = (slots[step.node].type_id, holes_beside(slots, step.node))
  hole_is_among_the_holes(slots, step.node)
  step_swaps_a_hole_for_its_fields(schema, trail, step)
  meaning.order_of_holes_is_ignored(
    schema.types,
    holes_of(slots),
    [type_id] + others,
    size - size_used(schema, trail),
  )
  meaning.numbers_multiply_the_ways(schema.types, type_id, others, size - size_used(schema, trail))
}

internal proof fn uncounted_size_has_no_values(schema: Schema, size: Int) {
  claim if ways_to_fill(schema.types, [schema.root], size) == 0 {
    every tree: Tree { not is_value(schema, size, tree) }
  }

  prove every tree: Tree {
    if is_value(schema, size, tree) { ways_to_finish(schema, size, []) > 0 }
  } by {
    value_within_is_counted(schema, size, [], tree)
  }
}

internal proof fn later_steps_keep_parts(
  schema: Schema,
  tree: Tree,
  earlier: [Step],
  later: [Step],
) {
  require earlier.is_prefix_of(later)
  claim parts_of(tree, earlier).is_prefix_of(parts_of(tree, later))
  claim if standing(schema, tree, later) is :within { standing(schema, tree, earlier) is :within }

  if later.size > earlier.size {
    later_steps_keep_parts(schema, tree, earlier, later[..later.size - 1])
  }
}

internal proof fn later_steps_keep_types(schema: Schema, earlier: [Step], later: [Step]) {
  require earlier.is_prefix_of(later)
  claim slots_of(schema, earlier).size <= slots_of(schema, later).size
  claim every node in 0..slots_of(schema, earlier).size {
    slots_of(schema, later)[node].type_id == slots_of(schema, earlier)[node].type_id
  }

  if later.size > earlier.size {
    later_steps_keep_types(schema, earlier, later[..later.size - 1])
  }
}

internal proof fn fields_have_their_slots(schema: Schema, trail: [Step], node: Int) {
  spec slots = slots_of(schema, trail)

  require is_trail(schema, trail)

  claim if 0 <= node < slots.size and slots[node].choice is some(choice) {
    fields = field_types(schema.types, slots[node].type_id, choice)
    0 <= slots[node].first_field <= slots.size - fields.size
      and every at in 0..fields.size { slots[slots[node].first_field + at].type_id == fields[at] }
  }

  if trail.size > 0 {
    fields_have_their_slots(schema, trail[..trail.size - 1], node)
  }
}

proof fn parts_at_holes_split(slots: [Slot], parts: [Tree], node: Int) {
  require slots.size == parts.size, 0 <= node < slots.size
  claim parts_at_holes(slots, parts)
    == parts_at_holes(slots[..node], parts[..node])
      + (if slots[node].choice is none { [parts[node]] } else { [] })
      + parts_at_holes(slots[node + 1..], parts[node + 1..])
}

// Takes the values for the holes after a step, and returns those for the holes before it.
spec fn undo_in_row(types: [Type], slots: [Slot], step: Step, row: [Tree]) -> [Tree] {
  if not 0 <= step.node < slots.size { return row }
  (at, others) = (holes_of(slots[..step.node]).size, holes_beside(slots, step.node).size)
  if others > row.size { return row }
  own_size = choice_size(types, slots[step.node].type_id, step.choice)
  row[..at] + [Tree { choice: step.choice, own_size, fields: row[others..] }] + row[at..others]
}

// Returns the value that has a trail's choices, and these values at its holes.
spec fn assemble(schema: Schema, trail: [Step], row: [Tree]) -> Tree {
  step = trail.last() else return row.first() else Tree { choice: 0, own_size: 1, fields: [] }
  earlier = trail[..trail.size - 1]
  assemble(schema, earlier, undo_in_row(schema.types, slots_of(schema, earlier), step, row))
}

proof fn undone_row_has_its_types(types: [Type], slots: [Slot], step: Step, row: [Tree]) {
  spec type_id = slots[step.node].type_id

  require is_hole(slots, step.node), is_choice(types, type_id, step.choice)
  require meaning.have_types(
    types,
    holes_beside(slots, step.node) + field_types(types, type_id, step.choice),
    row,
  )

  claim meaning.have_types(types, holes_of(slots), undo_in_row(types, slots, step, row))
}

proof fn step_restores_the_row(
  types: [Type],
  slots: [Slot],
  parts: [Tree],
  step: Step,
  row: [Tree],
) {
  require fit_slots(types, slots, parts), is_hole(slots, step.node)
  require holes_beside(slots, step.node).size <= row.size
  require parts_at_holes(slots, parts) == undo_in_row(types, slots, step, row)
  claim parts[step.node].choice == step.choice
  claim parts_at_holes(after_step(types, slots, step), parts + parts[step.node].fields) == row

  (node, type_id) = (step.node, slots[step.node].type_id)
  filled = slots.with_item_at(node, Slot { type_id, choice: step.choice, first_field: slots.size })
  parts_at_holes_split(slots, parts, node)
  parts_at_holes_have_their_types(types, slots[..node], parts[..node])
  parts_at_holes_split(filled, parts, node)
  new_holes_add_their_parts(
    filled,
    parts,
    field_types(types, type_id, step.choice).map(id => Slot { type_id: id }),
    parts[node].fields,
  )
}

proof fn assembled_value_is_within(schema: Schema, trail: [Step], row: [Tree]) {
  spec tree = assemble(schema, trail, row)

  require is_trail(schema, trail),
    meaning.have_types(schema.types, holes_of(slots_of(schema, trail)), row)

  claim has_type(schema.types, schema.root, tree) and standing(schema, tree, trail) is :within
  claim parts_at_holes(slots_of(schema, trail), parts_of(tree, trail)) == row

  if trail.last() is some(step) {
    earlier = trail[..trail.size - 1]
    slots = slots_of(schema, earlier)
    step_swaps_a_hole_for_its_fields(schema, earlier, step)
    undone_row_has_its_types(schema.types, slots, step, row)
    assembled_value_is_within(schema, earlier, undo_in_row(schema.types, slots, step, row))
    value_within_fits(schema, size_of(tree), earlier, tree)
    step_restores_the_row(schema.types, slots, parts_of(tree, earlier), step, row)
  }
}

internal proof fn counted_family_has_a_value(schema: Schema, size: Int, trail: [Step]) {
  require is_trail(schema, trail), ways_to_finish(schema, size, trail) > 0
  claim any tree: Tree {
    is_value(schema, size, tree) and standing(schema, tree, trail) is :within
  }

  holes = holes_of(slots_of(schema, trail))
  meaning.counted_ways_have_values(schema.types, holes, size - size_used(schema, trail))
  prove every row: meaning.Row {
    if meaning.fills_exactly(schema.types, holes, size - size_used(schema, trail), row) {
      is_value(schema, size, assemble(schema, trail, row.trees))
        and standing(schema, assemble(schema, trail, row.trees), trail) is :within
    }
  } by {
    tree = assemble(schema, trail, row.trees)
    assembled_value_is_within(schema, trail, row.trees)
    value_within_fits(schema, size_of(tree), trail, tree)
  }
}

// A step's node keeps its type, its choice and its fields, whatever steps come after it.
internal proof fn later_steps_keep_fills(schema: Schema, trail: [Step], at: Int) {
  require is_trail(schema, trail), 0 <= at < trail.size
  claim is_trail(schema, trail[..at + 1]) and is_trail(schema, trail[..at])
  claim 0 <= trail[at].node < slots_of(schema, trail).size
  claim slots_of(schema, trail)[trail[at].node] == Slot {
    type_id: type_at(schema, trail[..at], trail[at].node),
    choice: trail[at].choice,
    first_field: slots_of(schema, trail[..at]).size,
  }

  if at < trail.size - 1 { later_steps_keep_fills(schema, trail[..trail.size - 1], at) }
}
