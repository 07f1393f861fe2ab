// How a step changes a trail's holes, and why a family whose count is 0 has no values.

part of trail

proof fn holes_join(a: [Slot], b: [Slot]) { claim holes_of(a + b) == holes_of(a) + holes_of(b) }

proof fn new_slots_are_holes(ids: [Int]) {
  claim holes_of(ids.map(id => Slot { type_id: id })) == ids

  if ids.size > 0 {
    (front, last) = (ids[..ids.size - 1], ids[ids.size - 1])
    new_slots_are_holes(front)
    prove ids.map(id => Slot { type_id: id })
      == front.map(id => Slot { type_id: id }) + [Slot { type_id: last }]
    holes_join(front.map(id => Slot { type_id: id }), [Slot { type_id: last }])
  }
}

// Returns the types of all the holes but one.
internal spec fn holes_beside(slots: [Slot], node: Int) -> [Int] {
  if 0 <= node < slots.size { holes_of(slots[..node]) + holes_of(slots[node + 1..]) } else { [] }
}

internal proof fn hole_is_among_the_holes(slots: [Slot], node: Int) {
  require is_hole(slots, node)
  claim is_permutation(holes_of(slots), holes_beside(slots, node) + [slots[node].type_id])

  prove slots == slots[..node] + [slots[node]] + slots[node + 1..]

  holes_join(slots[..node], [slots[node]])
  holes_join(slots[..node] + [slots[node]], slots[node + 1..])
  prove holes_of([slots[node]]) == [slots[node].type_id]
}

internal proof fn step_swaps_a_hole_for_its_fields(schema: Schema, trail: [Step], step: Step) {
  spec slots = slots_of(schema, trail)

  require is_hole(slots, step.node)

  claim holes_of(slots_of(schema, trail + [step]))
    == holes_beside(slots, step.node)
      + field_types(schema.types, slots[step.node].type_id, step.choice)

  (node, type_id) = (step.node, slots[step.node].type_id)
  filled = Slot { type_id, choice: step.choice, first_field: slots.size }
  fields = field_types(schema.types, type_id, step.choice)
  prove (trail + [step])[..trail.size] == trail
  prove slots.with_item_at(node, filled) == slots[..node] + [filled] + slots[node + 1..]
  prove holes_of([filled]) == []
  holes_join(slots[..node], [filled])
  holes_join(slots[..node] + [filled], slots[node + 1..])
  holes_join(slots.with_item_at(node, filled), fields.map(id => Slot { type_id: id }))
  new_slots_are_holes(fields)
}

// Each part has its slot's type. If that slot is filled, the part has its choice, and the part's
// fields are the parts at its fields' nodes.
internal spec fn fit_slots(types: [Type], slots: [Slot], parts: [Tree]) -> Bool {
  parts.size == slots.size
    and every node in 0..slots.size { has_type(types, slots[node].type_id, parts[node]) }
    and every node in 0..slots.size {
      if slots[node].choice is some(choice) {
        parts[node].choice == choice
          and 0 <= slots[node].first_field <= parts.size - parts[node].fields.size
          and every at in 0..parts[node].fields.size {
            parts[slots[node].first_field + at] == parts[node].fields[at]
          }
      }
    }
}

// Returns the parts that are at holes.
spec fn parts_at_holes(slots: [Slot], parts: [Tree]) -> [Tree] {
  if slots.size == 0 or slots.size != parts.size { return [] }
  last = slots.size - 1
  parts_at_holes(slots[..last], parts[..last])
    + if slots[last].choice is none { [parts[last]] } else { [] }
}

spec fn size_at_holes(slots: [Slot], parts: [Tree]) -> Int {
  meaning.total_size(parts_at_holes(slots, parts))
}

proof fn filling_a_hole_takes_its_size(slots: [Slot], parts: [Tree], node: Int, filled: Slot) {
  require slots.size == parts.size, is_hole(slots, node), filled.choice is not none
  claim size_at_holes(slots.with_item_at(node, filled), parts)
    == size_at_holes(slots, parts) - size_of(parts[node])

  last = slots.size - 1
  if node == last {
    prove slots.with_item_at(node, filled)[..last] == slots[..last]
  } else {
    prove slots.with_item_at(node, filled)[..last] == slots[..last].with_item_at(node, filled)
    filling_a_hole_takes_its_size(slots[..last], parts[..last], node, filled)
  }
}

proof fn new_holes_add_their_parts(slots: [Slot], parts: [Tree], holes: [Slot], more: [Tree]) {
  require slots.size == parts.size,
    holes.size == more.size,
    every hole in holes { hole.choice is none }
  claim parts_at_holes(slots + holes, parts + more) == parts_at_holes(slots, parts) + more

  if holes.size > 0 {
    last = holes.size - 1
    prove (slots + holes)[..slots.size + last] == slots + holes[..last]
    prove (parts + more)[..slots.size + last] == parts + more[..last]
    new_holes_add_their_parts(slots, parts, holes[..last], more[..last])
  }
}

proof fn parts_at_holes_have_their_types(types: [Type], slots: [Slot], parts: [Tree]) {
  require parts.size == slots.size
  require every node in 0..slots.size { has_type(types, slots[node].type_id, parts[node]) }
  claim meaning.have_types(types, holes_of(slots), parts_at_holes(slots, parts))

  if slots.size > 0 {
    last = slots.size - 1
    parts_at_holes_have_their_types(types, slots[..last], parts[..last])
    prove slots == slots[..last] + [slots[last]]
    holes_join(slots[..last], [slots[last]])
    prove holes_of([slots[last]])
      == if slots[last].choice is none { [slots[last].type_id] } else { [] }
  }
}

proof fn step_keeps_parts_fitting(types: [Type], slots: [Slot], parts: [Tree], step: Step) {
  require fit_slots(types, slots, parts),
    is_hole(slots, step.node),
    parts[step.node].choice == step.choice
  claim fit_slots(types, after_step(types, slots, step), parts + parts[step.node].fields)

  prove has_type(types, slots[step.node].type_id, parts[step.node])
}

proof fn step_uses_one_of_the_size(types: [Type], slots: [Slot], parts: [Tree], step: Step) {
  require fit_slots(types, slots, parts),
    is_hole(slots, step.node),
    parts[step.node].choice == step.choice
  claim size_at_holes(after_step(types, slots, step), parts + parts[step.node].fields)
    == size_at_holes(slots, parts) - 1

  (node, type_id) = (step.node, slots[step.node].type_id)
  filled = Slot { type_id, choice: step.choice, first_field: slots.size }
  prove has_type(types, type_id, parts[node])
  filling_a_hole_takes_its_size(slots, parts, node, filled)
  new_holes_add_their_parts(
    slots.with_item_at(node, filled),
    parts,
    field_types(types, type_id, step.choice).map(id => Slot { type_id: id }),
    parts[node].fields,
  )
}

internal proof fn value_within_fits(schema: Schema, size: Int, trail: [Step], tree: Tree) {
  require is_trail(schema, trail), is_value(schema, size, tree), standing(tree, trail) is :within
  claim fit_slots(schema.types, slots_of(schema, trail), parts_of(tree, trail))
  claim size_at_holes(slots_of(schema, trail), parts_of(tree, trail)) == size - trail.size

  if trail.last() is some(step) {
    earlier = trail[..trail.size - 1]
    value_within_fits(schema, size, earlier, tree)
    step_keeps_parts_fitting(schema.types, slots_of(schema, earlier), parts_of(tree, earlier), step)
    step_uses_one_of_the_size(
      schema.types,
      slots_of(schema, earlier),
      parts_of(tree, earlier),
      step,
    )
  }
}

internal proof fn value_within_is_counted(schema: Schema, size: Int, trail: [Step], tree: Tree) {
  require is_trail(schema, trail), is_value(schema, size, tree), standing(tree, trail) is :within
  claim ways_to_finish(schema, size, trail) > 0

  (slots, parts) = (slots_of(schema, trail), parts_of(tree, trail))
  value_within_fits(schema, size, trail, tree)
  parts_at_holes_have_their_types(schema.types, slots, parts)
  meaning.values_are_counted(schema.types, holes_of(slots), parts_at_holes(slots, parts))
}

// True if no value within a trail's family has a choice at this node from `start` up to `end`.
internal spec fn are_unused(
  schema: Schema,
  size: Int,
  trail: [Step],
  node: Int,
  start: Int,
  end: Int,
) -> Bool {
  every tree: Tree {
    if is_value(schema, size, tree) and standing(tree, trail) is :within {
      not start <= choice_at(tree, trail, node) < end
    }
  }
}

internal proof fn uncounted_choice_is_unused(schema: Schema, size: Int, trail: [Step], step: Step) {
  require is_trail(schema, trail + [step]), ways_to_finish(schema, size, trail + [step]) == 0
  claim are_unused(schema, size, trail, step.node, step.choice, step.choice + 1)

  prove (trail + [step])[..trail.size] == trail
  prove every tree: Tree {
    if is_value(schema, size, tree) { standing(tree, trail + [step]) is not :within }
  } by {
    value_within_is_counted(schema, size, trail + [step], tree)
  }
}

internal proof fn values_have_only_choices(schema: Schema, size: Int, trail: [Step], node: Int) {
  require is_trail(schema, trail), is_hole(slots_of(schema, trail), node)
  claim every tree: Tree {
    if is_value(schema, size, tree) and standing(tree, trail) is :within {
      is_choice(schema.types, slots_of(schema, trail)[node].type_id, choice_at(tree, trail, node))
    }
  } by {
    value_within_fits(schema, size, trail, tree)
    prove has_type(schema.types, slots_of(schema, trail)[node].type_id, parts_of(tree, trail)[node])
  }
}

internal proof fn every_number_fits(schema: Schema, size: Int, trail: [Step], step: Step) {
  spec slots = slots_of(schema, trail)

  require is_hole(slots, step.node), 0 <= slots[step.node].type_id < schema.types.size
  require schema.types[slots[step.node].type_id].shape is :numbers(_, _)

  claim if ways_to_finish(schema, size, trail) > 0 {
    ways_to_finish(schema, size, trail + [step]) > 0
  }

  (type_id, others) = (slots[step.node].type_id, holes_beside(slots, step.node))
  hole_is_among_the_holes(slots, step.node)
  step_swaps_a_hole_for_its_fields(schema, trail, step)
  meaning.order_of_holes_is_ignored(
    schema.types,
    holes_of(slots),
    [type_id] + others,
    size - trail.size,
  )
  meaning.numbers_multiply_the_ways(schema.types, type_id, others, size - trail.size)
}

internal proof fn uncounted_size_has_no_values(schema: Schema, size: Int) {
  claim if ways_to_fill(schema.types, [schema.root], size) == 0 {
    every tree: Tree { not is_value(schema, size, tree) }
  }

  prove holes_of(slots_of(schema, [])) == [schema.root]
  prove every tree: Tree {
    if is_value(schema, size, tree) { ways_to_finish(schema, size, []) > 0 }
  } by {
    value_within_is_counted(schema, size, [], tree)
  }
}
