// What the claims mean by a family, and by the order that families come in. None of this is built.
//
// A *trail* is the choices that have been made so far, in order. Node 0 is the whole value, and
// each step adds a node for each field of its choice.

part proofs/trail

import ./meaning {
  Tree, choice_size, field_types, has_type, is_choice, is_tried_before, size_of, ways_to_fill,
}
import ./schema { Schema, Type }

internal spec data Step { node: Int, choice: Int }

internal spec fn is_value(schema: Schema, size: Int, tree: Tree) -> Bool {
  has_type(schema.types, schema.root, tree) and size_of(tree) == size
}

// Returns what a value has at each of a trail's nodes.
internal spec fn parts_of(tree: Tree, trail: [Step]) -> [Tree] {
  step = trail.last() else return [tree]
  parts = parts_of(tree, trail[..trail.size - 1])
  if 0 <= step.node < parts.size { parts + parts[step.node].fields } else { parts }
}

internal spec fn choice_at(tree: Tree, trail: [Step], node: Int) -> Int {
  parts = parts_of(tree, trail)
  if 0 <= node < parts.size { parts[node].choice } else { 0 }
}

// A value is within a trail's family if it has all of the trail's choices. Otherwise the first one
// that differs puts it behind that family or ahead of it.
internal spec type Standing = behind | within | ahead

internal spec fn standing(schema: Schema, tree: Tree, trail: [Step]) -> Standing {
  step = trail.last() else return :within
  earlier = trail[..trail.size - 1]
  if standing(schema, tree, earlier) is not :within { return standing(schema, tree, earlier) }

  own = choice_at(tree, earlier, step.node)
  if own == step.choice { return :within }
  if is_tried_before(schema.types, type_at(schema, earlier, step.node), own, step.choice) {
    :behind
  } else {
    :ahead
  }
}

// What a trail says of one node. It's a hole if it has no choice.
internal spec data Slot { type_id: Int, choice: Int? = none, first_field: Int = 0 }

internal spec fn slots_of(schema: Schema, trail: [Step]) -> [Slot] {
  step = trail.last() else return [Slot { type_id: schema.root }]
  after_step(schema.types, slots_of(schema, trail[..trail.size - 1]), step)
}

internal spec fn after_step(types: [Type], slots: [Slot], step: Step) -> [Slot] {
  if not 0 <= step.node < slots.size { return slots }

  type_id = slots[step.node].type_id
  slots.with_item_at(step.node, Slot { type_id, choice: step.choice, first_field: slots.size })
    + field_types(types, type_id, step.choice).map(id => Slot { type_id: id })
}

internal spec fn type_at(schema: Schema, trail: [Step], node: Int) -> Int {
  slots = slots_of(schema, trail)
  if 0 <= node < slots.size { slots[node].type_id } else { -1 }
}

// Returns how much of a value's size a trail's choices take up.
internal spec fn size_used(schema: Schema, trail: [Step]) -> Int {
  step = trail.last() else return 0
  earlier = trail[..trail.size - 1]
  size_used(schema, earlier)
    + choice_size(schema.types, type_at(schema, earlier, step.node), step.choice)
}

internal spec fn is_hole(slots: [Slot], node: Int) -> Bool {
  0 <= node < slots.size and slots[node].choice is none
}

// True if each step gives a hole one of its type's choices.
internal spec fn is_trail(schema: Schema, trail: [Step]) -> Bool {
  step = trail.last() else return true
  earlier = trail[..trail.size - 1]
  slots = slots_of(schema, earlier)
  is_trail(schema, earlier)
    and is_hole(slots, step.node)
    and is_choice(schema.types, slots[step.node].type_id, step.choice)
}

// Returns the types of the holes.
internal spec fn holes_of(slots: [Slot]) -> [Int] {
  slots.filter(slot => slot.choice is none).map(slot => slot.type_id)
}

// Counts the values of a size that are within a trail's family.
internal spec fn ways_to_finish(schema: Schema, size: Int, trail: [Step]) -> Int {
  ways_to_fill(schema.types, holes_of(slots_of(schema, trail)), size - size_used(schema, trail))
}

// True if every step leaves the family with some value, as long as the size has any.
internal spec fn leads_to_values(schema: Schema, size: Int, trail: [Step]) -> Bool {
  if trail.size == 0 { return true }
  leads_to_values(schema, size, trail[..trail.size - 1])
    and (ways_to_finish(schema, size, []) == 0 or ways_to_finish(schema, size, trail) > 0)
}
