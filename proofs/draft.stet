// Why a completed Draft is written out as a value of its family.

part of draft

spec fn are_nodes_of(ids: [NodeId], trail: [Step]) -> Bool {
  ids.size == trail.size and every at in 0..ids.size { ids[at] == trail[at].node }
}

proof fn holes_are_counted(types: [Type], nodes: [Node], slots: [trails.Slot]) {
  require show_slots(types, nodes, slots)
  claim holes_of(slots).size == nodes.count(node => node.content is :hole)

  if nodes.size > 0 {
    holes_are_counted(types, nodes[..nodes.size - 1], slots[..slots.size - 1])
  }
}

proof fn holes_are_those_of_the_trail(draft: Draft) {
  claim holes_of(slots_of(draft.schema, draft.trail)).size == draft.hole_count()

  holes_are_counted(draft.schema.types, draft.nodes, slots_of(draft.schema, draft.trail))
}

// True if there's a Value for each of a trail's nodes, and those at its holes are a value's parts.
spec fn are_parts_of(schema: Schema, tree: Tree, trail: [Step], values: [Value]) -> Bool {
  (slots, parts) = (slots_of(schema, trail), parts_of(tree, trail))
  every node in 0..slots.size {
    if slots[node].choice is none {
      node < parts.size
        and node < values.size
        and is_written_as(schema.types, slots[node].type_id, parts[node], values[node])
    }
  }
}

spec fn Draft.has_values_for(self, earlier: [Step], values: [Value]) -> Bool {
  values.size == slots_of(@schema, earlier).size and every tree: Tree {
    if @stands_for(tree) { are_parts_of(@schema, tree, earlier, values) }
  }
}

// True if `after` is `before` with the values of a step's fields moved into that of its node.
spec fn are_joined(
  schema: Schema,
  trail: [Step],
  step: Step,
  before: [Value],
  after: [Value],
) -> Bool {
  count = slots_of(schema, trail).size
  case = case_at(schema.types, trails.type_at(schema, trail, step.node), step.choice)
  0 <= step.node < count
    and after.size == count
    and before.size == slots_of(schema, trail + [step]).size
    and count <= before.size
    and (every node in 0..count { node == step.node or after[node] == before[node] })
    and match after[step.node] {
      :number(number) => case is none and number == step.choice
      :alternative(name, fields) =>
        case is some(own) and name == own.name and fields == before[count..]
    }
}

proof fn joined_values_are_parts(
  schema: Schema,
  size: Int,
  tree: Tree,
  trail: [Step],
  step: Step,
  before: [Value],
  after: [Value],
) {
  require is_trail(schema, trail + [step]), is_value(schema, size, tree)
  require standing(schema, tree, trail + [step]) is :within
  require are_parts_of(schema, tree, trail + [step], before)
  require are_joined(schema, trail, step, before, after)
  claim are_parts_of(schema, tree, trail, after)

  trails.value_within_fits(schema, size, trail, tree)
  (slots, parts) = (slots_of(schema, trail), parts_of(tree, trail))
  (type_id, part) = (slots[step.node].type_id, parts[step.node])
  prove part.choice == step.choice and meaning.has_type(schema.types, type_id, part)
}

proof fn undoing_a_fill_joins_its_values(draft: Draft, at: Int, before: [Value], after: [Value]) {
  require 0 <= at < draft.trail.size, draft.has_values_for(draft.trail[..at + 1], before)
  require are_joined(draft.schema, draft.trail[..at], draft.trail[at], before, after)
  claim draft.has_values_for(draft.trail[..at], after)

  (earlier, step) = (draft.trail[..at], draft.trail[at])
  trails.later_steps_keep_fills(draft.schema, draft.trail, at)
  prove every tree: Tree {
    if draft.stands_for(tree) { are_parts_of(draft.schema, tree, earlier, after) }
  } by {
    trails.later_steps_keep_parts(draft.schema, tree, earlier + [step], draft.trail)
    joined_values_are_parts(draft.schema, draft.size, tree, earlier, step, before, after)
  }
}
