// How nodes and their fillings stand for a trail's slots and steps.

part of node

internal spec fn Content.choice(self) -> Int? {
  match self {
    :hole => none
    :number(number) => number
    :case(index, _) => index
  }
}

internal spec fn Content.suits(self, types: [Type], type_id: Int) -> Bool {
  is_number = 0 <= type_id < types.size and types[type_id].shape is not :cases(_)
  self is :hole or (self is :number(_)) == is_number
}

internal spec fn shows_slot(types: [Type], node: Node, slot: Slot) -> Bool {
  node.type_id == slot.type_id
    and node.content.choice() == slot.choice
    and node.content.suits(types, slot.type_id)
    and if node.content is :case(_, first_field) { first_field == slot.first_field } else { true }
}

internal spec fn show_slots(types: [Type], nodes: [Node], slots: [Slot]) -> Bool {
  nodes.size == slots.size and every id in 0..nodes.size { shows_slot(types, nodes[id], slots[id]) }
}

internal spec fn Filling.step_at(self, id: Int) -> Step {
  Step { node: id, choice: @content.choice() else 0 }
}

// True if this is one of a node's choices, with its own size and fields.
internal spec fn can_take(types: [Type], nodes: [Node], id: Int, filling: Filling) -> Bool {
  choice = filling.content.choice() else return false
  if not 0 <= id < nodes.size { return false }

  type_id = nodes[id].type_id
  filling.content.suits(types, type_id)
    and is_choice(types, type_id, choice)
    and filling.own_size == choice_size(types, type_id, choice)
    and filling.fields.map(field => Int(field.type_id)) == field_types(types, type_id, choice)
    and if filling.content is :case(_, first_field) { first_field == nodes.size } else { true }
}
