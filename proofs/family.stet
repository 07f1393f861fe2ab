// How a Family's nodes, fills and bags stand for its trail.

part of family

internal spec fn Content.choice(self) -> Int? {
  match self {
    :hole => none
    :number(number) => number
    :case(index, _) => index
  }
}

spec fn Content.suits(self, types: [Type], type_id: Int) -> Bool {
  is_number = 0 <= type_id < types.size and types[type_id].shape is :numbers(_, _)
  self is :hole or (self is :number(_)) == is_number
}

internal spec fn shows_slot(types: [Type], node: Node, slot: Slot) -> Bool {
  node.type_id == slot.type_id
    and node.content.choice() == slot.choice
    and node.content.suits(types, slot.type_id)
    and if node.content is :case(_, first_field) { first_field == slot.first_field } else { true }
}

internal spec fn show_slots(types: [Type], nodes: [Node], slots: [Slot]) -> Bool {
  nodes.size == slots.size and every id in 0..nodes.size { shows_slot(types, nodes[id], slots[id]) }
}

// True if a fill is of one of the holes that a trail leaves.
spec fn is_fill_after(census: Census, trail: [Step], fill: Fill) -> Bool {
  slots = slots_of(census.schema, trail)
  is_hole(slots, fill.node)
    and fill.nodes_before == slots.size
    and census.is_bag_of(fill.other_holes, holes_beside(slots, fill.node))
}

spec fn follow_trail(census: Census, fills: [Fill], trail: [Step]) -> Bool {
  fills.size == trail.size and every at in 0..fills.size {
    fills[at].node == trail[at].node and is_fill_after(census, trail[..at], fills[at])
  }
}

spec fn can_retry(census: Census, trail: [Step], fill: Fill, previous: Content) -> Bool {
  if not is_fill_after(census, trail, fill) { return false }

  type_id = slots_of(census.schema, trail)[fill.node].type_id
  previous.suits(census.schema.types, type_id)
    and if previous.choice() is some(choice) {
      is_choice(census.schema.types, type_id, choice)
    } else {
      true
    }
}

spec fn can_commit(
  census: Census,
  trail: [Step],
  fill: Fill,
  content: Content,
  fields: [Field],
) -> Bool {
  choice = content.choice() else return false
  if not can_retry(census, trail, fill, content) { return false }

  type_id = slots_of(census.schema, trail)[fill.node].type_id
  fields.map(field => Int(field.type_id)) == field_types(census.schema.types, type_id, choice)
    and if content is :case(_, first_field) { first_field == fill.nodes_before } else { true }
}

spec fn first_to_try(schema: Schema, trail: [Step], node: Int, previous: Content) -> Int {
  if previous.choice() is some(choice) { return choice + 1 }

  slots = slots_of(schema, trail)
  if 0 <= node < slots.size { meaning.first_choice(schema.types, slots[node].type_id) } else { 0 }
}

// True if a value is behind a trail's family, or is within it and has an earlier choice at a node.
spec fn comes_before(tree: Tree, trail: [Step], node: Int, choice: Int) -> Bool {
  standing(tree, trail) is :behind
    or (standing(tree, trail) is :within and choice_at(tree, trail, node) < choice)
}

proof fn skipping_unused_choices(schema: Schema, size: Int, trail: [Step], start: Int, step: Step) {
  require start <= step.choice, are_unused(schema, size, trail, step.node, start, step.choice)
  claim every tree: Tree {
    if is_value(schema, size, tree) {
      comes_before(tree, trail, step.node, start) == (standing(tree, trail + [step]) is :behind)
    }
  }
}

proof fn root_is_the_only_hole(counts: Census) {
  claim counts.has_bag(no_holes) and counts.holes_in(no_holes) == []
  claim holes_of(slots_of(counts.schema, [])) == [counts.schema.root]

  first_bag_is_empty(counts)
}

proof fn bag_counts_the_family(census: Census, bag: Int, trail: [Step]) {
  spec holes = holes_of(slots_of(census.schema, trail))
  spec room = census.size - trail.size

  require census.is_bag_of(bag, holes)

  claim ways_to_fill(census.schema.types, census.holes_in(bag), room)
    == ways_to_finish(census.schema, census.size, trail)

  meaning.order_of_holes_is_ignored(census.schema.types, census.holes_in(bag), holes, room)
}

proof fn kept_bags_follow_the_trail(census: Census, earlier: Census, fills: [Fill], trail: [Step]) {
  require census.keeps_bags_of(earlier), identical(census.schema, earlier.schema)
  require follow_trail(earlier, fills, trail)
  claim follow_trail(census, fills, trail)
}

proof fn rest_of_a_permutation(a: [Int], b: [Int], last: Int, whole_a: [Int], whole_b: [Int]) {
  require is_permutation(whole_a, a + [last]), is_permutation(whole_b, b + [last])
  require is_permutation(whole_a, whole_b)
  claim is_permutation(a, b)
}
