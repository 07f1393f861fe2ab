// How a Family's nodes, fills and bags stand for its trail.

part of family

// True if a fill is of one of the holes that a trail leaves.
spec fn is_fill_after(census: Census, trail: [Step], fill: Fill) -> Bool {
  slots = slots_of(census.schema, trail)
  is_hole(slots, fill.node)
    and fill.nodes_before == slots.size
    and fill.room_before == census.size - size_used(census.schema, trail)
    and census.is_bag_of(fill.other_holes, holes_beside(slots, fill.node))
}

spec fn follow_trail(census: Census, fills: [Fill], trail: [Step]) -> Bool {
  fills.size == trail.size and every at in 0..fills.size {
    fills[at].node == trail[at].node and is_fill_after(census, trail[..at], fills[at])
  }
}

spec fn can_retry(census: Census, trail: [Step], fill: Fill, previous: Content) -> Bool {
  if not is_fill_after(census, trail, fill) { return false }

  type_id = slots_of(census.schema, trail)[fill.node].type_id
  previous.suits(census.schema.types, type_id)
    and if previous.choice() is some(choice) {
      is_choice(census.schema.types, type_id, choice)
    } else {
      true
    }
}

// True if a value is behind a trail's family, or is within it and has a choice at a node that's no
// later than `previous`.
spec fn has_been_tried(
  schema: Schema,
  tree: Tree,
  trail: [Step],
  node: Int,
  previous: Int?,
) -> Bool {
  own = choice_at(tree, trail, node)
  standing(schema, tree, trail) is :behind
    or (standing(schema, tree, trail) is :within
      and not is_between(schema.types, type_at(schema, trail, node), previous, own, none))
}

proof fn skipping_unused_choices(
  schema: Schema,
  size: Int,
  trail: [Step],
  previous: Int?,
  step: Step,
) {
  require is_between(schema.types, type_at(schema, trail, step.node), previous, step.choice, none)
  require are_unused(schema, size, trail, step.node, previous, step.choice)
  claim every tree: Tree {
    if is_value(schema, size, tree) {
      has_been_tried(schema, tree, trail, step.node, previous)
        == (standing(schema, tree, trail + [step]) is :behind)
    }
  }
}

spec fn number_in(found: (Int, Size)?) -> Int? {
  if found is some((number, _)) { number } else { none }
}

// True if a growing number leaves the other holes some room that they can fill.
spec fn fits(census: Census, others: Int, room: Int, anchors: [Int], number: Int) -> Bool {
  ways_to_fill(census.schema.types, census.holes_in(others), room - growing_size(anchors, number))
    > 0
}

// True if `next` is the first number after `previous` that fits, or none if no such number does.
spec fn is_next_to_fit(
  census: Census,
  others: Int,
  room: Int,
  range: GrowingRange,
  previous: Int?,
  next: Int?,
) -> Bool {
  (if next is some(number) {
    range.has(number)
      and fits(census, others, room, range.anchors, number)
      and if previous is some(last) { grows_before(range.anchors, last, number) } else { true }
  } else {
    true
  })
    and every other in range.low..range.high + 1 {
      if fits(census, others, room, range.anchors, other) {
        (previous is some(last) and not grows_before(range.anchors, last, other))
          or (next is some(number) and not grows_before(range.anchors, other, number))
      }
    }
}

proof fn fitting_number_leaves_values(
  census: Census,
  trail: [Step],
  fill: Fill,
  anchors: [Int],
  number: Int,
) {
  spec step = Step { node: fill.node, choice: number }

  require is_fill_after(census, trail, fill)
  require meaning.anchors_of(census.schema.types, type_at(census.schema, trail, fill.node))
    == anchors

  claim census.is_bag_of(fill.other_holes, holes_of(slots_of(census.schema, trail + [step])))
  claim fits(census, fill.other_holes, fill.room_before, anchors, number)
    == (ways_to_finish(census.schema, census.size, trail + [step]) > 0)

  trails.step_swaps_a_hole_for_its_fields(census.schema, trail, step)
  bag_counts_the_family(census, fill.other_holes, trail + [step])
}

proof fn numbers_that_dont_fit_are_unused(
  census: Census,
  trail: [Step],
  fill: Fill,
  range: GrowingRange,
  previous: Int?,
  next: Int?,
) {
  spec schema = census.schema
  spec type_id = type_at(schema, trail, fill.node)

  require is_trail(schema, trail), is_fill_after(census, trail, fill)
  require meaning.anchors_of(schema.types, type_id) == range.anchors
  require meaning.first_choice(schema.types, type_id) == range.low,
    meaning.last_choice(schema.types, type_id) == range.high
  require is_next_to_fit(census, fill.other_holes, fill.room_before, range, previous, next)

  claim are_unused(schema, census.size, trail, fill.node, previous, next)

  trails.values_have_only_choices(schema, census.size, trail, fill.node)
  prove every tree: Tree {
    if is_value(schema, census.size, tree) and standing(schema, tree, trail) is :within {
      fits(
        census,
        fill.other_holes,
        fill.room_before,
        range.anchors,
        choice_at(tree, trail, fill.node),
      )
    }
  } by {
    trails.used_choice_is_counted(schema, census.size, trail, fill.node, tree)
    fitting_number_leaves_values(
      census,
      trail,
      fill,
      range.anchors,
      choice_at(tree, trail, fill.node),
    )
  }
}

proof fn root_is_the_only_hole(counts: Census) {
  claim counts.has_bag(no_holes) and counts.holes_in(no_holes) == []
  claim holes_of(slots_of(counts.schema, [])) == [counts.schema.root]

  first_bag_is_empty(counts)
}

proof fn bag_counts_the_family(census: Census, bag: Int, trail: [Step]) {
  spec holes = holes_of(slots_of(census.schema, trail))
  spec room = census.size - size_used(census.schema, trail)

  require census.is_bag_of(bag, holes)

  claim ways_to_fill(census.schema.types, census.holes_in(bag), room)
    == ways_to_finish(census.schema, census.size, trail)

  meaning.order_of_holes_is_ignored(census.schema.types, census.holes_in(bag), holes, room)
}

proof fn kept_bags_follow_the_trail(census: Census, earlier: Census, fills: [Fill], trail: [Step]) {
  require census.keeps_bags_of(earlier),
    identical(census.schema, earlier.schema),
    census.size == earlier.size
  require follow_trail(earlier, fills, trail)
  claim follow_trail(census, fills, trail)
}

proof fn rest_of_a_permutation(a: [Int], b: [Int], last: Int, whole_a: [Int], whole_b: [Int]) {
  require is_permutation(whole_a, a + [last]), is_permutation(whole_b, b + [last])
  require is_permutation(whole_a, whole_b)
  claim is_permutation(a, b)
}
