// How a Family's nodes, fills and bags stand for its trail.

part of family

// True if a fill is of one of the holes that a trail leaves.
spec fn is_fill_after(census: Census, trail: [Step], fill: Fill) -> Bool {
  slots = slots_of(census.schema, trail)
  is_hole(slots, fill.node)
    and fill.nodes_before == slots.size
    and fill.room_before == census.size - size_used(census.schema, trail)
    and census.is_bag_of(fill.other_holes, holes_beside(slots, fill.node))
}

spec fn follow_trail(census: Census, fills: [Fill], trail: [Step]) -> Bool {
  fills.size == trail.size and every at in 0..fills.size {
    fills[at].node == trail[at].node and is_fill_after(census, trail[..at], fills[at])
  }
}

spec fn can_retry(census: Census, trail: [Step], fill: Fill, previous: Content) -> Bool {
  if not is_fill_after(census, trail, fill) { return false }

  type_id = slots_of(census.schema, trail)[fill.node].type_id
  previous.suits(census.schema.types, type_id)
    and if previous.choice() is some(choice) {
      is_choice(census.schema.types, type_id, choice)
    } else {
      true
    }
}

spec fn Family.shape_at(self, node: Int) -> Shape? {
  (try @census.schema.types.get(type_at(@census.schema, @trail, node))).shape
}

// True if a value is behind a trail's family, or is within it and has a choice at a node that's no
// later than `previous`.
spec fn has_been_tried(
  schema: Schema,
  tree: Tree,
  trail: [Step],
  node: Int,
  previous: Int?,
) -> Bool {
  own = choice_at(tree, trail, node)
  standing(schema, tree, trail) is :behind
    or (standing(schema, tree, trail) is :within
      and not is_between(schema.types, type_at(schema, trail, node), previous, own, none))
}

// True if a trail has gained a choice after `previous` for a fill's hole, or else is as it was.
spec fn Family.has_moved_on(
  self,
  earlier: [Step],
  previous: Content,
  fill: Fill,
  is_filled: Bool,
) -> Bool {
  has_right_trail = if is_filled {
    @knows_its_holes()
      and @trail.size == earlier.size + 1
      and @trail[..@trail.size - 1] == earlier
      and @trail[@trail.size - 1].node == fill.node
  } else {
    @trail == earlier
  }

  // The choices that were skipped have no values.
  has_right_trail and every tree: Tree {
    if @is_about(tree) {
      has_been_tried(@census.schema, tree, earlier, fill.node, previous.choice())
        == if is_filled {
          standing(@census.schema, tree, @trail) is :behind
        } else {
          standing(@census.schema, tree, @trail) is not :ahead
        }
    }
  }
}

proof fn skipping_unused_choices(
  census: Census,
  trail: [Step],
  fill: Fill,
  previous: Content,
  choice: Int,
) {
  spec schema = census.schema
  spec tried = previous.choice()

  require is_between(schema.types, type_at(schema, trail, fill.node), tried, choice, none)
  require are_unused(schema, census.size, trail, fill.node, tried, choice)

  claim every tree: Tree {
    if is_value(schema, census.size, tree) {
      has_been_tried(schema, tree, trail, fill.node, tried)
        == (standing(schema, tree, trail + [Step { node: fill.node, choice }]) is :behind)
    }
  }
}

proof fn plain_number_leaves_values(census: Census, trail: [Step], fill: Fill, number: Int) {
  spec schema = census.schema
  spec step = Step { node: fill.node, choice: number }

  require is_fill_after(census, trail, fill), leads_to_values(schema, census.size, trail)
  require schema.types.get(type_at(schema, trail, fill.node)) is some(each)
    and each.shape is :numbers(_, _)

  claim leads_to_values(schema, census.size, trail + [step])
  claim census.is_bag_of(fill.other_holes, holes_of(slots_of(schema, trail + [step])))

  trails.every_number_fits(schema, census.size, trail, step)
  trails.step_swaps_a_hole_for_its_fields(schema, trail, step)
}

// The bag that has a case's fields in place of the hole counts the values that take that case.
proof fn bag_says_if_a_case_is_used(
  census: Census,
  trail: [Step],
  fill: Fill,
  index: Int,
  holes: Int,
) {
  spec schema = census.schema
  spec step = Step { node: fill.node, choice: index }
  spec ways = ways_to_fill(schema.types, census.holes_in(holes), fill.room_before - 1)

  require is_trail(schema, trail), is_fill_after(census, trail, fill)
  require meaning.case_at(schema.types, type_at(schema, trail, fill.node), index) is some(case)
    and census.is_bag_of(holes, census.holes_in(fill.other_holes) + case_types(case))

  claim census.is_bag_of(holes, holes_of(slots_of(schema, trail + [step])))
  claim ways == ways_to_finish(schema, census.size, trail + [step])
  claim every tree: Tree {
    if ways == 0
        and is_value(schema, census.size, tree)
        and standing(schema, tree, trail) is :within {
      choice_at(tree, trail, fill.node) != index
    }
  }

  trails.step_swaps_a_hole_for_its_fields(schema, trail, step)
  prove census.is_bag_of(holes, holes_of(slots_of(schema, trail + [step])))
  bag_counts_the_family(census, holes, trail + [step])
  prove is_trail(schema, trail + [step])
  if ways == 0 {
    trails.uncounted_choice_is_unused(schema, census.size, trail, step)
  }
}

spec fn number_in(found: (Int, Size)?) -> Int? {
  if found is some((number, _)) { number } else { none }
}

// True if a growing number leaves the other holes some room that they can fill.
spec fn fits(census: Census, others: Int, room: Int, anchors: [Int], number: Int) -> Bool {
  ways_to_fill(census.schema.types, census.holes_in(others), room - growing_size(anchors, number))
    > 0
}

// True if `next` is the first number after `previous` that fits, or none if no such number does.
spec fn is_next_to_fit(
  census: Census,
  others: Int,
  room: Int,
  range: GrowingRange,
  previous: Int?,
  next: Int?,
) -> Bool {
  (if next is some(number) {
    range.has(number)
      and fits(census, others, room, range.anchors, number)
      and if previous is some(last) { grows_before(range.anchors, last, number) } else { true }
  } else {
    true
  })
    and every other in range.low..range.high + 1 {
      if fits(census, others, room, range.anchors, other) {
        (previous is some(last) and not grows_before(range.anchors, last, other))
          or (next is some(number) and not grows_before(range.anchors, other, number))
      }
    }
}

proof fn fitting_number_leaves_values(
  census: Census,
  trail: [Step],
  fill: Fill,
  anchors: [Int],
  number: Int,
) {
  spec step = Step { node: fill.node, choice: number }

  require is_fill_after(census, trail, fill)
  require meaning.anchors_of(census.schema.types, type_at(census.schema, trail, fill.node))
    == anchors

  claim census.is_bag_of(fill.other_holes, holes_of(slots_of(census.schema, trail + [step])))
  claim fits(census, fill.other_holes, fill.room_before, anchors, number)
    == (ways_to_finish(census.schema, census.size, trail + [step]) > 0)

  trails.step_swaps_a_hole_for_its_fields(census.schema, trail, step)
  bag_counts_the_family(census, fill.other_holes, trail + [step])
}

proof fn numbers_that_dont_fit_are_unused(
  census: Census,
  trail: [Step],
  fill: Fill,
  range: GrowingRange,
  previous: Content,
  next: Int?,
) {
  spec schema = census.schema
  spec type_id = type_at(schema, trail, fill.node)

  require is_trail(schema, trail), is_fill_after(census, trail, fill)
  require meaning.anchors_of(schema.types, type_id) == range.anchors
  require meaning.first_choice(schema.types, type_id) == range.low,
    meaning.last_choice(schema.types, type_id) == range.high
  require is_next_to_fit(census, fill.other_holes, fill.room_before, range, previous.choice(), next)

  claim are_unused(schema, census.size, trail, fill.node, previous.choice(), next)

  trails.values_have_only_choices(schema, census.size, trail, fill.node)
  prove every tree: Tree {
    if is_value(schema, census.size, tree) and standing(schema, tree, trail) is :within {
      fits(
        census,
        fill.other_holes,
        fill.room_before,
        range.anchors,
        choice_at(tree, trail, fill.node),
      )
    }
  } by {
    trails.used_choice_is_counted(schema, census.size, trail, fill.node, tree)
    fitting_number_leaves_values(
      census,
      trail,
      fill,
      range.anchors,
      choice_at(tree, trail, fill.node),
    )
  }
}

proof fn root_is_the_only_hole(counts: Census) {
  claim counts.has_bag(no_holes) and counts.holes_in(no_holes) == []
  claim holes_of(slots_of(counts.schema, [])) == [counts.schema.root]

  first_bag_is_empty(counts)
}

proof fn bag_counts_the_family(census: Census, bag: Int, trail: [Step]) {
  spec holes = holes_of(slots_of(census.schema, trail))
  spec room = census.size - size_used(census.schema, trail)

  require census.is_bag_of(bag, holes)

  claim ways_to_fill(census.schema.types, census.holes_in(bag), room)
    == ways_to_finish(census.schema, census.size, trail)

  meaning.order_of_holes_is_ignored(census.schema.types, census.holes_in(bag), holes, room)
}

proof fn kept_bags_follow_the_trail(census: Census, earlier: Census, fills: [Fill], trail: [Step]) {
  require census.keeps_bags_of(earlier),
    identical(census.schema, earlier.schema),
    census.size == earlier.size
  require follow_trail(earlier, fills, trail)
  claim follow_trail(census, fills, trail)
}

proof fn rest_of_a_permutation(a: [Int], b: [Int], last: Int, whole_a: [Int], whole_b: [Int]) {
  require is_permutation(whole_a, a + [last]), is_permutation(whole_b, b + [last])
  require is_permutation(whole_a, whole_b)
  claim is_permutation(a, b)
}
