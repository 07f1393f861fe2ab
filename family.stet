// A partial value, which stands for a *family*: all the values of one size that complete it.
//
// It starts each size as one hole. When the property asks about a hole, that's filled with its
// first choice that still leaves some value of exactly this size, and the property carries on. So a
// run is never wasted or restarted. The next family comes from changing the latest fill that has a
// further choice, and undoing those after it. The families therefore never overlap, and leave
// nothing out.

part proofs/family

import big { Nat }
import ./census { BagId, Census, first_bag_is_empty, no_holes }
import ./growing { GrowingRange }
import ./meaning { Tree, case_types, growing_size, grows_before, is_choice, ways_to_fill }
import ./node { Content, Filling, Node, NodeId, can_take, fill_hole, show_slots }
import ./schema { Case, Schema, Shape }
import ./trail as trails {
  Step, are_unused, choice_at, holes_beside, holes_of, is_between, is_hole, is_trail, is_value,
  leads_to_values, size_used, slots_of, standing, type_at, ways_to_finish,
}

// What's needed to undo a fill, or to make it differently.
type Fill { node: NodeId, nodes_before: Size, room_before: Int, other_holes: BagId }

internal type Family {
  // Its size is the size of the family's values.
  internal readonly census: Census,
  internal readonly nodes: List<Node>,
  // In the order that they were made.
  fills: List<Fill>,
  holes: BagId,
  // How much of the size is left for the holes.
  internal readonly room: Int,
  // The census's bags are cleared out when it has more than this many. It starts as the size in the
  // search's Limits, and is raised if one run needs more.
  cache_size: Int,
  // The choice that each fill made.
  internal readonly trail: ProofOnly<List<Step>> = proof_only([]),
}
  claim is_trail(@census.schema, @trail) and leads_to_values(@census.schema, @census.size, @trail)
  claim show_slots(@census.schema.types, @nodes, slots_of(@census.schema, @trail))
  claim follow_trail(@census, @fills, @trail)
  claim @room == @census.size - size_used(@census.schema, @trail)
  claim every method { identical(@census.schema, old @census.schema) }
  claim every method except [start_next_size] { @census.size == old @census.size }

// This is only false partway through a change.
internal spec fn Family.knows_its_holes(self) -> Bool {
  @census.is_bag_of(@holes, holes_of(slots_of(@census.schema, @trail)))
}

// True of each value of the current size.
internal spec fn Family.is_about(self, tree: Tree) -> Bool {
  is_value(@census.schema, @census.size, tree)
}

// Starts at size 0, which has no values.
internal fn Family.new(schema: Schema, cache_size: Size) -> Family {
  claim identical(result.census.schema, schema) and result.census.size == 0
  claim result.knows_its_holes() and result.trail == []

  var census = Census.new(schema)
  holes = census.with_hole(no_holes, schema.root)
  Family { census, nodes: [Node { type_id: schema.root }], fills: [], holes, room: 0, cache_size }
}

// Moves on to the next size, with nothing filled in, and returns how many values it has.
internal fn Family.start_next_size(edit self) -> Nat {
  claim @knows_its_holes() and @trail == [] and @census.size == old @census.size + 1
  claim result.value() == ways_to_fill(@census.schema.types, [@census.schema.root], @census.size)

  root = @census.schema.root
  @census.grow()
  @nodes = [Node { type_id: root }]
  @fills.clear()
  @room = @census.size
  @trail = proof_only([])
  proof root_is_the_only_hole(@census)
  @holes = @census.with_hole(no_holes, root)
  @census.value_count()
}

// Returns how many values of the current size agree with what has been filled in.
internal fn Family.count(self) -> Nat {
  proved require @knows_its_holes()
  claim result.value() == ways_to_finish(@census.schema, @census.size, @trail)

  proof bag_counts_the_family(@census, @holes, @trail)
  @census.ways(@holes, @room)
}

// Returns the nodes that aren't holes, in the order that they were filled.
internal fn Family.filled_nodes(self) -> List<NodeId> {
  claim result.size == @trail.size and every at in 0..result.size { result[at] == @trail[at].node }

  @fills.map(fill => fill.node)
}

// Fills a node if it's a hole.
internal fn Family.inspect(edit self, id: NodeId) {
  proved require @knows_its_holes()
  claim @knows_its_holes() and id < @nodes.size and @nodes[id].content is not :hole

  // Nothing else is filled in.
  claim if old @nodes[id].content is :hole {
    @trail.size == old @trail.size + 1
      and @trail[..@trail.size - 1] == old @trail
      and @trail[@trail.size - 1].node == id
  } else {
    @trail == old @trail
  }

  // The values that this takes out of the family are all still to come.
  claim every tree: Tree {
    if @is_about(tree) {
      (standing(@census.schema, tree, @trail) is :behind)
        == (standing(@census.schema, tree, old @trail) is :behind)
    }
  }

  if @nodes[id].content is not :hole { return }

  other_holes = @census.without_hole(@holes, @nodes[id].type_id)
  proof {
    trails.hole_is_among_the_holes(slots_of(@census.schema, @trail), id)
    rest_of_a_permutation(
      @census.holes_in(other_holes),
      holes_beside(slots_of(@census.schema, @trail), id),
      @nodes[id].type_id,
      (old @census).holes_in(@holes),
      holes_of(slots_of(@census.schema, @trail)),
    )
  }

  fill = Fill { node: id, nodes_before: @nodes.size, room_before: @room, other_holes }
  if not @fill_with_choice_after(:hole, fill) {
    panic("a family always has a value, so each of its holes has a choice that fits")
  }
}

// Moves on to the next family, or returns false, with nothing filled in, if this size has no more.
internal fn Family.next(edit self) -> Bool {
  proved require @knows_its_holes()
  claim @knows_its_holes() and (result or @trail == [])

  // It moves past all of this family's values, and no others.
  claim every tree: Tree {
    if @is_about(tree) {
      (standing(@census.schema, tree, old @trail) is not :ahead)
        == (not result or standing(@census.schema, tree, @trail) is :behind)
    }
  }

  if @census.bag_count() > @cache_size { @clear_out_bags() }

  while not @fills.is_empty() {
    invariant every tree: Tree {
      if @is_about(tree) {
        (standing(@census.schema, tree, @trail) is :ahead)
          == (standing(@census.schema, tree, old @trail) is :ahead)
      }
    }

    (previous, fill) = @undo_last_fill()
    if @fill_with_choice_after(previous, fill) { return true }
  }

  proof root_is_the_only_hole(@census)
  @holes = @census.with_hole(no_holes, @census.schema.root)
  false
}

// Returns what the node held, and the fill. It leaves `holes` for `next` to set.
fn Family.undo_last_fill(edit self) -> (Content, Fill) {
  claim result.0.choice() is some(choice)
    and old @trail == @trail + [Step { node: result.1.node, choice }]
  claim can_retry(@census, @trail, result.1, result.0)

  fill = @fills.pop() else panic("`next` checks that there's a fill")
  @trail = proof_only(@trail[..@fills.size])
  @nodes.truncate(fill.nodes_before)
  @room = fill.room_before
  (replace(edit @nodes[fill.node].content, :hole), fill)
}

// With many types, such as a record of optional fields, nearly every run can meet a new bag, and
// keeping them all would use memory in proportion to the runs.
fn Family.clear_out_bags(edit self) {
  claim @trail == old @trail

  ids = @census.keep_only(@fills.map(fill => fill.other_holes) + [@holes])
  for position, edit fill in @fills {
    invariant every at in 0..@fills.size {
      @fills[at] == Fill {
        ..old @fills[at],
        other_holes: if at < position { ids[at] } else { old @fills[at].other_holes },
      }
    }

    fill.other_holes = ids[position]
  }

  @holes = ids[@fills.size]

  // If the bags in use nearly fill the cache, it would otherwise be cleared after every run.
  @cache_size = max(@cache_size, 2 * @census.bag_count())
}

// Gives a hole the first choice after `previous` that leaves the family with some value. Returns
// false if there's none.
fn Family.fill_with_choice_after(edit self, previous: Content, fill: Fill) -> Bool {
  proved require can_retry(@census, @trail, fill, previous)
  claim @has_moved_on(old @trail, previous, fill, result)

  // Each of these calls `commit` itself. Having them return a Filling for one call here makes the
  // cheapest searches 5% slower.
  types = @census.schema.types[..]
  match types[@nodes[fill.node].type_id].shape {
    :numbers(low, high) => @fill_with_plain_number(low, high, previous, fill)
    :growing(range) => @fill_with_growing_number(range, previous, fill)
    :cases(cases) => @fill_with_case(cases, previous, fill)
  }
}

// Plain numbers all have one size, and a hole has some choice that fits, so they all do.
fn Family.fill_with_plain_number(
  edit self,
  low: Int,
  high: Int,
  previous: Content,
  fill: Fill,
) -> Bool {
  proved require can_retry(@census, @trail, fill, previous)
  proved require @shape_at(fill.node) is :numbers(first, last) and first == low and last == high
  claim @has_moved_on(old @trail, previous, fill, result)

  proof trails.values_have_only_choices(@census.schema, @census.size, @trail, fill.node)
  if previous == :number(high) { return false }
  number = if previous is :number(last) { last + 1 } else { low }
  proof plain_number_leaves_values(@census, @trail, fill, number)
  proof skipping_unused_choices(@census, @trail, fill, previous, number)
  @commit(fill, Filling { content: :number(number), own_size: 1 }, fill.other_holes)
  true
}

fn Family.fill_with_growing_number(
  edit self,
  range: GrowingRange,
  previous: Content,
  fill: Fill,
) -> Bool {
  proved require can_retry(@census, @trail, fill, previous)
  proved require @shape_at(fill.node) is :growing(own) and identical(own.value, range)
  claim @has_moved_on(old @trail, previous, fill, result)

  found = @next_that_fits(range, previous, fill.other_holes)
  proof numbers_that_dont_fit_are_unused(@census, @trail, fill, range, previous, number_in(found))
  (number, own_size) = found else return false
  proof fitting_number_leaves_values(@census, @trail, fill, range.anchors, number)
  @commit(fill, Filling { content: :number(number), own_size }, fill.other_holes)
  true
}

fn Family.fill_with_case(edit self, cases: [Case], previous: Content, fill: Fill) -> Bool {
  proved require can_retry(@census, @trail, fill, previous)
  proved require @shape_at(fill.node) is :cases(own) and own == cases
  claim @has_moved_on(old @trail, previous, fill, result)

  proof trails.values_have_only_choices(@census.schema, @census.size, @trail, fill.node)
  first = if previous is :case(last, _) { last + 1 } else { 0 }
  for index in first..cases.size {
    invariant identical(@census.schema, old @census.schema) and @census.size == old @census.size
    invariant @census.keeps_bags_of(old @census)
    invariant are_unused(@census.schema, @census.size, @trail, fill.node, previous.choice(), index)

    holes = @census.with_fields(fill.other_holes, cases[index])
    proof kept_bags_follow_the_trail(@census, old @census, @fills, @trail)
    proof bag_says_if_a_case_is_used(@census, @trail, fill, index, holes)
    if not @census.can_fill(holes, @room - 1) { continue }

    proof skipping_unused_choices(@census, @trail, fill, previous, index)
    content = Content.case(index, fill.nodes_before)
    @commit(fill, Filling { content, own_size: 1, fields: cases[index].fields }, holes)
    return true
  }

  proof kept_bags_follow_the_trail(@census, old @census, @fills, @trail)
  false
}

// Returns the first number after `previous` that leaves the other holes some room that they can
// fill, and its size. Numbers of one size all fit or all don't, so a size is skipped in one step.
fn Family.next_that_fits(
  self,
  range: GrowingRange,
  previous: Content,
  others: BagId,
) -> (Int, Size)? {
  proved require previous is :hole or (previous is :number(last) and range.has(last))
  claim is_next_to_fit(@census, others, @room, range, previous.choice(), number_in(result))
  claim if result is some((number, size)) { size == growing_size(range.anchors, number) }

  var smallest: Size = 1
  if previous is :number(last) {
    next = try range.after(last)
    size = range.size_of(next)
    if @census.can_fill(others, @room - size) { return (next, size) }
    proof growing.later_numbers_are_no_smaller(range.anchors, next)
    smallest = size + 1
  }

  for size in smallest..min(range.largest_size, @room) + 1 {
    invariant every other in range.low..range.high + 1 {
      if smallest <= growing_size(range.anchors, other) < size {
        not fits(@census, others, @room, range.anchors, other)
      }
    }

    if @census.can_fill(others, @room - size) { return (range.first_of_size(size), size) }
  }

  none
}

// Makes a fill, after which the family's holes are those in the bag `holes`.
fn Family.commit(edit self, fill: Fill, filling: Filling, holes: BagId) {
  spec step = filling.step_at(fill.node)

  proved require is_fill_after(@census, @trail, fill)
  proved require can_take(@census.schema.types, @nodes, fill.node, filling)
  proved require leads_to_values(@census.schema, @census.size, @trail + [step])
  claim @trail == old @trail + [step] and @holes == holes and identical(@census, old @census)

  fill_hole(edit @nodes, edit @room, edit @trail, fill.node, filling)
  @fills.push(fill)
  @holes = holes
}
