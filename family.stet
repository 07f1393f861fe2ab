// A partial value, which stands for a *family*: all the values of one size that complete it.
//
// It starts each size as one hole. When the property asks about a hole, that's filled with its
// first choice that still leaves some value of exactly this size, and the property carries on. So a
// run is never wasted or restarted. The next family comes from changing the latest fill that has a
// further choice, and undoing those after it. The families therefore never overlap, and leave
// nothing out.

import big { Nat }
import ./census { BagId, Census, no_holes }
import ./schema { Schema, TypeId }

// A position in a Family's nodes.
internal type NodeId = Size

// A case's fields are consecutive nodes.
internal type Content = hole | number(Int) | case(Size, NodeId)
internal data Node { type_id: TypeId, content: Content = :hole }

// What's needed to undo a fill, or to make it differently.
type Fill { node: NodeId, nodes_before: Size, other_holes: BagId }

internal type Family {
  // Its size is the size of the family's values.
  internal readonly census: Census,
  // The first node is the whole value.
  internal readonly nodes: List<Node>,
  // In the order that they were made. Each uses up 1 of the size.
  fills: List<Fill>,
  holes: BagId,
  // The census's bags are cleared out when it has more than this many.
  max_bags: Int,
}

// Starts at size 0, which has no values.
internal fn Family.new(schema: Schema, max_bags: Size) -> Family {
  var census = Census.new(schema)
  holes = census.with_hole(no_holes, schema.root)
  Family { census, nodes: [Node { type_id: schema.root }], fills: [], holes, max_bags }
}

// Moves on to the next size, with nothing filled in, and returns how many values it has.
internal fn Family.start_next_size(edit self) -> Nat {
  root = @census.schema.root
  @census.grow()
  @nodes = [Node { type_id: root }]
  @fills.clear()
  @holes = @census.with_hole(no_holes, root)
  @census.value_count()
}

// Returns how many values of the current size agree with what has been filled in.
internal fn Family.count(self) -> Nat { @census.ways(@holes, @room()) }

internal fn Family.fill_count(self) -> Size { @fills.size }

// How much of the size is left for the holes.
fn Family.room(self) -> Int { @census.size - @fills.size }

// Fills a node if it's a hole.
internal fn Family.inspect(edit self, id: NodeId) {
  if @nodes[id].content is not :hole { return }

  other_holes = @census.without_hole(@holes, @nodes[id].type_id)
  if not @fill_with_choice_after(:hole, Fill { node: id, nodes_before: @nodes.size, other_holes }) {
    panic("a family always has a value, so each of its holes has a choice that fits")
  }
}

// Moves on to the next family, or returns false, with nothing filled in, if this size has no more.
internal fn Family.next(edit self) -> Bool {
  if @census.bag_count() > @max_bags { @clear_out_bags() }

  while not @fills.is_empty() {
    (previous, fill) = @undo_last_fill()
    if @fill_with_choice_after(previous, fill) { return true }
  }

  @holes = @census.with_hole(no_holes, @census.schema.root)
  false
}

// Undoes the latest fills, until just this many are left.
internal fn Family.undo_down_to(edit self, fill_count: Size) {
  while @fills.size > fill_count {
    (_, fill) = @undo_last_fill()
    @holes = @census.with_hole(fill.other_holes, @nodes[fill.node].type_id)
  }
}

// Returns what the node held, and the fill. The caller has to set `holes`.
fn Family.undo_last_fill(edit self) -> (Content, Fill) {
  fill = @fills.pop() else panic("each caller checks that there's a fill")
  @nodes.truncate(fill.nodes_before)
  (replace(edit @nodes[fill.node].content, :hole), fill)
}

// With many types, such as a record of optional fields, nearly every run can meet a new bag, and
// keeping them all would use memory in proportion to the runs.
fn Family.clear_out_bags(edit self) {
  ids = @census.keep_only(@fills.map(fill => fill.other_holes) + [@holes])
  for position, edit fill in @fills { fill.other_holes = ids[position] }
  @holes = ids[@fills.size]

  // If the bags in use nearly fill the cache, it would otherwise be cleared after every run.
  @max_bags = max(@max_bags, 2 * @census.bag_count())
}

// Gives a hole the first choice after `previous` that leaves the family with some value. Returns
// false if there's none.
fn Family.fill_with_choice_after(edit self, previous: Content, fill: Fill) -> Bool {
  types = @census.schema.types[..]
  match types[@nodes[fill.node].type_id].shape {
    :numbers(low, high) => {
      // All numbers have the same size, and a hole has some choice that fits, so they all do.
      if previous == :number(high) { return false }
      number = if previous is :number(last) { last + 1 } else { low }
      @commit(fill, :number(number), fill.other_holes)
      true
    }
    :cases(cases) => {
      start = if previous is :case(last, _) { last + 1 } else { 0 }
      for index in start..cases.size {
        holes = @census.with_fields(fill.other_holes, cases[index])
        if not @census.can_fill(holes, @room() - 1) { continue }

        for field in cases[index].fields { @nodes.push(Node { type_id: field.type_id }) }
        @commit(fill, :case(index, fill.nodes_before), holes)
        return true
      }

      false
    }
  }
}

fn Family.commit(edit self, fill: Fill, content: Content, holes: BagId) {
  @nodes[fill.node].content = content
  @fills.push(fill)
  @holes = holes
}
