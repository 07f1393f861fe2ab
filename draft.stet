// A copy of a family's partial value, which is completed and written out as a counterexample.
//
// Nothing here recurses, since a value can be deeper than the stack.

part proofs/draft

import ./census { Census }
import ./family { Family }
import ./fit { Fitter, Needs, no_needs }
import ./meaning { Tree, case_at, is_written_as }
import ./node { Content, Filling, Node, NodeId, can_take, case_of, fill_hole, show_slots }
import ./schema { Schema, Type }
import ./trail as trails {
  Step, holes_of, is_trail, is_value, parts_of, size_used, slots_of, standing,
}
import ./value { Value }

internal type Draft {
  internal readonly schema: read Schema,
  nodes: List<Node>,
  // The nodes that aren't holes, in the order that they were filled.
  filled: List<NodeId>,
  // How much of the size is left for the holes.
  room: Int,
  internal readonly size: ProofOnly<Int>,
  // The choice that each fill made.
  internal readonly trail: ProofOnly<List<Step>>,
}
  claim is_trail(@schema, @trail) and show_slots(@schema.types, @nodes, slots_of(@schema, @trail))
  claim are_nodes_of(@filled, @trail) and @room == @size - size_used(@schema, @trail)
  claim every method {
    identical(@schema, old @schema) and @size == old @size and (old @trail).is_prefix_of(@trail)
  }

internal spec fn Draft.hole_count(self) -> Int { @nodes.count(node => node.content is :hole) }

// True of the values of its size that agree with all that has been filled in.
internal spec fn Draft.stands_for(self, tree: Tree) -> Bool {
  is_value(@schema, @size, tree) and standing(@schema, tree, @trail) is :within
}

// A hole that's waiting to be filled, and the needs of it and those to its right.
type Waiting { node: NodeId, needs: Needs }

internal fn Draft.of(family: Family) -> Draft {
  claim identical(result.schema, family.census.schema) and result.size == family.census.size
  claim result.trail == family.trail

  Draft {
    schema: family.census.schema,
    nodes: family.nodes,
    filled: family.filled_nodes(),
    room: family.room,
    size: proof_only(family.census.size),
    trail: proof_only(family.trail),
  }
}

// Gives each hole, from left to right, the first choice that leaves some value of the right size.
internal fn Draft.complete(edit self, census: Census) {
  proved require trails.ways_to_finish(@schema, @size, @trail) > 0
  claim @hole_count() == 0 and any tree: Tree { @stands_for(tree) }

  proof holes_are_those_of_the_trail(self)
  holes = @holes_in_order()
  var fitter = Fitter.new(census, holes.map(id => @nodes[id].type_id), @room)

  // The leftmost is last.
  var waiting = List<Waiting>()
  for at, id in reverse holes {
    invariant waiting.size == holes.size - at

    @add_waiting(edit waiting, id, edit fitter)
  }

  while waiting.pop() is some(hole) {
    // Every hole is waiting, and the last one takes all of the room that's left.
    invariant waiting.size == @hole_count() and (waiting.size > 0 or @room == 0)
    invariant (old @trail).is_prefix_of(@trail)

    first_field = @nodes.size
    @fill_with_first_fit(hole.node, needs_of(waiting), edit fitter)
    for id in reverse first_field..@nodes.size {
      invariant waiting.size == @hole_count() - (id - first_field)

      @add_waiting(edit waiting, id, edit fitter)
    }
  }

  proof trails.counted_family_has_a_value(@schema, @size, @trail)
}

fn needs_of(waiting: [Waiting]) -> Needs { waiting.last()?.needs else no_needs }

fn Draft.add_waiting(self, edit waiting: List<Waiting>, node: NodeId, edit fitter: Fitter) {
  waiting.push(Waiting { node, needs: fitter.with_hole(needs_of(waiting), @nodes[node].type_id) })
}

// Returns the holes from left to right.
fn Draft.holes_in_order(self) -> List<NodeId> {
  claim result.size == @hole_count()

  var positions = List.filled(@nodes.size, 0), position = 0
  var unvisited: List<NodeId> = [0]
  while unvisited.pop() is some(id) {
    positions[id] = position
    position += 1
    if @nodes[id].content is :case(_, first_field) {
      field_count = case_of(@schema, @nodes[id]).fields.size
      for field in reverse first_field..first_field + field_count { unvisited.push(field) }
    }
  }

  var holes = List<NodeId>()
  for id, node in @nodes {
    invariant holes.size == @nodes[..id].count(each => each.content is :hole)

    if node.content is :hole { holes.push(id) }
  }

  holes.sorted_by(id => positions[id])
}

fn Draft.fill_with_first_fit(edit self, id: NodeId, others: Needs, edit fitter: Fitter) {
  spec node_count = old @nodes.size

  claim @nodes.size >= node_count
  claim @hole_count() == (old self).hole_count() - 1 + @nodes.size - node_count
  claim if others == no_needs and @nodes.size == node_count { @room == 0 }

  match @schema.types[@nodes[id].type_id].shape {
    :numbers(low, _) => if fitter.can_fill(others, @room - 1) {
      return @fill(id, Filling { content: :number(low), own_size: 1 })
    }
    :growing(range) => for size in 1..range.largest_size + 1 {
      if fitter.can_fill(others, @room - size) {
        return @fill(id, Filling { content: :number(range.first_of_size(size)), own_size: size })
      }
    }
    :cases(cases) => for index, case in cases {
      needs = fitter.with_fields(others, case.fields)
      if fitter.can_fill(needs, @room - 1) {
        content = Content.case(index, @nodes.size)
        return @fill(id, Filling { content, own_size: 1, fields: case.fields })
      }
    }
  }

  panic("a family always has a value, so each of its holes has a choice that fits")
}

fn Draft.fill(edit self, id: NodeId, filling: Filling) {
  require @nodes[id].content is :hole
  proved require can_take(@schema.types, @nodes, id, filling)
  claim @nodes.size == old @nodes.size + filling.fields.size
  claim @room == old @room - filling.own_size
  claim @hole_count() == (old self).hole_count() - 1 + filling.fields.size

  fill_hole(edit @nodes, edit @room, edit @trail, id, filling)
  @filled.push(id)
}

// Returns the value, with an alternative named `_` for each hole.
internal fn Draft.value(self) -> Value {
  claim if @hole_count() == 0 {
    every tree: Tree {
      if @stands_for(tree) { is_written_as(@schema.types, @schema.root, tree, result) }
    }
  }

  proof holes_are_those_of_the_trail(self)
  var values = List.filled(@nodes.size, Value.alternative("_", []))

  // A fill's fields were the last nodes when it was made, and were only filled after it.
  for at, id in reverse @filled {
    // Each hole that the earlier fills leave has its whole value.
    invariant if @hole_count() == 0 { @has_values_for(@trail[..at], values) }

    spec before = values
    value: Value = match @nodes[id].content {
      :hole => panic("a fill leaves no hole")
      :number(number) => :number(number)
      :case(_, first_field) => {
        :alternative(case_of(@schema, @nodes[id]).name, values.split_off(first_field))
      }
    }

    values[id] = value
    proof {
      trails.later_steps_keep_fills(@schema, @trail, at)
      if @hole_count() == 0 { undoing_a_fill_joins_its_values(self, at, before, values) }
    }
  }

  values.remove(0)
}
