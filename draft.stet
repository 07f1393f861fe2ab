// A copy of a family's partial value, which is completed and written out as a counterexample.
//
// Nothing here recurses, since a value can be deeper than the stack.

import ./census { Census }
import ./family { Content, Family, Node, NodeId, case_of }
import ./fit { Fitter, Needs, no_needs }
import ./schema { Field, Schema }
import ./value { Value }

internal type Draft {
  schema: read Schema,
  nodes: List<Node>,
  // The nodes that aren't holes, in the order that they were filled.
  filled: List<NodeId>,
  // How much of the size is left for the holes.
  room: Int,
}

// A hole that's waiting to be filled, and the needs of it and those to its right.
type Waiting { node: NodeId, needs: Needs }

internal fn Draft.of(family: Family) -> Draft {
  Draft {
    schema: family.census.schema,
    nodes: family.nodes,
    filled: family.filled_nodes(),
    room: family.room,
  }
}

// Gives each hole, from left to right, the first choice that leaves some value of the right size.
internal fn Draft.complete(edit self, census: Census) {
  holes = @holes_in_order()
  var fitter = Fitter.new(census, holes.map(id => @nodes[id].type_id), @room)

  // The leftmost is last.
  var waiting = List<Waiting>()
  for id in reverse holes { @add_waiting(edit waiting, id, edit fitter) }

  while waiting.pop() is some(hole) {
    first_field = @nodes.size
    @fill_with_first_fit(hole.node, needs_of(waiting), edit fitter)
    for id in reverse first_field..@nodes.size { @add_waiting(edit waiting, id, edit fitter) }
  }
}

fn needs_of(waiting: [Waiting]) -> Needs { waiting.last()?.needs else no_needs }

fn Draft.add_waiting(self, edit waiting: List<Waiting>, node: NodeId, edit fitter: Fitter) {
  waiting.push(Waiting { node, needs: fitter.with_hole(needs_of(waiting), @nodes[node].type_id) })
}

// Returns the holes from left to right.
fn Draft.holes_in_order(self) -> List<NodeId> {
  var positions = List.filled(@nodes.size, 0), position = 0
  var unvisited: List<NodeId> = [0]
  while unvisited.pop() is some(id) {
    positions[id] = position
    position += 1
    if @nodes[id].content is :case(_, first_field) {
      field_count = case_of(@schema, @nodes[id]).fields.size
      for field in reverse first_field..first_field + field_count { unvisited.push(field) }
    }
  }

  var holes = List<NodeId>()
  for id, node in @nodes {
    if node.content is :hole { holes.push(id) }
  }

  holes.sorted_by(id => positions[id])
}

fn Draft.fill_with_first_fit(edit self, id: NodeId, others: Needs, edit fitter: Fitter) {
  match @schema.types[@nodes[id].type_id].shape {
    :numbers(low, _) => if fitter.can_fill(others, @room - 1) {
      return @fill(id, :number(low), 1, [])
    }
    :growing(range) => for size in 1..range.largest_size + 1 {
      if fitter.can_fill(others, @room - size) {
        return @fill(id, :number(range.first_of_size(size)), size, [])
      }
    }
    :cases(cases) => for index, case in cases {
      needs = fitter.with_fields(others, case.fields)
      if fitter.can_fill(needs, @room - 1) {
        return @fill(id, :case(index, @nodes.size), 1, case.fields)
      }
    }
  }

  panic("a family always has a value, so each of its holes has a choice that fits")
}

fn Draft.fill(edit self, id: NodeId, content: Content, own_size: Size, fields: [Field]) {
  require @nodes[id].content is :hole

  @nodes[id].content = content
  for field in fields { @nodes.push(Node { type_id: field.type_id }) }
  @filled.push(id)
  @room -= own_size
}

// Returns the value, with an alternative named `_` for each hole.
internal fn Draft.value(self) -> Value {
  var values = List.filled(@nodes.size, Value.alternative("_", []))

  // A fill's fields were the last nodes when it was made, and were only filled after it.
  for id in reverse @filled {
    value: Value = match @nodes[id].content {
      :hole => panic("a fill leaves no hole")
      :number(number) => :number(number)
      :case(_, first_field) => {
        :alternative(case_of(@schema, @nodes[id]).name, values.split_off(first_field))
      }
    }

    values[id] = value
  }

  values.remove(0)
}
