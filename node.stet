// The nodes of a partial value, and the one way to fill a hole among them. A Family fills the holes
// that a property inspects, and a Draft fills the rest for a counterexample.

part proofs/node

import ./meaning { choice_size, field_types, is_choice }
import ./schema { Case, Field, Schema, Type, TypeId }
import ./trail { Slot, Step }

// A position in a partial value's nodes. The first is the whole value.
internal type NodeId = Size

// A case's fields are consecutive nodes.
internal type Content = hole | number(Int) | case(Size, NodeId)
internal data Node { type_id: TypeId, content: Content = :hole }

internal fn case_of(schema: Schema, node: Node) -> read Case {
  from schema

  described = schema.types[node.type_id]
  match (described.shape, node.content) {
    (:cases(cases), :case(index, _)) => cases[index]
    else => panic("{described.name} is a number, and has no alternatives or fields")
  }
}

// What to put in a hole, how much of the size that takes without its fields, and those fields.
internal data Filling { content: Content, own_size: Size, fields: [Field] = [] }

// Fills a hole, and adds a hole for each field that it gets.
internal fn fill_hole(
  edit nodes: List<Node>,
  edit room: Int,
  edit trail: ProofOnly<List<Step>>,
  id: NodeId,
  filling: Filling,
) {
  claim nodes
    == (old nodes).with_item_at(id, Node { ..old nodes[id], content: filling.content })
      + filling.fields.map(field => Node { type_id: field.type_id })
  claim room == old room - filling.own_size and trail == old trail + [filling.step_at(id)]

  nodes[id].content = filling.content
  for field in filling.fields { nodes.push(Node { type_id: field.type_id }) }
  trail = proof_only(trail + [filling.step_at(id)])
  room -= filling.own_size
}
