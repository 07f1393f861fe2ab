// Why an Input's answers are true of every value that it stands for.

part of input

spec fn Input.at_node(self, tree: Tree, node: Int) -> Tree {
  parts = parts_of(tree, @family.trail)
  if 0 <= node < parts.size { parts[node] } else { tree }
}

spec fn Input.type_at(self, node: Int) -> Int {
  if 0 <= node < @family.nodes.size { @family.nodes[node].type_id } else { -1 }
}

// True if a node is filled with a value's own choice, and its fields' nodes have that one's fields.
spec fn Input.shows(self, tree: Tree, node: Int) -> Bool {
  if not 0 <= node < @family.nodes.size { return false }

  part = @at_node(tree, node)
  case = case_at(@schema.types, @type_at(node), part.choice)
  match @family.nodes[node].content {
    :hole => false
    :number(number) => case is none and number == part.choice
    :case(index, first_field) => index == part.choice
      and case is some(own)
      and part.fields.size == own.fields.size
      and every at in 0..own.fields.size {
        first_field + at < @family.nodes.size
          and @at_node(tree, first_field + at) == part.fields[at]
          and @type_at(first_field + at) == own.fields[at].type_id
      }
  }
}

proof fn nodes_show_each_value(input: Input, tree: Tree, node: Int) {
  require input.stands_for(tree), 0 <= node < input.family.nodes.size
  require input.family.nodes[node].content is not :hole
  claim input.shows(tree, node)

  (types, slots) = (input.schema.types, trail.slots_of(input.schema, input.family.trail))
  trail.value_within_fits(input.schema, input.size(), input.family.trail, tree)
  trail.fields_have_their_slots(input.schema, input.family.trail, node)
  prove shows_slot(types, input.family.nodes[node], slots[node])
  prove meaning.has_type(types, slots[node].type_id, input.at_node(tree, node))
}

// True if this is an earlier Input with some more filled in.
spec fn Input.narrows(self, earlier: Input) -> Bool {
  identical(@schema, earlier.schema)
    and @size() == earlier.size()
    and earlier.family.trail.is_prefix_of(@family.trail)
}

proof fn narrowing_keeps_parts(later: Input, earlier: Input) {
  require later.narrows(earlier)
  claim every node in 0..earlier.family.nodes.size { later.type_at(node) == earlier.type_at(node) }
  claim every tree: Tree {
    if later.stands_for(tree) {
      earlier.stands_for(tree) and every node in 0..earlier.family.nodes.size {
        later.at_node(tree, node) == earlier.at_node(tree, node)
      }
    }
  } by {
    trail.later_steps_keep_parts(earlier.schema, tree, earlier.family.trail, later.family.trail)
    trail.value_within_fits(earlier.schema, earlier.size(), earlier.family.trail, tree)
  }

  trail.later_steps_keep_types(later.schema, earlier.family.trail, later.family.trail)
}
