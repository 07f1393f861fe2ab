// What the claims mean by a value and its size. None of this is built, and none of it uses the code
// that counts or searches.

part proofs/meaning

import ./schema { Case, Type }
import ./value { Value }

// A value. Its choice is a number, or the position of an alternative. `has_type` says what the size
// of that choice has to be.
internal spec data Tree { choice: Int, own_size: Int, fields: List<Tree> }

internal spec fn size_of(tree: Tree) -> Int {
  claim result >= 1

  max(1, tree.own_size) + tree.fields.sum(field => size_of(field))
}

// A type's choices run from the first of these to the last, including both.
internal spec fn first_choice(types: [Type], id: Int) -> Int {
  each = types.get(id) else return 0
  match each.shape {
    :numbers(low, _) => low
    :growing(range) => range.low
    :cases(_) => 0
  }
}

internal spec fn last_choice(types: [Type], id: Int) -> Int {
  each = types.get(id) else return -1
  match each.shape {
    :numbers(_, high) => high
    :growing(range) => range.high
    :cases(cases) => cases.size - 1
  }
}

internal spec fn is_choice(types: [Type], id: Int, choice: Int) -> Bool {
  first_choice(types, id) <= choice <= last_choice(types, id)
}

// Returns the size of a number, or of an alternative without its fields.
internal spec fn choice_size(types: [Type], id: Int, choice: Int) -> Int {
  claim result >= 1

  if anchors_of(types, id) is some(anchors) { growing_size(anchors, choice) } else { 1 }
}

internal spec fn is_tried_before(types: [Type], id: Int, a: Int, b: Int) -> Bool {
  if anchors_of(types, id) is some(anchors) { grows_before(anchors, a, b) } else { a < b }
}

// Only a growing range has them.
internal spec fn anchors_of(types: [Type], id: Int) -> List<Int>? {
  if types.get(id) is some(each) and each.shape is :growing(range) { range.anchors } else { none }
}

// Returns the alternative that a choice stands for. A number has none.
internal spec fn case_at(types: [Type], id: Int, choice: Int) -> Case? {
  each = types.get(id) else return none
  :cases(cases) = each.shape else return none
  if 0 <= choice < cases.size { cases[choice] } else { none }
}

internal spec fn field_types(types: [Type], id: Int, choice: Int) -> [Int] {
  if case_at(types, id, choice) is some(case) { case_types(case) } else { [] }
}

internal spec fn case_types(case: Case) -> [Int] { case.fields.map(field => Int(field.type_id)) }

internal spec fn has_type(types: [Type], id: Int, tree: Tree) -> Bool {
  wanted = field_types(types, id, tree.choice)
  is_choice(types, id, tree.choice)
    and tree.own_size == choice_size(types, id, tree.choice)
    and tree.fields.size == wanted.size
    and every at in 0..wanted.size { has_type(types, wanted[at], tree.fields[at]) }
}

internal spec fn has_a_value(types: [Type], id: Int) -> Bool {
  any tree: Tree { has_type(types, id, tree) }
}

internal spec fn has_none_larger(types: [Type], id: Int, size: Int) -> Bool {
  every tree: Tree {
    if has_type(types, id, tree) { size_of(tree) <= size }
  }
}

// Counts the ways to give each hole a value of its type, with sizes that add up to `room`. The
// first hole takes one of its choices, which uses up its size and has a hole for each of its
// fields.
internal spec fn ways_to_fill(types: [Type], holes: [Int], room: Int) -> Int {
  decreases (room, 1)
  claim result >= 0

  if holes.size == 0 or room <= 0 {
    return if holes.size == 0 and room == 0 { 1 } else { 0 }
  }

  range_list(first_choice(types, holes[0]), last_choice(types, holes[0]) + 1)
    .sum(choice => ways_with_choice(types, holes[0], choice, holes[1..], room))
}

internal spec fn ways_with_choice(
  types: [Type],
  id: Int,
  choice: Int,
  rest: [Int],
  room: Int,
) -> Int {
  decreases (room, 0)
  claim result >= 0

  if room <= 0 { return 0 }
  ways_to_fill(types, field_types(types, id, choice) + rest, room - choice_size(types, id, choice))
}

// True if a Value is the one that a Tree stands for.
internal spec fn is_written_as(types: [Type], id: Int, tree: Tree, value: Value) -> Bool {
  match value {
    :number(number) => case_at(types, id, tree.choice) is none and number == tree.choice
    :alternative(name, fields) => {
      case = case_at(types, id, tree.choice) else return false
      name == case.name
        and fields.size == case.fields.size
        and tree.fields.size == case.fields.size
        and every at in 0..fields.size {
          is_written_as(types, case.fields[at].type_id, tree.fields[at], fields[at])
        }
    }
  }
}

internal spec fn gap(a: Int, b: Int) -> Int { max(a - b, b - a) }

// Returns the position of the anchor that a growing number belongs to.
internal spec fn nearest_anchor(anchors: [Int], number: Int) -> Int {
  claim anchors.size == 0 or 0 <= result < anchors.size

  // No anchor is nearer, and none that's listed earlier is as near.
  claim every at in 0..anchors.size {
    gap(number, anchors[result]) < gap(number, anchors[at])
      or (gap(number, anchors[result]) == gap(number, anchors[at]) and result <= at)
  }

  if anchors.size <= 1 { return 0 }
  last = anchors.size - 1
  earlier = nearest_anchor(anchors[..last], number)
  if gap(number, anchors[last]) < gap(number, anchors[earlier]) { last } else { earlier }
}

internal spec fn anchor_distance(anchors: [Int], number: Int) -> Int {
  if anchors.size == 0 { 0 } else { gap(number, anchors[nearest_anchor(anchors, number)]) }
}

internal spec fn binary_digits(number: Int) -> Int {
  decreases number
  claim result >= 0

  if number <= 0 { 0 } else { 1 + binary_digits(number / 2) }
}

internal spec fn growing_size(anchors: [Int], number: Int) -> Int {
  claim result >= 1

  1 + binary_digits(anchor_distance(anchors, number))
}

// Growing numbers go by distance, then by anchor, and then above before below.
internal spec fn grows_before(anchors: [Int], a: Int, b: Int) -> Bool {
  if anchor_distance(anchors, a) != anchor_distance(anchors, b) {
    anchor_distance(anchors, a) < anchor_distance(anchors, b)
  } else if nearest_anchor(anchors, a) != nearest_anchor(anchors, b) {
    nearest_anchor(anchors, a) < nearest_anchor(anchors, b)
  } else {
    a > b
  }
}
