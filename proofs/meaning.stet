// Facts about `ways_to_fill`: that it can be worked out a hole at a time, in any order, and that it
// isn't 0 where there are values.

part of meaning

internal spec fn choices(types: [Type], id: Int) -> [Int] {
  range_list(first_choice(types, id), last_choice(types, id) + 1)
}

// Counts the ways in which `left` gets exactly `share` of the room, and `right` gets the rest.
internal spec fn ways_with_share(
  types: [Type],
  left: [Int],
  right: [Int],
  room: Int,
  share: Int,
) -> Int {
  claim result >= 0

  ways_to_fill(types, left, share) * ways_to_fill(types, right, room - share)
}

internal spec fn ways_to_share(types: [Type], left: [Int], right: [Int], room: Int) -> Int {
  range_list(0, room + 1).sum(share => ways_with_share(types, left, right, room, share))
}

internal proof fn first_hole_takes_a_choice(types: [Type], id: Int, rest: [Int], room: Int) {
  claim ways_to_fill(types, [id] + rest, room) == choices(types, id).sum(
    choice => ways_to_fill(
      types,
      field_types(types, id, choice) + rest,
      room - choice_size(types, id, choice),
    )
  )

  prove every choice in choices(types, id) {
    ways_with_choice(types, id, choice, rest, room) == ways_to_fill(
      types,
      field_types(types, id, choice) + rest,
      room - choice_size(types, id, choice),
    )
  }
}

proof fn share_takes_a_choice(
  types: [Type],
  id: Int,
  left: [Int],
  right: [Int],
  room: Int,
  share: Int,
) {
  claim ways_with_share(types, [id] + left, right, room, share) == choices(types, id).sum(
    choice => ways_with_share(
      types,
      field_types(types, id, choice) + left,
      right,
      room - choice_size(types, id, choice),
      share - choice_size(types, id, choice),
    )
  )

  first_hole_takes_a_choice(types, id, left, share)
  sum_scaled(
    choices(types, id),
    ways_to_fill(types, right, room - share),
    choice => ways_to_fill(
      types,
      field_types(types, id, choice) + left,
      share - choice_size(types, id, choice),
    ),
    choice => ways_with_share(
      types,
      field_types(types, id, choice) + left,
      right,
      room - choice_size(types, id, choice),
      share - choice_size(types, id, choice),
    ),
  )
}

proof fn shares_shift(types: [Type], left: [Int], right: [Int], room: Int, end: Int, offset: Int) {
  require end >= 0, offset >= 0
  claim range_list(0, end).sum(share => ways_with_share(types, left, right, room, share - offset))
    == range_list(0, end - offset).sum(share => ways_with_share(types, left, right, room, share))

  if end > 0 { shares_shift(types, left, right, room, end - 1, offset) }
}

proof fn empty_left_takes_no_share(types: [Type], right: [Int], room: Int, end: Int) {
  require end >= 0
  claim range_list(0, end + 1).sum(share => ways_with_share(types, [], right, room, share))
    == ways_to_fill(types, right, room)

  if end > 0 { empty_left_takes_no_share(types, right, room, end - 1) }
}

internal proof fn joined_holes_share_the_room(types: [Type], left: [Int], right: [Int], room: Int) {
  decreases max(room + 1, 0)
  claim ways_to_fill(types, left + right, room) == ways_to_share(types, left, right, room)

  if room < 0 { return }
  if left.size == 0 {
    empty_left_takes_no_share(types, right, room, room)
    return
  }

  (id, rest) = (left[0], left[1..])
  prove left == [id] + rest and left + right == [id] + (rest + right)
  first_hole_takes_a_choice(types, id, rest + right, room)
  prove every choice in choices(types, id) {
    ways_to_fill(
      types,
      field_types(types, id, choice) + (rest + right),
      room - choice_size(types, id, choice),
    )
      == range_list(0, room + 1).sum(
        share => ways_with_share(
          types,
          field_types(types, id, choice) + rest,
          right,
          room - choice_size(types, id, choice),
          share - choice_size(types, id, choice),
        )
      )
  } by {
    joined_holes_share_the_room(
      types,
      field_types(types, id, choice) + rest,
      right,
      room - choice_size(types, id, choice),
    )
    shares_shift(
      types,
      field_types(types, id, choice) + rest,
      right,
      room - choice_size(types, id, choice),
      room + 1,
      choice_size(types, id, choice),
    )
  }

  prove every share in range_list(0, room + 1) {
    ways_with_share(types, left, right, room, share) == choices(types, id).sum(
      choice => ways_with_share(
        types,
        field_types(types, id, choice) + rest,
        right,
        room - choice_size(types, id, choice),
        share - choice_size(types, id, choice),
      )
    )
  } by {
    share_takes_a_choice(types, id, rest, right, room, share)
  }

  sum_by_rows_or_columns(
    choices(types, id),
    range_list(0, room + 1),
    (choice, share) => ways_with_share(
      types,
      field_types(types, id, choice) + rest,
      right,
      room - choice_size(types, id, choice),
      share - choice_size(types, id, choice),
    ),
    choice => ways_to_fill(
      types,
      field_types(types, id, choice) + (rest + right),
      room - choice_size(types, id, choice),
    ),
    share => ways_with_share(types, left, right, room, share),
  )
}

proof fn shares_mirror(types: [Type], left: [Int], right: [Int], room: Int, end: Int) {
  require 0 <= end <= room + 1
  claim range_list(0, end).sum(share => ways_with_share(types, left, right, room, share))
    == range_list(room + 1 - end, room + 1)
      .sum(share => ways_with_share(types, right, left, room, share))

  if end > 0 { shares_mirror(types, left, right, room, end - 1) }
}

proof fn holes_can_rotate(types: [Type], left: [Int], right: [Int], room: Int) {
  claim ways_to_fill(types, left + right, room) == ways_to_fill(types, right + left, room)

  if room < 0 { return }
  joined_holes_share_the_room(types, left, right, room)
  shares_mirror(types, left, right, room, room + 1)
}

proof fn hole_can_move_to_the_front(types: [Type], holes: [Int], at: Int, room: Int) {
  require 0 <= at < holes.size
  claim ways_to_fill(types, holes, room)
    == ways_to_fill(types, [holes[at]] + (holes[at + 1..] + holes[..at]), room)

  holes_can_rotate(types, holes[..at], holes[at..], room)
}

internal proof fn order_of_holes_is_ignored(types: [Type], a: [Int], b: [Int], room: Int) {
  require is_permutation(a, b)
  decreases max(room, 0)
  claim ways_to_fill(types, a, room) == ways_to_fill(types, b, room)

  if a.size == 0 or room <= 0 { return }

  id = a[0]
  at = b.find(id) else 0
  (rest_of_a, rest_of_b) = (a[1..], b[at + 1..] + b[..at])
  prove a == [id] + rest_of_a and b == b[..at] + [id] + b[at + 1..]
  hole_can_move_to_the_front(types, b, at, room)
  first_hole_takes_a_choice(types, id, rest_of_a, room)
  first_hole_takes_a_choice(types, id, rest_of_b, room)
  prove every choice in choices(types, id) {
    ways_to_fill(
      types,
      field_types(types, id, choice) + rest_of_a,
      room - choice_size(types, id, choice),
    )
      == ways_to_fill(
        types,
        field_types(types, id, choice) + rest_of_b,
        room - choice_size(types, id, choice),
      )
  } by {
    order_of_holes_is_ignored(
      types,
      field_types(types, id, choice) + rest_of_a,
      field_types(types, id, choice) + rest_of_b,
      room - choice_size(types, id, choice),
    )
  }
}

internal spec fn have_types(types: [Type], ids: [Int], trees: [Tree]) -> Bool {
  trees.size == ids.size and every at in 0..ids.size { has_type(types, ids[at], trees[at]) }
}

internal spec fn total_size(trees: [Tree]) -> Int {
  claim result >= trees.size

  trees.sum(tree => size_of(tree))
}

internal proof fn values_are_counted(types: [Type], holes: [Int], trees: [Tree]) {
  require have_types(types, holes, trees)
  decreases total_size(trees)
  claim ways_to_fill(types, holes, total_size(trees)) > 0

  if holes.size == 0 { return }
  (id, tree) = (holes[0], trees[0])
  values_are_counted(
    types,
    field_types(types, id, tree.choice) + holes[1..],
    tree.fields + trees[1..],
  )
  first_hole_takes_a_choice(types, id, holes[1..], total_size(trees))
  prove holes == [id] + holes[1..]
  prove choices(types, id)[tree.choice - first_choice(types, id)] == tree.choice
}

internal proof fn numbers_multiply_the_ways(types: [Type], id: Int, rest: [Int], room: Int) {
  require 0 <= id < types.size, types[id].shape is :numbers(_, _)
  claim ways_to_fill(types, [id] + rest, room)
    == choices(types, id).size * ways_to_fill(types, rest, room - 1)

  first_hole_takes_a_choice(types, id, rest, room)
}

internal proof fn growing_numbers_are_counted_by_size(
  types: [Type],
  id: Int,
  anchors: [Int],
  size: Int,
) {
  require anchors_of(types, id) == anchors, size >= 1
  claim ways_to_fill(types, [id], size)
    == choices(types, id).count(number => growing_size(anchors, number) == size)

  prove every number in choices(types, id) {
    ways_to_fill(types, field_types(types, id, number) + [], size - choice_size(types, id, number))
      == if growing_size(anchors, number) == size { 1 } else { 0 }
  }
}

internal spec data Row { trees: List<Tree> }

internal spec fn fills_exactly(types: [Type], holes: [Int], room: Int, row: Row) -> Bool {
  have_types(types, holes, row.trees) and total_size(row.trees) == room
}

// Returns the row whose first value has this choice, and takes the first `count` values as its
// fields.
spec fn Row.under(self, choice: Int, own_size: Int, count: Int) -> Row {
  if not 0 <= count <= @trees.size { return self }
  Row { trees: [Tree { choice, own_size, fields: @trees[..count] }] + @trees[count..] }
}

internal proof fn counted_ways_have_values(types: [Type], holes: [Int], room: Int) {
  require ways_to_fill(types, holes, room) > 0
  decreases max(room, 0)
  claim any row: Row { fills_exactly(types, holes, room, row) }

  if holes.size == 0 { return }

  (id, rest) = (holes[0], holes[1..])
  first_hole_takes_a_choice(types, id, rest, room)
  prove holes == [id] + rest
  choice = choices(types, id).first_where(
    each => ways_to_fill(
      types,
      field_types(types, id, each) + rest,
      room - choice_size(types, id, each),
    ) > 0
  ) else 0
  fields = field_types(types, id, choice)
  counted_ways_have_values(types, fields + rest, room - choice_size(types, id, choice))
  prove every row: Row {
    if fills_exactly(types, fields + rest, room - choice_size(types, id, choice), row) {
      fills_exactly(
        types,
        holes,
        room,
        row.under(choice, choice_size(types, id, choice), fields.size),
      )
    }
  }
}

internal proof fn none_larger_counts_none(types: [Type], id: Int, size: Int) {
  claim every limit: Size {
    if limit < size and has_none_larger(types, id, limit) { ways_to_fill(types, [id], size) == 0 }
  }

  if ways_to_fill(types, [id], size) > 0 { counted_ways_have_values(types, [id], size) }
}
