// Why a Census's counts are those of `ways_to_fill`, whichever bags it has kept.

part of census

// Lists each type as many times as its count says.
spec fn spread(counts: [Size]) -> [Int] {
  if counts.size == 0 { return [] }
  last = counts.size - 1
  spread(counts[..last]) + copies(last, counts[last])
}

spec fn copies(id: Int, count: Int) -> [Int] {
  decreases count

  if count <= 0 { [] } else { copies(id, count - 1) + [id] }
}

proof fn no_counts_spread_to_nothing(counts: [Size]) {
  require every count in counts { count == 0 }
  claim spread(counts).size == 0

  if counts.size > 0 { no_counts_spread_to_nothing(counts[..counts.size - 1]) }
}

spec fn has_one_more(larger: [Size], smaller: [Size], type_id: Int) -> Bool {
  0 <= type_id < smaller.size
    and larger.size == smaller.size
    and larger[type_id] == smaller[type_id] + 1
    and every id in 0..smaller.size { id == type_id or larger[id] == smaller[id] }
}

spec fn is_sum_of(whole: [Size], left: [Size], right: [Size]) -> Bool {
  left.size == whole.size
    and right.size == whole.size
    and every id in 0..whole.size { whole[id] == left[id] + right[id] }
}

// True if `part` has the counts of the types in `start..end`, and no others.
spec fn is_part_of(part: [Size], whole: [Size], start: Int, end: Int) -> Bool {
  part.size == whole.size and every id in 0..whole.size {
    part[id] == if start <= id < end { Int(whole[id]) } else { 0 }
  }
}

spec fn has_only(counts: [Size], type_id: Int, count: Int) -> Bool {
  every id in 0..counts.size {
    counts[id] == if id == type_id { count } else { 0 }
  }
}

proof fn copies_add_up(id: Int, a: Int, b: Int) {
  require a >= 0, b >= 0
  decreases b
  claim copies(id, a + b) == copies(id, a) + copies(id, b)

  if b > 0 { copies_add_up(id, a, b - 1) }
}

proof fn summed_counts_are_joined_holes(whole: [Size], left: [Size], right: [Size]) {
  require is_sum_of(whole, left, right)
  claim is_permutation(spread(whole), spread(left) + spread(right))

  if whole.size == 0 { return }
  last = whole.size - 1
  summed_counts_are_joined_holes(whole[..last], left[..last], right[..last])
  copies_add_up(last, left[last], right[last])
}

proof fn one_more_count_is_one_more_hole(larger: [Size], smaller: [Size], type_id: Int) {
  require has_one_more(larger, smaller, type_id)
  claim is_permutation(spread(larger), spread(smaller) + [type_id])
}

spec fn counts_each_type(values: [Series], types: [Type], size: Int) -> Bool {
  values.size == types.size and every id in 0..types.size { values[id].counts(types, [id], size) }
}

// True if an origin gives these holes, and only names bags that come before `id`.
spec fn comes_from(holes: [Size], origin: Origin, bags: [Bag], id: Int) -> Bool {
  id <= bags.size and match origin {
    :empty => every count in holes { count == 0 }
    :added(earlier, type_id) => earlier < id and has_one_more(holes, bags[earlier].holes, type_id)
    :joined(left, right) =>
      left < id and right < id and is_sum_of(holes, bags[left].holes, bags[right].holes)
  }
}

spec fn is_well_linked(bags: [Bag], id: Int, type_count: Int) -> Bool {
  if not 0 <= id < bags.size { return false }
  bag = bags[id]
  comes_from(bag.holes, bag.origin, bags, id)
    and bag.holes.size == type_count
    and every type_id, link in bag.larger {
      if link is some(other) {
        other < bags.size and has_one_more(bags[other].holes, bag.holes, type_id)
      }
    }
    and every type_id, link in bag.smaller {
      if link is some(other) {
        other < bags.size and has_one_more(bag.holes, bags[other].holes, type_id)
      }
    }
}

spec fn are_well_linked(bags: [Bag], type_count: Int) -> Bool {
  bags.size > 0 and every id in 0..bags.size { is_well_linked(bags, id, type_count) }
}

spec fn differ_only_in_ways(a: [Bag], b: [Bag]) -> Bool {
  a.size == b.size and every id in 0..a.size {
    a[id].holes == b[id].holes
      and a[id].origin == b[id].origin
      and a[id].larger == b[id].larger
      and a[id].smaller == b[id].smaller
  }
}

internal proof fn first_bag_is_empty(census: Census) {
  claim census.has_bag(no_holes) and census.holes_in(no_holes) == []

  no_counts_spread_to_nothing(census.bags[0].holes)
}

// Counts the pairs of this total size whose left thing is smaller than `end`.
spec fn pairs_below(left: Series, right: Series, size: Int, end: Int) -> Int {
  decreases end

  if end <= 0 { return 0 }
  pairs_below(left, right, size, end - 1) + left.term(end - 1) * right.term(size - (end - 1))
}

proof fn zero_terms_add_no_pairs(left: Series, right: Series, size: Int, start: Int, end: Int) {
  require 0 <= start <= end,
    start == end or start >= left.terms.size or end <= size + 1 - right.terms.size
  decreases end - start
  claim pairs_below(left, right, size, end) == pairs_below(left, right, size, start)

  if start < end { zero_terms_add_no_pairs(left, right, size, start, end - 1) }
}

proof fn pairs_are_shares(
  types: [Type],
  left: Series,
  a: [Int],
  right: Series,
  b: [Int],
  known: Int,
  size: Int,
  end: Int,
) {
  require left.counts(types, a, known),
    right.counts(types, b, known),
    0 <= end <= size + 1,
    size <= known
  claim pairs_below(left, right, size, end)
    == range_list(0, end).sum(share => meaning.ways_with_share(types, a, b, size, share))

  if end > 0 {
    pairs_are_shares(types, left, a, right, b, known, size, end - 1)
  }
}

proof fn pairs_count_joined_holes(
  types: [Type],
  left: Series,
  a: [Int],
  right: Series,
  b: [Int],
  holes: [Int],
  known: Int,
  size: Int,
) {
  require left.counts(types, a, known), right.counts(types, b, known)
  require is_permutation(holes, a + b), 0 <= size <= known
  claim pairs_below(left, right, size, size + 1) == ways_to_fill(types, holes, size)

  pairs_are_shares(types, left, a, right, b, known, size, size + 1)
  meaning.joined_holes_share_the_room(types, a, b, size)
  meaning.order_of_holes_is_ignored(types, holes, a + b, size)
}

spec fn ways_from_origin(bags: [Bag], values: [Series], origin: Origin, size: Int) -> Int {
  match origin {
    :empty => if size == 0 { 1 } else { 0 }
    :added(earlier, type_id) if earlier < bags.size and type_id < values.size =>
      pairs_below(bags[earlier].ways, values[type_id], size, size + 1)
    :joined(left, right) if left < bags.size and right < bags.size =>
      pairs_below(bags[left].ways, bags[right].ways, size, size + 1)
    else => 0
  }
}

proof fn origin_counts_its_bag(
  types: [Type],
  bags: [Bag],
  values: [Series],
  origin: Origin,
  holes: [Size],
  id: Int,
  known: Int,
  size: Int,
) {
  require comes_from(holes, origin, bags, id), holes.size == types.size, 0 <= size <= known
  require counts_each_type(values, types, known)
  require every done in 0..id {
    bags[done].ways.counts(types, spread(bags[done].holes), known)
  }

  claim ways_from_origin(bags, values, origin, size) == ways_to_fill(types, spread(holes), size)

  match origin {
    :empty => no_counts_spread_to_nothing(holes)
    :added(earlier, type_id) => {
      (bag, more) = (bags[earlier], values[type_id])
      one_more_count_is_one_more_hole(holes, bag.holes, type_id)
      pairs_count_joined_holes(
        types,
        bag.ways,
        spread(bag.holes),
        more,
        [type_id],
        spread(holes),
        known,
        size,
      )
    }
    :joined(left, right) => {
      (a, b) = (bags[left], bags[right])
      summed_counts_are_joined_holes(holes, a.holes, b.holes)
      pairs_count_joined_holes(
        types,
        a.ways,
        spread(a.holes),
        b.ways,
        spread(b.holes),
        spread(holes),
        known,
        size,
      )
    }
  }
}

// Counts the values whose alternative comes before `end`, and whose fields take up `room`.
spec fn ways_below_choice(types: [Type], id: Int, end: Int, room: Int) -> Int {
  range_list(0, end)
    .sum(choice => ways_to_fill(types, meaning.field_types(types, id, choice), room))
}
