// Why a Census's counts are those of `ways_to_fill`, whichever bags it has kept.

part of census

// Lists each type as many times as its count says.
spec fn spread(counts: [Size]) -> [Int] {
  if counts.size == 0 { return [] }
  last = counts.size - 1
  spread(counts[..last]) + copies(last, counts[last])
}

spec fn copies(id: Int, count: Int) -> [Int] {
  decreases count

  if count <= 0 { [] } else { copies(id, count - 1) + [id] }
}

proof fn no_counts_spread_to_nothing(counts: [Size]) {
  require every count in counts { count == 0 }
  claim spread(counts).size == 0

  if counts.size > 0 { no_counts_spread_to_nothing(counts[..counts.size - 1]) }
}

spec fn has_one_more(larger: [Size], smaller: [Size], type_id: Int) -> Bool {
  0 <= type_id < smaller.size
    and larger.size == smaller.size
    and larger[type_id] == smaller[type_id] + 1
    and every id in 0..smaller.size { id == type_id or larger[id] == smaller[id] }
}

// True if `part` has the counts of the types before `type_id`, and then just `count` of that one.
spec fn has_part_of(part: [Size], whole: [Size], type_id: Int, count: Int) -> Bool {
  part.size == whole.size and every id in 0..whole.size {
    part[id] == if id < type_id { Int(whole[id]) } else if id == type_id { count } else { 0 }
  }
}

proof fn one_more_count_is_one_more_hole(larger: [Size], smaller: [Size], type_id: Int) {
  require has_one_more(larger, smaller, type_id)
  claim is_permutation(spread(larger), spread(smaller) + [type_id])
}

spec fn counts_each_type(values: [Series], types: [Type], size: Int) -> Bool {
  values.size == types.size and every id in 0..types.size { values[id].counts(types, [id], size) }
}

spec fn is_well_linked(bags: [Bag], id: Int, type_count: Int) -> Bool {
  if not 0 <= id < bags.size { return false }
  bag = bags[id]
  has_origin = match bag.origin {
    some((earlier, type_id)) =>
      earlier < id and has_one_more(bag.holes, bags[earlier].holes, type_id)
    none => every count in bag.holes { count == 0 }
  }

  has_origin
    and bag.holes.size == type_count
    and every type_id, link in bag.larger {
      if link is some(other) {
        other < bags.size and has_one_more(bags[other].holes, bag.holes, type_id)
      }
    }
    and every type_id, link in bag.smaller {
      if link is some(other) {
        other < bags.size and has_one_more(bag.holes, bags[other].holes, type_id)
      }
    }
}

spec fn are_well_linked(bags: [Bag], type_count: Int) -> Bool {
  bags.size > 0 and every id in 0..bags.size { is_well_linked(bags, id, type_count) }
}

spec fn differ_only_in_ways(a: [Bag], b: [Bag]) -> Bool {
  a.size == b.size and every id in 0..a.size {
    a[id].holes == b[id].holes
      and a[id].origin == b[id].origin
      and a[id].larger == b[id].larger
      and a[id].smaller == b[id].smaller
  }
}

internal proof fn first_bag_is_empty(census: Census) {
  claim census.has_bag(no_holes) and census.holes_in(no_holes) == []

  no_counts_spread_to_nothing(census.bags[0].holes)
}

// Counts the pairs of this total size whose left thing is smaller than `end`.
spec fn pairs_below(left: Series, right: Series, size: Int, end: Int) -> Int {
  decreases end

  if end <= 0 { return 0 }
  pairs_below(left, right, size, end - 1) + left.term(end - 1) * right.term(size - (end - 1))
}

proof fn zero_terms_add_no_pairs(left: Series, right: Series, size: Int, start: Int, end: Int) {
  require 0 <= start <= end,
    start == end or start >= left.terms.size or end <= size + 1 - right.terms.size
  decreases end - start
  claim pairs_below(left, right, size, end) == pairs_below(left, right, size, start)

  if start < end { zero_terms_add_no_pairs(left, right, size, start, end - 1) }
}

proof fn pairs_are_shares(
  types: [Type],
  left: Series,
  a: [Int],
  right: Series,
  b: [Int],
  known: Int,
  size: Int,
  end: Int,
) {
  require left.counts(types, a, known),
    right.counts(types, b, known),
    0 <= end <= size + 1,
    size <= known
  claim pairs_below(left, right, size, end)
    == range_list(0, end).sum(share => meaning.ways_with_share(types, a, b, size, share))

  if end > 0 {
    pairs_are_shares(types, left, a, right, b, known, size, end - 1)
  }
}

proof fn pairs_count_a_larger_bag(
  types: [Type],
  bag: Bag,
  values: Series,
  type_id: Int,
  holes: [Size],
  known: Int,
  size: Int,
) {
  require bag.ways.counts(types, spread(bag.holes), known), values.counts(types, [type_id], known)
  require has_one_more(holes, bag.holes, type_id), 0 <= size <= known
  claim pairs_below(bag.ways, values, size, size + 1) == ways_to_fill(types, spread(holes), size)

  pairs_are_shares(types, bag.ways, spread(bag.holes), values, [type_id], known, size, size + 1)
  meaning.joined_holes_share_the_room(types, spread(bag.holes), [type_id], size)
  one_more_count_is_one_more_hole(holes, bag.holes, type_id)
  meaning.order_of_holes_is_ignored(types, spread(holes), spread(bag.holes) + [type_id], size)
}

// Counts the values whose alternative comes before `end`, and whose fields take up `room`.
spec fn ways_below_choice(types: [Type], id: Int, end: Int, room: Int) -> Int {
  range_list(0, end)
    .sum(choice => ways_to_fill(types, meaning.field_types(types, id, choice), room))
}
