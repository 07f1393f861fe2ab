// Counts values without building them.
//
// The number of ways to complete a partial value depends only on the types of its holes, and on
// how much of its size is left for them. Call those types, in no order, a *bag*. A search usually
// meets the same few bags over and over, so each bag's counts are kept and looked up.

part proofs/census

import big { Nat }
import ./meaning { case_types, ways_to_fill }
import ./schema { Case, Schema, Type, TypeId }

// A count for each size, from 0. Zeros at the end aren't stored, so that the work on a type with
// few values doesn't grow with the size.
type Series { terms: List<Nat> = [] }

fn Series.at(self, size: Int) -> Nat {
  claim result.value() == @term(size)

  @terms.get(size) else Nat.zero()
}

spec fn Series.term(self, size: Int) -> Int {
  if 0 <= size < @terms.size { @terms[size].value() } else { 0 }
}

// True if a series has the ways to fill some holes, for each size up to `last_size` and no further.
spec fn Series.counts(self, types: [Type], holes: [Int], last_size: Int) -> Bool {
  @terms.size <= last_size + 1
    and every size in 0..last_size + 1 { @term(size) == ways_to_fill(types, holes, size) }
}

// Sets the count of a size that's larger than any set before.
fn Series.add_term(edit self, size: Size, take count: Nat) {
  require size >= @terms.size
  claim @terms.size <= size + 1 and @term(size) == count.value()
  claim every earlier in 0..size { @term(earlier) == (old self).term(earlier) }

  if count.is_zero() { return }
  @terms.grow_to(size, Nat.zero())
  @terms.push(count)
}

// Counts the pairs of one thing from each series whose sizes add up to `size`.
fn count_pairs(left: Series, right: Series, size: Size) -> Nat {
  claim result.value() == pairs_below(left, right, size, size + 1)

  var total = Nat.zero()
  start = max(0, size + 1 - right.terms.size)
  end = max(start, min(size + 1, left.terms.size))

  // Nothing is lost below the start, or from the end on.
  proof zero_terms_add_no_pairs(left, right, size, 0, start)
  proof zero_terms_add_no_pairs(left, right, size, end, size + 1)
  for left_size in start..end {
    // The total is that of the pairs whose left thing is smaller than this.
    invariant total.value() == pairs_below(left, right, size, left_size)

    (a, b) = (left.terms[left_size], right.terms[size - left_size])
    if not a.is_zero() and not b.is_zero() { total = total.add(a.mul(b)) }
  }

  total
}

// A position in a Census's bags.
internal type BagId = Size

internal const no_holes: BagId = 0

// How a bag was made from earlier ones, and so how its counts follow from theirs.
type Origin = empty | added(BagId, TypeId) | joined(BagId, BagId)

type Bag {
  // How many holes it has of each type.
  holes: List<Size>,
  origin: Origin,
  // The ways to fill all of its holes, by their total size.
  ways: Series,
  // For each type, the bag that has one more or one fewer hole of it, once that's been asked for.
  larger: List<BagId?>,
  smaller: List<BagId?>,
}

fn Bag.new(take holes: List<Size>, origin: Origin, take ways: Series) -> Bag {
  unknown = List<BagId?>.filled(holes.size, none)
  Bag { holes, origin, ways, larger: unknown, smaller: unknown }
}

fn Bag.empty(type_count: Size) -> Bag {
  Bag.new(List.filled(type_count, 0), :empty, Series { terms: [Nat.from_u64(1)] })
}

internal type Census {
  internal readonly schema: read Schema,
  // Every series is known up to and including this size.
  internal readonly size: Size,
  // The values of each type, by size.
  values: List<Series>,
  bags: List<Bag>,
  ids: Map<List<Size>, BagId>,
}
  // No count is ever wrong or out of date, and no link leads to the wrong bag.
  claim counts_each_type(@values, @schema.types, @size)
  claim every bag in @bags { bag.ways.counts(@schema.types, spread(bag.holes), @size) }
  claim are_well_linked(@bags, @schema.types.size)
  claim every holes, id in @ids { id < @bags.size and @bags[id].holes == holes }
  claim every method { identical(@schema, old @schema) }
  claim every method except [grow] { @size == old @size }
  // An id goes on meaning the same holes until the bags are cleared out.
  claim every method except [keep_only] { @keeps_bags_of(old self) }

// Returns the types of a bag's holes.
internal spec fn Census.holes_in(self, bag: Int) -> [Int] {
  if 0 <= bag < @bags.size { spread(@bags[bag].holes) } else { [] }
}

internal spec fn Census.has_bag(self, bag: Int) -> Bool { 0 <= bag < @bags.size }

// True if a bag has just these holes, in any order.
internal spec fn Census.is_bag_of(self, bag: Int, holes: [Int]) -> Bool {
  @has_bag(bag) and is_permutation(@holes_in(bag), holes)
}

internal spec fn Census.keeps_bags_of(self, earlier: Census) -> Bool {
  @bags.size >= earlier.bags.size
    and every id in 0..earlier.bags.size { @bags[id].holes == earlier.bags[id].holes }
}

// Starts at size 0, which no value has.
internal fn Census.new(schema: Schema) -> Census {
  claim result.size == 0 and identical(result.schema, schema)

  proof no_counts_spread_to_nothing(List.filled(schema.types.size, 0))
  empty = Bag.empty(schema.types.size)
  Census {
    schema,
    size: 0,
    values: List.filled(schema.types.size, Series {}),
    ids: Map.of_pairs([(empty.holes, no_holes)]),
    bags: [empty],
  }
}

// Extends every count to the next size.
internal fn Census.grow(edit self) {
  claim @size == old @size + 1

  size = @size + 1

  // A value's fields are smaller than it is, so this only needs the sizes that are known.
  var counts = List<Nat>()
  for id in 0..@values.size {
    invariant counts.size == id and @size == size - 1 and @keeps_bags_of(old self)

    counts.push(@count_next_size(id))
  }

  extend_values(edit @values, counts, size, proof_only(@schema.types))
  extend_bags(edit @bags, @values, size, proof_only(@schema.types))
  @size = size
}

fn extend_values(
  edit values: List<Series>,
  counts: [Nat],
  size: Size,
  types: ProofOnly<List<Type>>,
) {
  proved require counts_each_type(values, types, size - 1) and counts.size == types.size
  proved require every id in 0..types.size { counts[id].value() == ways_to_fill(types, [id], size) }
  claim counts_each_type(values, types, size)

  for id, count in counts { values[id].add_term(size, count) }
}

// A bag comes after its origin, which has therefore been extended already.
fn extend_bags(edit bags: List<Bag>, values: [Series], size: Size, types: ProofOnly<List<Type>>) {
  proved require size >= 1
    and counts_each_type(values, types, size)
    and are_well_linked(bags, types.size)
  proved require every bag in bags { bag.ways.counts(types, spread(bag.holes), size - 1) }
  claim every bag in bags { bag.ways.counts(types, spread(bag.holes), size) }
  claim differ_only_in_ways(bags, old bags) and are_well_linked(bags, types.size)

  for id in 0..bags.size {
    // The bags before this one have been extended.
    invariant every done in 0..id {
      bags[done].ways.counts(types, spread(bags[done].holes), size)
    }

    // The rest haven't.
    invariant every left in id..bags.size {
      bags[left].ways.counts(types, spread(bags[left].holes), size - 1)
    }

    proof origin_counts_its_bag(
      types,
      bags,
      values,
      bags[id].origin,
      bags[id].holes,
      id,
      size,
      size,
    )
    ways = count_from_origin(bags, values, bags[id].origin, size)
    bags[id].ways.add_term(size, ways)
  }
}

// Counts the ways to fill a bag's holes, from the counts of what it was made of.
fn count_from_origin(bags: [Bag], values: [Series], origin: Origin, size: Size) -> Nat {
  claim result.value() == ways_from_origin(bags, values, origin, size)

  match origin {
    :empty => Nat.from_u64(if size == 0 { 1 } else { 0 })
    :added(earlier, type_id) => count_pairs(bags[earlier].ways, values[type_id], size)
    :joined(left, right) => count_pairs(bags[left].ways, bags[right].ways, size)
  }
}

fn Census.count_next_size(edit self, id: TypeId) -> Nat {
  claim result.value() == ways_to_fill(@schema.types, [id], @size + 1)

  types = @schema.types[..]
  match types[id].shape {
    :numbers(low, high) => {
      proof meaning.numbers_multiply_the_ways(types, id, [], @size + 1)
      if @size == 0 { count_range(low, high) } else { Nat.zero() }
    }
    :growing(range) => {
      proof meaning.growing_numbers_are_counted_by_size(types, id, range.anchors, @size + 1)
      Nat.from_u64(range.count_of_size(@size + 1))
    }
    :cases(cases) => {
      var total = Nat.zero()
      for index, case in cases {
        invariant total.value() == ways_below_choice(types, id, index, @size)

        proof first_bag_is_empty(self)
        fields = @with_fields(no_holes, case)
        proof meaning.order_of_holes_is_ignored(types, @holes_in(fields), case_types(case), @size)
        total = total.add(@ways(fields, @size))
      }

      total
    }
  }
}

fn count_range(low: Int, high: Int) -> Nat {
  claim if low <= high { result.value() == high - low + 1 }

  big.Integer.from_int(high).sub_int(low).add_int(1).magnitude
}

// Returns how many values of the schema's root type have the current size.
internal fn Census.value_count(self) -> Nat {
  claim result.value() == ways_to_fill(@schema.types, [@schema.root], @size)

  @values[@schema.root].at(@size)
}

// Returns the size of a type's smallest values, or the next size if it has none so far.
internal fn Census.smallest_size(self, id: TypeId) -> Size {
  @values[id].terms.find_where(count => not count.is_zero()) else @size + 1
}

// Says which of the `count` sizes from `start` have values of a type. It leaves out those after the
// last size that has any.
internal fn Census.has_values_from(self, id: TypeId, start: Size, count: Size) -> List<Bool> {
  terms = @values[id].terms[..]
  terms[min(start, terms.size)..].first_items(count).map(term => not term.is_zero())
}

// Returns how many ways there are to fill a bag's holes with values whose sizes add up to `room`.
internal fn Census.ways(self, bag: BagId, room: Int) -> Nat {
  require room <= @size
  claim result.value() == ways_to_fill(@schema.types, @holes_in(bag), room)

  @bags[bag].ways.at(room)
}

// Says whether `ways` is more than 0, without copying the number.
internal fn Census.can_fill(self, bag: BagId, room: Int) -> Bool {
  require room <= @size
  claim result == (ways_to_fill(@schema.types, @holes_in(bag), room) > 0)

  @bags[bag].ways.terms.get(room) is some(ways) and not ways.is_zero()
}

// Returns the bag that also has a hole for each of a case's fields.
internal fn Census.with_fields(edit self, bag: BagId, case: Case) -> BagId {
  require bag < @bags.size
  claim @is_bag_of(result, (old self).holes_in(bag) + case_types(case))

  var grown = bag
  for at, field in case.fields {
    invariant @is_bag_of(grown, (old self).holes_in(bag) + case_types(case)[..at])

    grown = @with_hole(grown, field.type_id)
  }

  grown
}

// Returns the bag that has one more hole of a type.
internal fn Census.with_hole(edit self, bag: BagId, type_id: TypeId) -> BagId {
  claim bag < @bags.size and result < @bags.size
  claim has_one_more(@bags[result].holes, @bags[bag].holes, type_id)
  claim @is_bag_of(result, (old self).holes_in(bag) + [type_id]) by {
    one_more_count_is_one_more_hole(@bags[result].holes, @bags[bag].holes, type_id)
  }

  if @bags[bag].larger[type_id] is some(known) { return known }

  var holes = copy @bags[bag].holes
  holes[type_id] += 1
  larger = @ids.get(holes) else { @add_bag(holes, :added(bag, type_id)) }
  @bags[bag].larger[type_id] = larger
  @bags[larger].smaller[type_id] = bag
  larger
}

// Returns the bag that has one hole fewer of a type.
internal fn Census.without_hole(edit self, bag: BagId, type_id: TypeId) -> BagId {
  claim bag < @bags.size and result < @bags.size
  claim has_one_more(@bags[bag].holes, @bags[result].holes, type_id)
  claim @has_bag(result) and (old self).is_bag_of(bag, @holes_in(result) + [type_id]) by {
    one_more_count_is_one_more_hole(@bags[bag].holes, @bags[result].holes, type_id)
  }

  if @bags[bag].smaller[type_id] is some(known) { return known }

  var holes = copy @bags[bag].holes
  holes[type_id] -= 1
  smaller = @bag_of(holes)
  @bags[bag].smaller[type_id] = smaller
  smaller
}

internal fn Census.bag_count(self) -> Size { @bags.size }

// Frees the bags that aren't needed for those in `kept`, and returns the new ids of those. Every
// other id that was given out is then void.
internal fn Census.keep_only(edit self, kept: [BagId]) -> List<BagId> {
  claim result.size == kept.size
  claim every at in 0..kept.size {
    @has_bag(result[at]) and @holes_in(result[at]) == (old self).holes_in(kept[at])
  }

  contents = kept.map(bag => @bags[bag].holes)
  proof no_counts_spread_to_nothing(List.filled(@values.size, 0))
  empty = Bag.empty(@values.size)
  @ids = Map.of_pairs([(empty.holes, no_holes)])
  @bags = [empty]

  var ids = List<BagId>()
  for at, holes in contents {
    invariant @size == old @size and identical(@schema, old @schema) and ids.size == at
    invariant every done in 0..at {
      ids[done] < @bags.size and @bags[ids[done]].holes == contents[done]
    }

    ids.push(@bag_of(holes))
  }

  ids
}

fn Census.bag_of(edit self, holes: [Size]) -> BagId {
  proved require holes.size == @schema.types.size
  claim result < @bags.size and @bags[result].holes == holes

  @bag_between(holes, 0, holes.size)
}

// Returns the bag that has just those of the holes whose types are in `start..end`.
//
// It's joined from the two halves of that range, so bags that differ in one type share all but a
// few of the bags that they're made of. Adding one hole at a time could take a new bag for each.
fn Census.bag_between(edit self, holes: [Size], start: Size, end: Size) -> BagId {
  proved require holes.size == @schema.types.size and end <= holes.size
  decreases end - start
  claim result < @bags.size and is_part_of(@bags[result].holes, holes, start, end)

  if start >= end { return no_holes }

  part = List<Size>.filled_by(holes.size, id => if start <= id < end { holes[id] } else { 0 })
  if @ids.get(part) is some(known) { return known }

  if end - start == 1 {
    var bag = no_holes
    for added in 0..holes[start] {
      invariant bag < @bags.size and has_only(@bags[bag].holes, start, added)

      bag = @with_hole(bag, start)
    }

    return bag
  }

  middle = start + (end - start) / 2
  left = @bag_between(holes, start, middle)
  right = @bag_between(holes, middle, end)

  // If one half has no holes, the other is already this bag.
  @ids.get(part) else { @add_bag(part, :joined(left, right)) }
}

fn Census.add_bag(edit self, take holes: List<Size>, origin: Origin) -> BagId {
  proved require holes.size == @schema.types.size and comes_from(holes, origin, @bags, @bags.size)
  claim result < @bags.size and @bags[result].holes == holes

  var ways = Series {}
  for size in 0..@size + 1 {
    invariant ways.counts(@schema.types, spread(holes), size - 1)

    proof origin_counts_its_bag(
      @schema.types, @bags, @values, origin, holes, @bags.size, @size, size,
    )
    ways.add_term(size, count_from_origin(@bags, @values, origin, size))
  }

  id = @bags.size
  @ids[holes] = id
  @bags.push(Bag.new(holes, origin, ways))
  id
}
