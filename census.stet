// Counts values without building them.
//
// The number of ways to complete a partial value depends only on the types of its holes, and on
// how much of its size is left for them. Call those types, in no order, a *bag*. A search usually
// meets the same few bags over and over, so each bag's counts are kept and looked up.

import big { Nat }
import ./schema { Case, Schema, Shape, TypeId }

// A count for each size, from 0. Zeros at the end aren't stored, so that the work on a type with
// few values doesn't grow with the size.
type Series { terms: List<Nat> = [] }

fn Series.at(self, size: Int) -> Nat { @terms.get(size) else Nat.zero() }

// Sets the count of a size that's larger than any set before.
fn Series.add_term(edit self, size: Size, take count: Nat) {
  require size >= @terms.size

  if count.is_zero() { return }
  @terms.grow_to(size, Nat.zero())
  @terms.push(count)
}

// Counts the pairs of one thing from each series whose sizes add up to `size`.
fn count_pairs(left: Series, right: Series, size: Size) -> Nat {
  var total = Nat.zero()
  for left_size in max(0, size + 1 - right.terms.size)..min(size + 1, left.terms.size) {
    (a, b) = (left.terms[left_size], right.terms[size - left_size])
    if not a.is_zero() and not b.is_zero() { total = total.add(a.mul(b)) }
  }

  total
}

// A position in a Census's bags.
internal type BagId = Size

internal const no_holes: BagId = 0

type Bag {
  // How many holes it has of each type.
  holes: List<Size>,
  // An earlier bag and the type that was added to it to make this one. The empty bag has none.
  origin: (BagId, TypeId)?,
  // The ways to fill all of its holes, by their total size.
  ways: Series,
  // For each type, the bag that has one more or one fewer hole of it, once that's been asked for.
  larger: List<BagId?>,
  smaller: List<BagId?>,
}

fn Bag.new(take holes: List<Size>, origin: (BagId, TypeId)?, take ways: Series) -> Bag {
  unknown = List<BagId?>.filled(holes.size, none)
  Bag { holes, origin, ways, larger: unknown, smaller: unknown }
}

fn Bag.empty(type_count: Size) -> Bag {
  Bag.new(List.filled(type_count, 0), none, Series { terms: [Nat.from_u64(1)] })
}

internal type Census {
  schema: read Schema,
  // Every series is known up to and including this size.
  internal readonly size: Size,
  // The values of each type, by size.
  values: List<Series>,
  bags: List<Bag>,
  ids: Map<List<Size>, BagId>,
}

// Starts at size 0, which no value has.
internal fn Census.new(schema: Schema) -> Census {
  empty = Bag.empty(schema.types.size)
  Census {
    schema,
    size: 0,
    values: List.filled(schema.types.size, Series {}),
    ids: Map.of_pairs([(empty.holes, no_holes)]),
    bags: [empty],
  }
}

// Extends every count to the next size.
internal fn Census.grow(edit self) {
  size = @size + 1

  // A value's fields are smaller than it is, so this only needs the sizes that are known.
  types = @schema.types[..]
  counts = types.map(each => @count_next_size(each.shape))
  for id, count in take counts { @values[id].add_term(size, count) }

  // A bag comes after its origin, which has therefore been extended already.
  for id in 0..@bags.size {
    (earlier, type_id) = @bags[id].origin else continue
    ways = count_pairs(@bags[earlier].ways, @values[type_id], size)
    @bags[id].ways.add_term(size, ways)
  }

  @size = size
}

fn Census.count_next_size(edit self, shape: Shape) -> Nat {
  match shape {
    :numbers(low, high) => if @size == 0 { count_range(low, high) } else { Nat.zero() }
    :cases(cases) => {
      var total = Nat.zero()
      for case in cases {
        fields = @with_fields(no_holes, case)
        total = total.add(@ways(fields, @size))
      }

      total
    }
  }
}

fn count_range(low: Int, high: Int) -> Nat {
  big.Integer.from_int(high).sub_int(low).add_int(1).magnitude
}

// Returns how many values of the schema's root type have the current size.
internal fn Census.value_count(self) -> Nat { @values[@schema.root].at(@size) }

// Returns how many ways there are to fill a bag's holes with values whose sizes add up to `room`.
internal fn Census.ways(self, bag: BagId, room: Int) -> Nat {
  require room <= @size

  @bags[bag].ways.at(room)
}

// Says whether `ways` is more than 0, without copying the number.
internal fn Census.can_fill(self, bag: BagId, room: Int) -> Bool {
  require room <= @size

  @bags[bag].ways.terms.get(room) is some(ways) and not ways.is_zero()
}

// Returns the bag that also has a hole for each of a case's fields.
internal fn Census.with_fields(edit self, bag: BagId, case: Case) -> BagId {
  var grown = bag
  for field in case.fields { grown = @with_hole(grown, field.type_id) }
  grown
}

// Returns the bag that has one more hole of a type.
internal fn Census.with_hole(edit self, bag: BagId, type_id: TypeId) -> BagId {
  if @bags[bag].larger[type_id] is some(known) { return known }

  var holes = copy @bags[bag].holes
  holes[type_id] += 1
  larger = @ids.get(holes) else { @add_bag(holes, bag, type_id) }
  @bags[bag].larger[type_id] = larger
  @bags[larger].smaller[type_id] = bag
  larger
}

// Returns the bag that has one hole fewer of a type.
internal fn Census.without_hole(edit self, bag: BagId, type_id: TypeId) -> BagId {
  if @bags[bag].smaller[type_id] is some(known) { return known }

  var holes = copy @bags[bag].holes
  holes[type_id] -= 1
  smaller = @bag_of(holes)
  @bags[bag].smaller[type_id] = smaller
  smaller
}

internal fn Census.bag_count(self) -> Size { @bags.size }

// Frees the bags that aren't needed for those in `kept`, and returns the new ids of those. Every
// other id that was given out is then void.
internal fn Census.keep_only(edit self, kept: [BagId]) -> List<BagId> {
  contents = kept.map(bag => @bags[bag].holes)
  empty = Bag.empty(@values.size)
  @ids = Map.of_pairs([(empty.holes, no_holes)])
  @bags = [empty]
  contents.map(holes => @bag_of(holes))
}

fn Census.bag_of(edit self, holes: [Size]) -> BagId {
  var bag = no_holes
  for type_id, count in holes {
    for _ in 0..count { bag = @with_hole(bag, type_id) }
  }

  bag
}

fn Census.add_bag(edit self, take holes: List<Size>, earlier: BagId, type_id: TypeId) -> BagId {
  var ways = Series {}
  for size in 0..=@size {
    ways.add_term(size, count_pairs(@bags[earlier].ways, @values[type_id], size))
  }

  id = @bags.size
  @ids[holes] = id
  @bags.push(Bag.new(holes, (earlier, type_id), ways))
  id
}
