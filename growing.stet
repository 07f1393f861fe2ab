// The sizes and the order of a growing range's numbers.
//
// The numbers that belong to an anchor are an unbroken stretch around it, which is its *zone*. So
// all that's asked of a range can be worked out from the ends of its zones, however wide they are.

part proofs/growing

import ./meaning { anchor_distance, binary_digits, gap, growing_size, grows_before, nearest_anchor }

// Two Ints can be further apart than an Int can say.
type Distance = u64

fn distance_between(a: Int, b: Int) -> Distance { u64((i128(a) - b).abs()) }

// An anchor, and how many numbers belong to it on each side.
data Zone { anchor: Int, below: Distance, above: Distance }

fn Zone.highest(self) -> i128 { i128(@anchor) + @above }

fn Zone.reach(self) -> Distance { max(@below, @above) }

// Counts the zone's numbers that are less than `limit` from its anchor.
fn Zone.count_nearer_than(self, limit: i128) -> i128 {
  if limit <= 0 {
    0
  } else {
    1 + min(i128(@below), limit - 1) + min(i128(@above), limit - 1)
  }
}

// Returns the least distance that gives a size. Size 66 would begin just beyond every Distance.
fn least_distance(size: Int) -> i128 {
  require 1 <= size <= 66
  claim result == first_distance(size)

  if size == 1 { 0 } else if size == 66 { i128(u64.max_value()) + 1 } else { u64(1) << (size - 2) }
}

fn size_at(distance: Distance) -> Size {
  claim result == 1 + binary_digits(distance) and result <= 65

  proof bit_width_counts_digits(distance)
  1 + distance.bit_width()
}

internal type GrowingRange {
  internal readonly low: Int,
  internal readonly high: Int,
  internal readonly anchors: List<Int>,
  // One for each anchor, in the same order.
  zones: List<Zone>,
  // The positions of the anchors, from the lowest anchor to the highest.
  rising: List<Size>,
  // For each zone, the position of the next that reaches further, or else of the end. Without it,
  // each number of a wide zone would cost a look at all the zones that have run out.
  next_wider: List<Size>,
  // Every size from 1 to this has some numbers.
  internal readonly largest_size: Size,
}
  claim are_anchors(@low, @high, @anchors) and 1 <= @largest_size <= 65
  claim is_rising(@anchors, @rising) and are_zones(@low, @high, @anchors, @zones)
  claim skips_no_wider_zone(@zones, @next_wider, 0)
  claim has_no_larger_number(@low, @high, @anchors, @largest_size)

internal spec fn GrowingRange.has(self, number: Int) -> Bool { @low <= number <= @high }

// True if there's an anchor, and they all differ and are in the range.
internal spec fn are_anchors(low: Int, high: Int, anchors: [Int]) -> Bool {
  anchors.size > 0
    and low <= high
    and every at in 0..anchors.size { low <= anchors[at] <= high }
    and every at in 0..anchors.size {
      every earlier in 0..at { anchors[earlier] != anchors[at] }
    }
}

internal spec fn has_no_larger_number(low: Int, high: Int, anchors: [Int], size: Int) -> Bool {
  every number in low..high + 1 { growing_size(anchors, number) <= size }
}

// A search's stamp hashes this, so it has to tell any two ranges apart.
pub GrowingRange is Shown {
  fn text(self) -> Text { "{@low} to {@high} from {@anchors}" }
}

internal fn GrowingRange.new(low: Int, high: Int, anchors: [Int]) -> GrowingRange {
  proved require are_anchors(low, high, anchors)
  claim result.low == low and result.high == high and result.anchors == anchors

  rising = List<Size>.filled_by(anchors.size, at => at).sorted_by(at => anchors[at])
  zones = find_zones(low, high, anchors, rising)
  var reach: Distance = 0
  for zone in zones { reach = max(reach, zone.reach()) }

  proof widest_zone_limits_sizes(low, high, anchors, zones, reach)
  GrowingRange {
    low,
    high,
    anchors,
    zones,
    rising,
    next_wider: find_next_wider(zones),
    largest_size: size_at(reach),
  }
}

// Each zone runs to the end of the range, or else to halfway to the next anchor on that side.
fn find_zones(low: Int, high: Int, anchors: [Int], rising: [Size]) -> List<Zone> {
  proved require are_anchors(low, high, anchors) and is_rising(anchors, rising)
  claim are_zones(low, high, anchors, result)

  var zones = anchors.map(anchor => Zone { anchor, below: 0, above: 0 })
  for rank, at in rising {
    invariant every done in 0..rank {
      is_zone(low, high, anchors, rising[done], zones[rising[done]])
    }

    anchor = anchors[at]
    below = if rank == 0 {
      distance_between(anchor, low)
    } else {
      share_of_gap(anchors, at, rising[rank - 1])
    }

    above = if rank == rising.size - 1 {
      distance_between(anchor, high)
    } else {
      share_of_gap(anchors, at, rising[rank + 1])
    }

    proof halfway_points_end_a_zone(low, high, anchors, rising, rank, Zone { anchor, below, above })
    zones[at] = Zone { anchor, below, above }
  }

  zones
}

// Returns how many of the numbers between two anchors belong to the one at `own`. A number that's
// just halfway goes to whichever is listed first.
fn share_of_gap(anchors: [Int], own: Size, other: Size) -> Distance {
  apart = distance_between(anchors[own], anchors[other])
  if own < other { apart / 2 } else { (apart - 1) / 2 }
}

fn find_next_wider(zones: [Zone]) -> List<Size> {
  claim skips_no_wider_zone(zones, result, 0)

  var next_wider = List<Size>.filled(zones.size, zones.size)
  for at in reverse 0..zones.size {
    // The later zones have their links already, so this one's search can follow them.
    invariant skips_no_wider_zone(zones, next_wider, at)

    var next: Size = at + 1
    while next < zones.size and zones[next].reach() <= zones[at].reach() { next = next_wider[next] }

    next_wider[at] = next
  }

  next_wider
}

// Returns how many of the range's numbers have a size. That's less than 2^64, as it's never all of
// the Ints.
internal fn GrowingRange.count_of_size(self, size: Int) -> u64 {
  // Each number is counted once, at its own size.
  claim result
    == range_list(@low, @high + 1).count(number => growing_size(@anchors, number) == size)

  if not 1 <= size <= @largest_size { return 0 }

  (from, to) = (least_distance(size), least_distance(size + 1))
  var count: i128 = 0
  for at, zone in @zones {
    invariant count == count_in_zones(@low, @high + 1, @anchors, size, at)

    proof zone_adds_its_numbers(@low, @high, @anchors, at, zone, size, @high + 1)
    count += zone.count_nearer_than(to) - zone.count_nearer_than(from)
  }

  u64(count)
}

internal fn GrowingRange.size_of(self, number: Int) -> Size {
  proved require @has(number)
  claim result == growing_size(@anchors, number)

  size_at(distance_between(number, @anchors[@owner_of(number)]))
}

// Returns the position of the anchor that a number belongs to.
fn GrowingRange.owner_of(self, number: Int) -> Size {
  proved require @has(number)
  claim result == nearest_anchor(@anchors, number)

  @rising[@rising.partition_point(at => @zones[at].highest() < number)]
}

// Returns the first number in the order that has a size.
internal fn GrowingRange.first_of_size(self, size: Size) -> Int {
  require 1 <= size <= @largest_size
  claim @has(result) and growing_size(@anchors, result) == size
  claim every other in @low..@high + 1 {
    grows_before(@anchors, other, result) == (growing_size(@anchors, other) < size)
  }

  proof sizes_begin_at_first_distance(size)
  @first_at(u64(least_distance(size)), 0) else panic("the widest zone has numbers of every size")
}

// Returns the next number in the order, or none after the last.
internal fn GrowingRange.after(self, number: Int) -> Int? {
  proved require @has(number)
  claim if result is some(next) { @has(next) and grows_before(@anchors, number, next) }

  // No number is passed over.
  claim every other in @low..@high + 1 {
    if grows_before(@anchors, number, other) {
      result is some(next) and not grows_before(@anchors, other, next)
    }
  }

  owner = @owner_of(number)
  zone = @zones[owner]
  distance = distance_between(number, zone.anchor)
  if number > zone.anchor and distance <= zone.below { return Int(i128(zone.anchor) - distance) }

  @first_at(distance, owner + 1) else @first_at(try distance.checked_add(1), 0)
}

// Returns the first number at a distance, among the zones from `start` on.
fn GrowingRange.first_at(self, distance: Distance, start: Size) -> Int? {
  claim if result is some(first) {
    @has(first)
      and anchor_distance(@anchors, first) == distance
      and nearest_anchor(@anchors, first) >= start
  }

  claim every other in @low..@high + 1 {
    if anchor_distance(@anchors, other) >= distance and nearest_anchor(@anchors, other) >= start {
      result is some(first) and not grows_before(@anchors, other, first)
    }
  }

  var owner = start
  while owner < @zones.size and @zones[owner].reach() < distance {
    invariant start <= owner and every skipped in start..owner {
      skipped < @zones.size and @zones[skipped].reach() < distance
    }

    owner = @next_wider[owner]
  }

  zone = try @zones.get(owner)
  Int(
    if distance <= zone.above { i128(zone.anchor) + distance } else { i128(zone.anchor) - distance }
  )
}
