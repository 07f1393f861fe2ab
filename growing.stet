// The sizes and the order of a growing range's numbers.
//
// The numbers that belong to an anchor are an unbroken stretch around it, which is its *zone*. So
// all that's asked of a range can be worked out from the ends of its zones, however wide they are.

// Two Ints can be further apart than an Int can say.
type Distance = u64

fn distance_between(a: Int, b: Int) -> Distance { u64((i128(a) - b).abs()) }

// An anchor, and how many numbers belong to it on each side.
data Zone { anchor: Int, below: Distance, above: Distance }

fn Zone.reach(self) -> Distance { max(@below, @above) }

// Counts the zone's numbers that are less than `limit` from its anchor.
fn Zone.count_nearer_than(self, limit: i128) -> i128 {
  if limit <= 0 {
    0
  } else {
    1 + min(i128(@below), limit - 1) + min(i128(@above), limit - 1)
  }
}

// Returns the least distance that gives a size. Size 66 would begin just beyond every Distance.
fn least_distance(size: Int) -> i128 {
  require 1 <= size <= 66

  if size == 1 { 0 } else if size == 66 { i128(u64.max_value()) + 1 } else { u64(1) << (size - 2) }
}

fn size_at(distance: Distance) -> Size { 1 + distance.bit_width() }

internal type GrowingRange {
  internal readonly low: Int,
  internal readonly high: Int,
  internal readonly anchors: List<Int>,
  // One for each anchor, in the same order.
  zones: List<Zone>,
  // Every size from 1 to this has some numbers.
  internal readonly largest_size: Size,
}

// There has to be an anchor, and they all have to differ and be in the range.
internal fn GrowingRange.new(low: Int, high: Int, anchors: [Int]) -> GrowingRange {
  zones = find_zones(low, high, anchors)
  var reach: Distance = 0
  for zone in zones { reach = max(reach, zone.reach()) }

  GrowingRange { low, high, anchors, zones, largest_size: size_at(reach) }
}

// Each zone runs to the end of the range, or else to halfway to the next anchor on that side.
fn find_zones(low: Int, high: Int, anchors: [Int]) -> List<Zone> {
  rising = List<Size>.filled_by(anchors.size, at => at).sorted_by(at => anchors[at])
  var zones = anchors.map(anchor => Zone { anchor, below: 0, above: 0 })
  for rank, at in rising {
    anchor = anchors[at]
    below = if rank == 0 {
      distance_between(anchor, low)
    } else {
      share_of_gap(anchors, at, rising[rank - 1])
    }

    above = if rank == rising.size - 1 {
      distance_between(anchor, high)
    } else {
      share_of_gap(anchors, at, rising[rank + 1])
    }

    zones[at] = Zone { anchor, below, above }
  }

  zones
}

// Returns how many of the numbers between two anchors belong to the one at `own`. A number that's
// just halfway goes to whichever is listed first.
fn share_of_gap(anchors: [Int], own: Size, other: Size) -> Distance {
  gap = distance_between(anchors[own], anchors[other])
  if own < other { gap / 2 } else { (gap - 1) / 2 }
}

// Returns how many of the range's numbers have a size. That's less than 2^64, as it's never all of
// the Ints.
internal fn GrowingRange.count_of_size(self, size: Int) -> u64 {
  if not 1 <= size <= @largest_size { return 0 }

  (from, to) = (least_distance(size), least_distance(size + 1))
  var count: i128 = 0
  for zone in @zones {
    count += zone.count_nearer_than(to) - zone.count_nearer_than(from)
  }

  u64(count)
}
