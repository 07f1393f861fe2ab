// Why the zones hold each number of a growing range once, and what follows for its sizes.

part of growing

// The least distance whose size is at least this.
spec fn first_distance(size: Int) -> Int {
  if size <= 1 { 0 } else { 1 << (size - 2) }
}

proof fn digits_are_below_a_power(number: Int, digits: Int) {
  require number >= 0, digits >= 0
  decreases digits
  claim (binary_digits(number) <= digits) == (number < 1 << digits)

  if number > 0 and digits > 0 { digits_are_below_a_power(number / 2, digits - 1) }
}

proof fn distance_has_a_size(distance: Int, size: Int) {
  require distance >= 0, size >= 1
  claim (1 + binary_digits(distance) < size) == (distance < first_distance(size))
  claim (1 + binary_digits(distance) <= size) == (distance < first_distance(size + 1))

  if size > 1 { digits_are_below_a_power(distance, size - 2) }
}

proof fn sizes_begin_at_first_distance(size: Int) {
  require size >= 1
  claim 1 + binary_digits(first_distance(size)) == size
  claim every distance: Distance {
    (1 + binary_digits(distance) < size) == (distance < first_distance(size))
  } by {
    distance_has_a_size(distance, size)
  }

  distance_has_a_size(first_distance(size), size)
}

proof fn bit_width_counts_digits(number: u64) { claim number.bit_width() == binary_digits(number) }

proof fn digits_never_fall(a: Int, b: Int) {
  require a <= b
  decreases b
  claim binary_digits(a) <= binary_digits(b)

  if a > 0 { digits_never_fall(a / 2, b / 2) }
}

internal proof fn later_numbers_are_no_smaller(anchors: [Int], number: Int) {
  claim every other: Int {
    if not grows_before(anchors, other, number) {
      growing_size(anchors, number) <= growing_size(anchors, other)
    }
  } by {
    digits_never_fall(anchor_distance(anchors, number), anchor_distance(anchors, other))
  }
}

// True if `rising` has the position of each anchor, from the lowest anchor to the highest.
spec fn is_rising(anchors: [Int], rising: [Size]) -> Bool {
  rising.size == anchors.size
    and every rank in 0..rising.size { rising[rank] < anchors.size }
    and every at in 0..anchors.size {
      any rank in 0..rising.size { rising[rank] == at }
    }
    and every rank in 0..rising.size {
      every lower in 0..rank { anchors[rising[lower]] < anchors[rising[rank]] }
    }
}

// True if a zone has just the numbers of the range that belong to the anchor at this position.
spec fn is_zone(low: Int, high: Int, anchors: [Int], at: Int, zone: Zone) -> Bool {
  0 <= at < anchors.size
    and zone.anchor == anchors[at]
    and low <= zone.anchor - zone.below
    and zone.anchor + zone.above <= high
    and every number in low..high + 1 {
      (nearest_anchor(anchors, number) == at)
        == (zone.anchor - zone.below <= number <= zone.anchor + zone.above)
    }
}

spec fn are_zones(low: Int, high: Int, anchors: [Int], zones: [Zone]) -> Bool {
  zones.size == anchors.size
    and every at in 0..zones.size { is_zone(low, high, anchors, at, zones[at]) }
}

spec fn half_gap(anchors: [Int], own: Int, other: Int) -> Int {
  if not (0 <= own < anchors.size and 0 <= other < anchors.size) { return 0 }
  (gap(anchors[own], anchors[other]) - if own < other { 0 } else { 1 }) / 2
}

proof fn halfway_points_end_a_zone(
  low: Int,
  high: Int,
  anchors: [Int],
  rising: [Size],
  rank: Int,
  zone: Zone,
) {
  require are_anchors(low, high, anchors), is_rising(anchors, rising), 0 <= rank < rising.size
  require zone.anchor == anchors[rising[rank]]
  require zone.below
    == if rank == 0 { zone.anchor - low } else { half_gap(anchors, rising[rank], rising[rank - 1]) }
  require zone.above
    == if rank == rising.size - 1 {
      high - zone.anchor
    } else {
      half_gap(anchors, rising[rank], rising[rank + 1])
    }

  claim is_zone(low, high, anchors, rising[rank], zone)

  prove every number in low..high + 1 {
    (nearest_anchor(anchors, number) == rising[rank])
      == (zone.anchor - zone.below <= number <= zone.anchor + zone.above)
  }
}

proof fn widest_zone_limits_sizes(low: Int, high: Int, anchors: [Int], zones: [Zone], reach: Int) {
  require anchors.size > 0, are_zones(low, high, anchors, zones)
  require every at in 0..zones.size { zones[at].reach() <= reach }
  claim every number in low..high + 1 {
    growing_size(anchors, number) <= 1 + binary_digits(reach)
  } by {
    digits_never_fall(anchor_distance(anchors, number), reach)
  }
}

// True if each link from `start` on leads forward, past zones that reach no further than its own.
spec fn skips_no_wider_zone(zones: [Zone], links: [Size], start: Int) -> Bool {
  links.size == zones.size and 0 <= start and every at in start..zones.size {
    at < links[at] <= zones.size
      and every skipped in at..links[at] { zones[skipped].reach() <= zones[at].reach() }
  }
}

// Counts the numbers in `low..end` that have a size, and belong to one of the first few anchors.
spec fn count_in_zones(low: Int, end: Int, anchors: [Int], size: Int, zone_count: Int) -> Int {
  range_list(low, end).count(
    number => growing_size(anchors, number) == size and nearest_anchor(anchors, number) < zone_count
  )
}

// Counts a zone's numbers that are below `end`, and less than `limit` from its anchor.
spec fn count_nearer(zone: Zone, limit: Int, end: Int) -> Int {
  first = zone.anchor - min(Int(0) + zone.below, limit - 1)
  last = zone.anchor + min(Int(0) + zone.above, limit - 1)
  max(0, min(last + 1, end) - first)
}

proof fn zone_adds_its_numbers(
  low: Int,
  high: Int,
  anchors: [Int],
  at: Int,
  zone: Zone,
  size: Int,
  end: Int,
) {
  require is_zone(low, high, anchors, at, zone), size >= 1, low <= end <= high + 1
  decreases end - low
  claim count_in_zones(low, end, anchors, size, at + 1)
      - count_in_zones(low, end, anchors, size, at)
    == count_nearer(zone, first_distance(size + 1), end)
      - count_nearer(zone, first_distance(size), end)

  if end > low {
    zone_adds_its_numbers(low, high, anchors, at, zone, size, end - 1)
    distance_has_a_size(anchor_distance(anchors, end - 1), size)
  }
}
