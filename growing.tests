const min_int = Int.min_value()
const max_int = Int.max_value()

fn GrowingRange.counts(self) -> List<u64> {
  List.filled_by(@largest_size, smaller => @count_of_size(smaller + 1))
}

test "each size has twice the numbers of the one before, until the range runs out" {
  expect GrowingRange.new(-5, 9, [0]).counts() == [1, 2, 4, 6, 2]
  expect GrowingRange.new(0, 10, [10, 0]).counts() == [2, 2, 4, 3]
  expect GrowingRange.new(7, 7, [7]).counts() == [1]
  expect GrowingRange.new(-5, 9, [0]).count_of_size(each(min_int, 0, 6, 66, max_int)) == 0
}

test "a range may be every Int, with its anchors anywhere" {
  expect GrowingRange.new(min_int, max_int, [0]).counts()[63..] == [1 << 63, 1]
  expect GrowingRange.new(min_int, max_int, [each(min_int, max_int)]).counts()[64..] == [1 << 63]
  expect GrowingRange.new(min_int, max_int, [max_int, min_int]).counts()[63..] == [1 << 63]
}

// Lists the numbers in order, from the first of a size, and stops at `most`.
fn GrowingRange.walk(self, size: Size, most: Int) -> List<Int> {
  var numbers = List<Int>(), next: Int? = @first_of_size(size)
  while numbers.size < most and next is some(number) {
    numbers.push(number)
    next = @after(number)
  }

  numbers
}

test "the order reaches both ends of the Ints, and stops there" {
  expect GrowingRange.new(min_int, max_int, [0]).walk(65, 9) == [min_int]

  (anchor, far_end) = each((min_int, max_int), (max_int, min_int))
  range = GrowingRange.new(min_int, max_int, [anchor])
  expect range.after(far_end - far_end.sign()) == far_end
  expect range.size_of(far_end) == 65 and range.after(far_end) is none
}

// The rules of size and order, applied to each number in turn.
data Ranked { distance: Int, anchor_position: Int, is_below: Bool, number: Int }

fn Ranked.size(self) -> Int {
  1 + if @distance == 0 { 0 } else { u64(@distance).to_radix(2).size }
}

fn rank_each(low: Int, high: Int, anchors: [Int]) -> List<Ranked> {
  List
    .filled_by(high - low + 1, offset => {
      number = low + offset
      at = anchors.find_min_by(anchor => (number - anchor).abs()) else panic("there's an anchor")
      distance = (number - anchors[at]).abs()
      Ranked { distance, anchor_position: at, is_below: number < anchors[at], number }
    })
    .sorted_by(each => (each.distance, each.anchor_position, each.is_below))
}

fn expect_the_rules(low: Int, high: Int, anchors: [Int]) {
  (range, ranked) = (GrowingRange.new(low, high, anchors), rank_each(low, high, anchors))
  expect range.counts() == ranked.chunks_by(each => each.size()).map(same => u64(same.size))

  numbers = ranked.map(each => each.number)
  expect range.walk(1, numbers.size + 1) == numbers
  expect numbers.map(number => Int(range.size_of(number))) == ranked.map(each => each.size())
  for size in 1..=range.largest_size {
    expect range.first_of_size(size) == numbers.first_where(number => range.size_of(number) == size)
  }
}

test "a small range has the right sizes and order, wherever up to three anchors are put" {
  (low, width) = (each(min_int, -4, max_int - 9), each(0..10))
  high = low + width
  for a in low..=high {
    for b in low..=high {
      for c in low..=high { expect_the_rules(low, high, Set.of([a, b, c]).keys()) }
    }
  }
}

test "a range with any anchors has the sizes and the order that the rules give" (
  first: u8,
  others: List<u8>,
  before: u8,
  after: u8,
) {
  anchors = Set.of([first].list() + others).keys().map(anchor => Int(anchor))
  (lowest, highest) = (anchors.min() else first, anchors.max() else first)
  expect_the_rules(lowest - before, highest + after, anchors)
}

test "the counts of any range add up to its width" (ends: (Int, Int), first: Int, more: List<Int>) {
  anchors = Set.of([first].list() + more).keys()
  sorted = (anchors + [ends.0, ends.1]).sorted()
  (low, high) = (sorted[0], sorted[sorted.size - 1])
  counts = GrowingRange.new(low, high, anchors).counts()
  expect counts.all(count => count > 0) and counts.sum(count => i128(count)) == i128(high) - low + 1
}
