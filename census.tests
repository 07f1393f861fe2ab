// How values are counted, and how much the cache of those counts holds.

import random
import ./samples { count_set, lists, settings, trees }
import ./smallfirst { Limits, alternative, choice, count, explore, list_of, numbers, record }

fn counts(schema: Schema, max_size: Size) -> Text {
  List.filled_by(max_size + 1, size => "{count(schema, size)}").join(" ")
}

test "lists are counted by powers" { expect counts(lists(9), 7) == "0 1 0 10 0 100 0 1000" }

test "binary trees are counted by the Catalan numbers, however large" {
  expect counts(trees(), 11) == "0 1 0 1 0 2 0 5 0 14 0 42"
  expect "{count(trees(), 201)}" == "896519947090131496687170070074100632420837521538745909320"
}

test "trees with one or two children are counted by the Motzkin numbers" {
  one = alternative("one", [("only", "Tree")])
  two = alternative("two", [("left", "Tree"), ("right", "Tree")])
  schema = Schema.new("Tree", [choice("Tree", [alternative("leaf"), one, two])])
  expect counts(schema, 9) == "0 1 1 2 4 9 21 51 127 323"
}

test "types that name each other are counted" {
  schema = Schema.new("Tree", [record("Tree", [("children", "Forest")]), list_of("Forest", "Tree")])
  expect counts(schema, 11) == "0 0 1 0 0 1 0 0 2 0 0 5"
}

test "a range may be one number, or every Int" {
  expect counts(Schema.new("N", [numbers("N", -4, -4)]), 2) == "0 1 0"

  every_int = Schema.new("N", [numbers("N", Int.min_value(), Int.max_value())])
  expect counts(every_int, 2) == "0 18446744073709551616 0"
}

// Returns how many bags the census holds at the end of each run.
fn bag_counts(options: Size, limits: Limits) -> List<Size> {
  var bags = List<Size>()
  _ = explore(settings(options), limits, (edit input, root) => {
    _ = count_set(edit input, root, options)
    bags.push(input.family.census.bag_count())
    :passed
  })

  bags
}

fn times_cleared(bags: [Size]) -> Int {
  var times = 0
  for at in 1..bags.size {
    if bags[at] < bags[at - 1] { times += 1 }
  }

  times
}

test "the cache stays near its size, however many runs there are" {
  // A run here fills 11 holes, and each fill can need a bag for each of 5 halvings, and 3 more.
  one_run = 88
  expect bag_counts(10, Limits { max_size: 99 }).max() is some(most) and most > 2000
  expect bag_counts(10, Limits { max_size: 99, cache_size: 500 }).max() is some(most)
    and 500 < most <= 500 + one_run
}

test "a cache that's too small for one run stays small, but isn't cleared after every run" {
  bags = bag_counts(10, Limits { max_size: 99, cache_size: 0 })
  expect bags.size == 1024 and bags.all(held => held < 300)
  expect times_cleared(bags) < bags.size / 4
}

test "the cache is cleared with the default limits too" {
  set_time_limit(120s)
  bags = bag_counts(14, Limits { max_size: 99 })
  expect times_cleared(bags) > 0 and bags.all(held => held < 40_000)
}

// Each bag has an entry for every type, so a bag for each pair of fields would take gigabytes.
test "one run of a wide record takes only a few bags for each field" {
  bags = bag_counts(100, Limits { max_size: 999, max_runs: 1, cache_size: 100 })
  expect bags is [held] and held <= 1000
}

type Width = Int where 1 <= it <= 100

// A record whose fields take their types at random, from some ranges, options and lists. The
// definitions are in a random order.
fn random_record(edit rng: random.Rng, names: [Text]) -> Schema {
  kinds = names[..1 + rng.below(names.size)]
  var definitions = kinds.map(kind => match rng.below(3) {
    0 => numbers(kind, 0, 1)
    1 => choice(kind, [alternative("unset"), alternative("set", [("to", "Bit")])])
    else => list_of(kind, "Bit")
  })

  fields = names.map(name => (name[..], kinds[rng.below(kinds.size)][..]))
  definitions.extend([record("Record", fields), numbers("Bit", 0, 1)])
  rng.shuffle(edit definitions)
  Schema.new("Record", definitions)
}

test "the bags grow with a record's width times its logarithm, whatever order it's read in" (
  width: Width,
  seed: u64,
) {
  set_time_limit(120s)
  var rng = random.new(seed), names = List.filled_by(width, n => "{n}")
  schema = random_record(edit rng, names)
  rng.shuffle(edit names)

  var bags = List<Size>()
  _ = explore(schema, Limits { max_size: 999, max_runs: 20, cache_size: 0 }, (edit input, root) => {
    for name in names { _ = input.value(input.field(root, name)) }
    bags.push(input.family.census.bag_count())
    :passed
  })

  // A field may take a bag each time that the types can be halved, and a few more to be counted.
  var halvings = 0
  while (1 << halvings) < schema.types.size { halvings += 1 }
  one_run = (width + 1) * (halvings + 3)

  // The cache may grow to twice what one run needs before it's cleared, and then by one more run.
  expect bags[0] <= one_run and bags.all(held => held <= 3 * one_run)
}
