import random
import runtime
import sim
import tasks
import ./samples { count_set, lists, settings }
import ./smallfirst {
  Limits, Verdict, alternative, choice, explore, growing_numbers, list_of, numbers, record,
}

type Misuse = misspelled_alternative | field_of_nil | number_of_list | name_of_number

fn commit_misuse(misuse: Misuse, edit input: Input, list: Part) {
  match misuse {
    :misspelled_alternative => _ = input.is_a(list, "nill")
    :field_of_nil => _ = input.field(list, "head")
    :number_of_list => _ = input.number(list)
    :name_of_number => if input.is_a(list, "cons") { _ = input.name(input.field(list, "head")) }
  }
}

// Returns the message as it's written in the source, since a stop's details hold no values.
fn panic_of(schema: Schema, property: concurrent fn(edit Input, Part) -> Verdict) -> Text? {
  _ = tasks.isolated(() => explore(schema, Limits { max_size: 3 }, property)) catch _ {
    return runtime.last_stop()?.message
  }

  none
}

fn panic_message(misuse: Misuse) -> Text? {
  panic_of(lists(1), (edit input, list) => {
    commit_misuse(misuse, edit input, list)
    :passed
  })
}

test "a question that doesn't fit the type is a panic, and never a verdict" {
  sim.allow_panics(4)
  expect panic_message(:misspelled_alternative)
    == `{described.name} has no alternative named {alternative}`
  expect panic_message(:field_of_nil) == `{case.name} has no field named {name}`
  expect panic_message(:number_of_list) == `{described.name} isn't a number`
  expect panic_message(:name_of_number)
    == `{described.name} is a number, and has no alternatives or fields`
}

test "a growing number refuses the questions that a plain one does" {
  sim.allow_panics(1)
  question = each(Question.is_a, Question.name, Question.field)
  expect panic_of(growing_from([0]), (edit input, number) => {
    match question {
      :is_a => _ = input.is_a(number, "nil")
      :name => _ = input.name(number)
      else => _ = input.field(number, "head")
    }

    :passed
  }) == `{described.name} is a number, and has no alternatives or fields`
}

const foreign_part = "this Part belongs to another search's Input"

fn up_to(high: Int) -> Schema { Schema.new("N", [numbers("N", 0, high)]) }

fn growing_from(anchors: [Int]) -> Schema { Schema.new("N", [growing_numbers("N", 0, 9, anchors)]) }

fn holds(schema: Schema, property: fn(edit Input, Part) -> Verdict) -> Verdict {
  Verdict.of(explore(schema, Limits { max_size: 3 }, property).outcome == :held)
}

// This was once reported as "Held. Covered 10 values, the whole type."
test "an outer search's Part can't be read by an inner search's Input" {
  sim.allow_panics(1)
  expect panic_of(up_to(9), (_, digit) => {
    holds(up_to(1), (edit inner, _) => Verdict.of(inner.number(digit) < 5))
  }) == foreign_part
}

test "an inner search's Part can't be read by an outer search's Input" {
  sim.allow_panics(1)
  expect panic_of(up_to(1), (edit outer, _) => {
    holds(up_to(9), (_, digit) => Verdict.of(outer.number(digit) < 5))
  }) == foreign_part
}

type Question = is_a | name | field | value

// Both searches are in their first run of one type, and only their limits differ.
test "every kind of question refuses another search's Part" {
  sim.allow_panics(1)
  question = each(Question.all)
  one_run = Limits { max_size: 3, max_runs: 1 }
  expect panic_of(lists(1), (edit outer, list) => {
    if not outer.is_a(list, "nil") { return :passed }
    _ = explore(lists(1), one_run, (edit inner, _) => {
      match question {
        :is_a => _ = inner.is_a(list, "nil")
        :name => _ = inner.name(list)
        :field => _ = inner.field(list, "head")
        :value => _ = inner.value(list)
      }

      :passed
    })

    :passed
  }) == foreign_part
}

test "searches with the same type and limits are told apart by how far they've got" {
  sim.allow_panics(1)

  // The second run is in the same size for numbers, and in the next one for these lists.
  schema = if each(true, false) { up_to(9) } else { lists(0) }
  expect panic_of(schema, (_, outer_value) => {
    holds(schema, (edit inner, own) => Verdict.of(inner.value(outer_value) == inner.value(own)))
  }) == foreign_part
}

test "searches that only differ in their anchors are told apart" {
  sim.allow_panics(1)
  (other, its_first) = each((growing_from([9, 0]), 9), (growing_from([0]), 0), (up_to(9), 0))

  // The Part is only misused while both searches are in their first run.
  expect panic_of(growing_from([0, 9]), (edit outer, digit) => {
    if outer.number(digit) != 0 { return :passed }
    holds(other, (edit inner, own) => {
      Verdict.of(inner.number(own) != its_first or inner.number(digit) == its_first)
    })
  }) == foreign_part
}

test "searches that only differ in their cache sizes are told apart" {
  sim.allow_panics(1)
  limits = Limits { max_size: 1, max_runs: 1 }
  _ = tasks.isolated(() => explore(up_to(9), limits, (_, digit) => {
    _ = explore(up_to(9), Limits { ..limits, cache_size: 1 }, (edit inner, _) => {
      Verdict.of(inner.number(digit) < 5)
    })

    :passed
  })) catch _ {}

  expect runtime.last_stop()?.message == foreign_part
}

test "a search that has gone back is told from one that hasn't, or that has no starting size" {
  sim.allow_panics(1)
  limits = Limits { start_size: 2, max_size: 2 }
  inner_limits = each(limits, Limits { max_size: 1 }, Limits { max_size: 2 })

  // The first run fails, and the next two are those of the anchors, in size 1.
  misused_run = each(2, 3)
  _ = tasks.isolated(() => {
    var runs = 0
    explore(growing_from([0, 9]), limits, (edit outer, outer_number) => {
      _ = outer.number(outer_number)
      runs += 1
      if runs == misused_run {
        _ = explore(growing_from([0, 9]), inner_limits, (edit inner, _) => {
          _ = inner.number(outer_number)
          panic("the Part was accepted")
        })
      }

      Verdict.of(runs > 1)
    })
  }) catch _ {}

  expect runtime.last_stop()?.message == foreign_part
}

// The property is false, since it needs a tail that it has just found to be `nil` to be a `cons`.
// With `has_slip`, it asks the inner Input about that tail, where it should ask the outer one.
fn search_inside_search(head: Int, has_slip: Bool) -> Text {
  limits = Limits { max_size: 5 }
  report = explore(lists(9), limits, (edit outer, list) => {
    if outer.is_a(list, "nil") or outer.number(outer.field(list, "head")) != head {
      return :discarded
    }

    tail = outer.field(list, "tail")
    if outer.is_a(tail, "cons") { return :discarded }
    second = explore(lists(9), limits, (edit inner, own) => {
      if inner.is_a(own, "nil") or inner.is_a(inner.field(own, "tail"), "nil") { return :discarded }
      Verdict.of(if has_slip { inner.is_a(tail, "cons") } else { outer.is_a(tail, "cons") })
    })

    Verdict.of(second.outcome == :held)
  })

  "{report}"
}

test "a search that's ahead in sizes and behind in runs hasn't got equally far" {
  sim.allow_panics(1)
  head = each(0..10)
  expect search_inside_search(head, has_slip: false)
    .ends_with("\nRefuted by cons({head}, nil), of size 3.")

  ending = tasks.isolated(() => search_inside_search(head, has_slip: true)) catch _ {
    runtime.last_stop()?.message else "stopped"
  }

  expect ending == foreign_part
}

type SmallSize = Int where 1 <= it <= 4
type EarlyRun = Int where 1 <= it <= 6

// How a search goes. A size takes several runs if it's read, and one if it isn't. A run that fails
// sends the search back to any sizes that it skipped.
data Course { sizes_read: List<SmallSize>, failing_run: EarlyRun? }
data Progress { size: Int, runs: Int }

fn follow(course: Course, limits: Limits, visit: fn(edit Input, Part, Progress)) {
  var runs = 0
  _ = explore(growing_from([0]), limits, (edit input, number) => {
    runs += 1
    size = input.family.census.size
    if course.sizes_read.any(each => each == size) { _ = input.number(number) }
    visit(edit input, number, Progress { size, runs })
    Verdict.of(course.failing_run != runs)
  })
}

fn stages_of(course: Course, limits: Limits) -> List<Progress> {
  var stages = List<Progress>()
  follow(course, limits, (_, _, progress) => stages.push(progress))
  stages
}

test "at every stage of two searches, a Part is only accepted at the same size and run" (
  outer: Course,
  inner: Course,
  start_size: SmallSize,
) {
  set_time_limit(120s)
  sim.allow_panics(1000)
  limits = Limits { start_size, max_size: 4 }
  for given_at in stages_of(outer, limits) {
    for asked_at in stages_of(inner, limits) {
      ending = tasks.isolated(() => {
        follow(outer, limits, (_, part, outer_progress) => {
          if outer_progress != given_at { return }
          follow(inner, limits, (edit input, _, inner_progress) => {
            if inner_progress == asked_at { _ = input.number(part) }
          })
        })

        "accepted"
      }) catch _ {
        runtime.last_stop()?.message else "stopped"
      }

      expect ending == if given_at == asked_at { "accepted" } else { foreign_part }
    }
  }
}

test "an inner search may inspect the outer value, through the outer Input" {
  report = explore(up_to(9), Limits { max_size: 1 }, (edit outer, digit) => {
    holds(up_to(1), (edit inner, bit) => Verdict.of(outer.number(digit) + inner.number(bit) < 5))
  })

  expect report.outcome is :refuted(found) and found.value == :number(4)
  expect "{report.covered[0].failed}" == "6"
}

// Returns how many bags the census holds at the end of each run.
fn bag_counts(options: Size, limits: Limits) -> List<Size> {
  var counts = List<Size>()
  _ = explore(settings(options), limits, (edit input, root) => {
    _ = count_set(edit input, root, options)
    counts.push(input.family.census.bag_count())
    :passed
  })

  counts
}

fn times_cleared(counts: [Size]) -> Int {
  var times = 0
  for at in 1..counts.size {
    if counts[at] < counts[at - 1] { times += 1 }
  }

  times
}

test "the cache stays near its size, however many runs there are" {
  // A run here fills 11 holes, and each fill can need a bag for each of 5 halvings, and 3 more.
  one_run = 88
  expect bag_counts(10, Limits { max_size: 99 }).max() is some(most) and most > 2000
  expect bag_counts(10, Limits { max_size: 99, cache_size: 500 }).max() is some(most)
    and 500 < most <= 500 + one_run
}

test "a cache that's too small for one run stays small, but isn't cleared after every run" {
  counts = bag_counts(10, Limits { max_size: 99, cache_size: 0 })
  expect counts.size == 1024 and counts.all(count => count < 300)
  expect times_cleared(counts) < counts.size / 4
}

test "the cache is cleared with the default limits too" {
  set_time_limit(120s)
  counts = bag_counts(14, Limits { max_size: 99 })
  expect times_cleared(counts) > 0 and counts.all(count => count < 40_000)
}

// Each bag has an entry for every type, so a bag for each pair of fields would take gigabytes.
test "one run of a wide record takes only a few bags for each field" {
  counts = bag_counts(100, Limits { max_size: 999, max_runs: 1, cache_size: 100 })
  expect counts is [count] and count <= 1000
}

type Width = Int where 1 <= it <= 100

// A record whose fields take their types at random, from some ranges, options and lists. The
// definitions are in a random order.
fn random_record(edit rng: random.Rng, names: [Text]) -> Schema {
  kinds = names[..1 + rng.below(names.size)]
  var definitions = kinds.map(kind => match rng.below(3) {
    0 => numbers(kind, 0, 1)
    1 => choice(kind, [alternative("unset"), alternative("set", [("to", "Bit")])])
    else => list_of(kind, "Bit")
  })

  fields = names.map(name => (name[..], kinds[rng.below(kinds.size)][..]))
  definitions.extend([record("Record", fields), numbers("Bit", 0, 1)])
  rng.shuffle(edit definitions)
  Schema.new("Record", definitions)
}

test "the bags grow with a record's width times its logarithm, whatever order it's read in" (
  width: Width,
  seed: u64,
) {
  set_time_limit(120s)
  var rng = random.new(seed), names = List.filled_by(width, n => "{n}")
  schema = random_record(edit rng, names)
  rng.shuffle(edit names)

  var counts = List<Size>()
  _ = explore(schema, Limits { max_size: 999, max_runs: 20, cache_size: 0 }, (edit input, root) => {
    for name in names { _ = input.value(input.field(root, name)) }
    counts.push(input.family.census.bag_count())
    :passed
  })

  // A field may take a bag each time that the types can be halved, and a few more to be counted.
  var halvings = 0
  while (1 << halvings) < schema.types.size { halvings += 1 }
  one_run = (width + 1) * (halvings + 3)

  // The cache may grow to twice what one run needs before it's cleared, and then by one more run.
  expect counts[0] <= one_run and counts.all(count => count <= 3 * one_run)
}
