// A Part that's given to another search's Input, when one search runs inside another.

import sim
import ./samples { growing_from, lists, panic_of }
import ./smallfirst { Input, Limits, Part, Schema, Verdict, explore, numbers }

const foreign_part = "this Part belongs to another search's Input"

fn up_to(high: Int) -> Schema { Schema.new("N", [numbers("N", 0, high)]) }

fn holds(schema: Schema, property: fn(edit Input, Part) -> Verdict) -> Verdict {
  Verdict.of(explore(schema, Limits { max_size: 3 }, property).outcome == :held)
}

// This was once reported as "Held. Covered 10 values, the whole type."
test "an outer search's Part can't be read by an inner search's Input" {
  sim.allow_panics(1)
  expect panic_of(() => holds(up_to(9), (_, digit) => {
    holds(up_to(1), (edit inner, _) => Verdict.of(inner.number(digit) < 5))
  })) == foreign_part
}

test "an inner search's Part can't be read by an outer search's Input" {
  sim.allow_panics(1)
  expect panic_of(() => holds(up_to(1), (edit outer, _) => {
    holds(up_to(9), (_, digit) => Verdict.of(outer.number(digit) < 5))
  })) == foreign_part
}

type Question = is_a | name | field | value

// Both searches are in their first run of one type, and only their limits differ.
test "every kind of question refuses another search's Part" {
  sim.allow_panics(1)
  question = each(Question.all)
  one_run = Limits { max_size: 3, max_runs: 1 }
  expect panic_of(() => holds(lists(1), (edit outer, list) => {
    if not outer.is_a(list, "nil") { return :passed }
    _ = explore(lists(1), one_run, (edit inner, _) => {
      match question {
        :is_a => _ = inner.is_a(list, "nil")
        :name => _ = inner.name(list)
        :field => _ = inner.field(list, "head")
        :value => _ = inner.value(list)
      }

      :passed
    })

    :passed
  })) == foreign_part
}

test "searches with the same type and limits are told apart by how far they've got" {
  sim.allow_panics(1)

  // The second run is in the same size for numbers, and in the next one for these lists.
  schema = if each(true, false) { up_to(9) } else { lists(0) }
  expect panic_of(() => holds(schema, (_, outer_value) => {
    holds(schema, (edit inner, own) => Verdict.of(inner.value(outer_value) == inner.value(own)))
  })) == foreign_part
}

test "searches that only differ in their anchors are told apart" {
  sim.allow_panics(1)
  (other, its_first) = each((growing_from([9, 0]), 9), (growing_from([0]), 0), (up_to(9), 0))

  // The Part is only misused while both searches are in their first run.
  expect panic_of(() => holds(growing_from([0, 9]), (edit outer, digit) => {
    if outer.number(digit) != 0 { return :passed }
    holds(other, (edit inner, own) => {
      Verdict.of(inner.number(own) != its_first or inner.number(digit) == its_first)
    })
  })) == foreign_part
}

test "searches that only differ in their cache sizes are told apart" {
  sim.allow_panics(1)
  limits = Limits { max_size: 1, max_runs: 1 }
  expect panic_of(() => explore(up_to(9), limits, (_, digit) => {
    _ = explore(up_to(9), Limits { ..limits, cache_size: 1 }, (edit inner, _) => {
      Verdict.of(inner.number(digit) < 5)
    })

    :passed
  })) == foreign_part
}

test "a search that has gone back is told from one that hasn't, or that has no starting size" {
  sim.allow_panics(1)
  limits = Limits { start_size: 2, max_size: 2 }
  inner_limits = each(limits, Limits { max_size: 1 }, Limits { max_size: 2 })

  // The first run fails, and the next two are those of the anchors, in size 1.
  misused_run = each(2, 3)
  expect panic_of(() => {
    var runs = 0
    explore(growing_from([0, 9]), limits, (edit outer, outer_number) => {
      _ = outer.number(outer_number)
      runs += 1
      if runs == misused_run {
        _ = explore(growing_from([0, 9]), inner_limits, (edit inner, _) => {
          _ = inner.number(outer_number)
          panic("the Part was accepted")
        })
      }

      Verdict.of(runs > 1)
    })
  }) == foreign_part
}

// The property is false, since it needs a tail that it has just found to be `nil` to be a `cons`.
// With `has_slip`, it asks the inner Input about that tail, where it should ask the outer one.
fn search_inside_search(head: Int, has_slip: Bool) -> Text {
  limits = Limits { max_size: 5 }
  report = explore(lists(9), limits, (edit outer, list) => {
    if outer.is_a(list, "nil") or outer.number(outer.field(list, "head")) != head {
      return :discarded
    }

    tail = outer.field(list, "tail")
    if outer.is_a(tail, "cons") { return :discarded }
    second = explore(lists(9), limits, (edit inner, own) => {
      if inner.is_a(own, "nil") or inner.is_a(inner.field(own, "tail"), "nil") { return :discarded }
      Verdict.of(if has_slip { inner.is_a(tail, "cons") } else { outer.is_a(tail, "cons") })
    })

    Verdict.of(second.outcome == :held)
  })

  "{report}"
}

test "a search that's ahead in sizes and behind in runs hasn't got equally far" {
  sim.allow_panics(1)
  head = each(0..10)
  expect search_inside_search(head, has_slip: false)
    .ends_with("\nRefuted by cons({head}, nil), of size 3.")

  expect panic_of(() => search_inside_search(head, has_slip: true)) == foreign_part
}

type SmallSize = Int where 1 <= it <= 4
type EarlyRun = Int where 1 <= it <= 6

// How a search goes. A size takes several runs if it's read, and one if it isn't. A run that fails
// sends the search back to any sizes that it skipped.
data Course { sizes_read: List<SmallSize>, failing_run: EarlyRun? }
data Progress { size: Int, runs: Int }

fn follow(course: Course, limits: Limits, visit: fn(edit Input, Part, Progress)) {
  var runs = 0
  _ = explore(growing_from([0]), limits, (edit input, number) => {
    runs += 1
    size = input.family.census.size
    if course.sizes_read.any(each => each == size) { _ = input.number(number) }
    visit(edit input, number, Progress { size, runs })
    Verdict.of(course.failing_run != runs)
  })
}

fn stages_of(course: Course, limits: Limits) -> List<Progress> {
  var stages = List<Progress>()
  follow(course, limits, (_, _, progress) => stages.push(progress))
  stages
}

test "at every stage of two searches, a Part is only accepted at the same size and run" (
  outer: Course,
  inner: Course,
  start_size: SmallSize,
) {
  set_time_limit(120s)
  sim.allow_panics(1000)
  limits = Limits { start_size, max_size: 4 }
  for given_at in stages_of(outer, limits) {
    for asked_at in stages_of(inner, limits) {
      message = panic_of(() => {
        follow(outer, limits, (_, part, outer_progress) => {
          if outer_progress != given_at { return }
          follow(inner, limits, (edit input, _, inner_progress) => {
            if inner_progress == asked_at { _ = input.number(part) }
          })
        })
      })

      expect if given_at == asked_at { message is none } else { message == foreign_part }
    }
  }
}

test "an inner search may inspect the outer value, through the outer Input" {
  report = explore(up_to(9), Limits { max_size: 1 }, (edit outer, digit) => {
    holds(up_to(1), (edit inner, bit) => Verdict.of(outer.number(digit) + inner.number(bit) < 5))
  })

  expect report.outcome is :refuted(found) and found.value == :number(4)
  expect "{report.covered[0].failed}" == "6"
}
