// Compares what a search costs when it fails with what the same runs cost when they pass. The cost
// is the test's count of steps, which doesn't depend on the machine.

import random
import runtime
import smallfirst { Limits, Report, Verdict, explore }
import ./sketches { Sketch, random_types, to_schema }

// A little more than it takes to choose and write one alternative of a small type.
const steps_for_each_part = 1000

fn steps_so_far() -> Int {
  runtime.read(:test_steps) else panic("a test counts its steps")
}

fn measure(search: fn() -> Report) -> (Report, Int) {
  before = steps_so_far()
  report = search()
  (report, steps_so_far() - before)
}

// Returns some types whose root is a record of rows, each of which is a record of the old root.
fn in_a_grid(types: [Sketch], rows: Size, columns: Size) -> List<Sketch> {
  var grid: List<Sketch> = [:choice([List.filled(rows, 1)]), :choice([List.filled(columns, 2)])]
  for sketch in types {
    if sketch is :choice(alternatives) {
      grid.push(:choice(alternatives.map(fields => fields.map(id => id + 2))))
    } else {
      grid.push(sketch)
    }
  }

  grid
}

// The first run fails. Unless every run does, the smaller sizes then pass, so that the value that's
// shown has more room than its holes need.
fn compare_costs(seed: u64, always_fails: Bool) {
  var rng = random.new(seed)
  cell = random_types(edit rng, :either, max_width: 40)
  schema = to_schema(in_a_grid(cell, 1 + rng.below(10), 1 + rng.below(10)))
  limits = Limits { start_size: 1 + rng.below(150), max_size: 200 }

  var runs = 0
  (report, failing) = measure(() => explore(schema, limits, (_, _) => {
    runs += 1
    Verdict.of(runs > 1 and not always_fails)
  }))

  :refuted(found) = report.outcome else return

  // With no budget at all, a search stops at the size of its first run.
  failed_size = explore(schema, Limits { ..limits, max_runs: 0 }, (_, _) => :passed).next_size()
  (_, passing) = measure(() => explore(schema, Limits { max_size: failed_size }, (_, _) => :passed))

  // A search that goes back counts the smaller sizes a second time. Sharing out spare room among
  // the holes is like a third count, which a property that only depends on its Input never needs.
  countings = if always_fails { 2 } else { 3 }
  expect failing <= countings * passing + steps_for_each_part * found.size
}

test "a failure costs about what passing does, and a little for each part that's shown" (
  seed: u64,
  always_fails: Bool,
) {
  set_time_limit(120s)
  compare_costs(seed, always_fails)
}

test "a failure costs about what passing does when its 28 holes share 89 of spare room" {
  compare_costs(10304659866607452249, false)
}
