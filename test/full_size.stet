// Runs the searches that are too large or too deep for an ordinary test.

import big { Nat }
import smallfirst {
  Definition, Limits, Schema, Verdict, alternative, choice, growing_numbers, numbers, record,
}

// Nearly every run meets a new combination of holes. This once took 1 GB.
fn covers_many_options() -> Bool {
  names = List.filled_by(18, n => "Option{n}")
  var definitions: List<Definition> = [record("Settings", names.map(name => (name[..], name[..])))]
  for n, name in names {
    definitions.push(choice(name, [alternative("unset"), alternative("set", [("to", "Level{n}")])]))
    definitions.push(numbers("Level{n}", 0, n))
  }

  settings = Schema.new("Settings", definitions)
  report = smallfirst.explore(settings, Limits { max_size: 99 }, (edit input, root) => {
    for name in names { _ = input.name(input.field(root, name)) }
    :passed
  })

  // Option n has n + 2 values, so there are 19! in all.
  report.is_exhaustive
    and report.runs == 1 << 18
    and report.values_covered().to_u64() == 121_645_100_408_832_000
}

// The property fails from its 50,000th call, since looking that deep in every run would be slow.
fn builds_a_deep_counterexample() -> Bool {
  depth = 50_000
  chain = choice("Chain", [alternative("end"), alternative("link", [("next", "Chain")])])
  var calls = 0
  report = smallfirst.explore(Schema.new("Chain", [chain]), Limits { max_size: depth }, (_, _) => {
    calls += 1
    if calls < depth { :passed } else { :failed }
  })

  report.outcome is :refuted(found) and "{found.value}".count("link") == depth - 1
}

// All but the last of these anchors have no number but their own, so each further number comes
// after 199,999 zones that have run out.
fn passes_over_many_anchors() -> Bool {
  anchors = List.filled_by(200_000, n => Int(n))
  schema = Schema.new("N", [growing_numbers("N", 0, Int.max_value(), anchors)])
  var expected = 0
  report = smallfirst.explore(schema, Limits { max_size: 21 }, (edit input, root) => {
    expected += 1
    Verdict.of(input.number(root) == expected - 1)
  })

  report.outcome == :held and report.runs == 199_999 + (1 << 20)
}

// The last size is that of 20 numbers that are each as far from zero as an Int can be.
fn covers_a_record_of_every_int() -> Bool {
  names = List.filled_by(20, n => "Int{n}")
  var definitions = names.map(name => growing_numbers(name, Int.min_value(), Int.max_value()))
  definitions.push(record("Ints", names.map(name => (name[..], name[..]))))
  ints = Schema.new("Ints", definitions)
  report = smallfirst.explore(ints, Limits { max_size: 9999 }, (_, _) => :passed)
  report.is_exhaustive
    and report.covered.size == 1 + 20 * 65
    and report.values_covered() == Nat.from_u64(1).shl(20 * 64)
}

fn starts_high_and_goes_back() -> Bool {
  size = 1_000_000
  chain = choice("Chain", [alternative("end"), alternative("link", [("next", "Chain")])])
  chains = Schema.new("Chain", [chain])
  held = smallfirst.explore(chains, Limits { start_size: size, max_size: size }, (_, _) => :passed)

  // Only the first run fails, so the search goes back over every size that it skipped.
  depth = 50_000
  var calls = 0
  refuted = smallfirst.explore(chains, Limits { start_size: depth, max_size: size }, (_, _) => {
    calls += 1
    Verdict.of(calls > 1)
  })

  held.outcome == :held
    and held.runs == 1
    and refuted.outcome is :refuted(found)
    and found.size == depth
    and refuted.runs == depth
}

fn main() -> u8 {
  if not covers_many_options() {
    Log.line("a record of 18 optional fields wasn't covered exactly")
    return 1
  }

  if not builds_a_deep_counterexample() {
    Log.line("a counterexample that's 50,000 levels deep wasn't reported")
    return 1
  }

  if not passes_over_many_anchors() {
    Log.line("a range with 200,000 anchors wasn't searched in order")
    return 1
  }

  if not covers_a_record_of_every_int() {
    Log.line("a record of 20 growing Ints wasn't covered exactly")
    return 1
  }

  if not starts_high_and_goes_back() {
    Log.line("a search with a very large starting size didn't take just the runs that it needs")
    return 1
  }

  0
}
