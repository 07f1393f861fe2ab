// Runs the searches that are too large or too deep for an ordinary test.

import smallfirst { Definition, Limits, Schema, alternative, choice, numbers, record }

// Nearly every run meets a new combination of holes. This once took 1 GB.
fn covers_many_options() -> Bool {
  names = List.filled_by(18, n => "Option{n}")
  var definitions: List<Definition> = [record("Settings", names.map(name => (name[..], name[..])))]
  for n, name in names {
    definitions.push(choice(name, [alternative("unset"), alternative("set", [("to", "Level{n}")])]))
    definitions.push(numbers("Level{n}", 0, n))
  }

  settings = Schema.new("Settings", definitions)
  report = smallfirst.explore(settings, Limits { max_size: 99 }, (edit input, root) => {
    for name in names { _ = input.name(input.field(root, name)) }
    :passed
  })

  // Option n has n + 2 values, so there are 19! in all.
  report.is_exhaustive
    and report.runs == 1 << 18
    and report.values_covered().to_u64() == 121_645_100_408_832_000
}

// The property fails from its 50,000th call, since looking that deep in every run would be slow.
fn builds_a_deep_counterexample() -> Bool {
  depth = 50_000
  chain = choice("Chain", [alternative("end"), alternative("link", [("next", "Chain")])])
  var calls = 0
  report = smallfirst.explore(Schema.new("Chain", [chain]), Limits { max_size: depth }, (_, _) => {
    calls += 1
    if calls < depth { :passed } else { :failed }
  })

  report.outcome is :refuted(found) and "{found.value}".count("link") == depth - 1
}

fn main() -> u8 {
  if not covers_many_options() {
    Log.line("a record of 18 optional fields wasn't covered exactly")
    return 1
  }

  if not builds_a_deep_counterexample() {
    Log.line("a counterexample that's 50,000 levels deep wasn't reported")
    return 1
  }

  0
}
