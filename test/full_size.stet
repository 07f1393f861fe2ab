// Runs the searches that hold, and that are too wide for an ordinary test.

import big { Nat }
import smallfirst {
  Definition, Limits, Schema, Verdict, alternative, choice, explore, growing_numbers, numbers,
  record,
}
import ./checking { reports }

// Nearly every run meets a new combination of holes. This once took 1 GB.
fn covers_many_options() -> Bool {
  names = List.filled_by(18, n => "Option{n}")
  var definitions: List<Definition> = [record("Settings", names.map(name => (name[..], name[..])))]
  for n, name in names {
    definitions.push(choice(name, [alternative("unset"), alternative("set", [("to", "Level{n}")])]))
    definitions.push(numbers("Level{n}", 0, n))
  }

  // Option n has n + 2 values, so there are 19! in all.
  reports(1 << 18, "Held. Covered 121645100408832000 values, the whole type.", () => {
    explore(Schema.new("Settings", definitions), Limits { max_size: 99 }, (edit input, root) => {
      for name in names { _ = input.name(input.field(root, name)) }
      :passed
    })
  })
}

// All but the last of these anchors have no number but their own, so each further number comes
// after 199,999 zones that have run out.
fn passes_over_many_anchors() -> Bool {
  anchors = List.filled_by(200_000, n => Int(n))
  schema = Schema.new("N", [growing_numbers("N", 0, Int.max_value(), anchors)])
  runs = 199_999 + (1 << 20)
  reports(runs, "Held. Covered {runs} values, up to size 21.", () => {
    var expected = 0
    explore(schema, Limits { max_size: 21 }, (edit input, root) => {
      expected += 1
      Verdict.of(input.number(root) == expected - 1)
    })
  })
}

// The last size is that of 20 numbers that are each as far from zero as an Int can be.
fn covers_a_record_of_every_int() -> Bool {
  names = List.filled_by(20, n => "Int{n}")
  var definitions = names.map(name => growing_numbers(name, Int.min_value(), Int.max_value()))
  definitions.push(record("Ints", names.map(name => (name[..], name[..]))))
  (smallest, largest) = (1 + 20, 1 + 20 * 65)
  ending = "size {largest}: 1 passed, 0 failed, 0 discarded, in 1 run\n"
    + "Held. Covered {Nat.from_u64(1).shl(20 * 64)} values, the whole type."
  reports(largest - smallest + 1, ending, () => {
    explore(Schema.new("Ints", definitions), Limits { max_size: 9999 }, (_, _) => :passed)
  })
}

fn main() -> u8 {
  results = [covers_many_options(), passes_over_many_anchors(), covers_a_record_of_every_int()]
  if results.has(false) { 1 } else { 0 }
}
