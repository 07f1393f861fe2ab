// Checks that a failure among very large values is reported, in 10 seconds and 2 GB for each
// search.

import big { Nat }
import smallfirst {
  Definition, Input, Limits, Part, Report, Schema, SchemaError, Verdict, alternative, choice,
  explore, numbers, record,
}
import tasks

// Says whether a search takes so many runs and has these last lines, and logs why if it doesn't.
fn reports(runs: Int, ending: Str, search: concurrent fn() -> Report fails SchemaError) -> Bool {
  limits = tasks.Limits { cpu: :total(10s), memory: 2_000_000_000 }
  (seen_runs, text) = tasks.isolated(limits, f: () => {
    report = search()
    (report.runs, "\n{report}")
  }) catch tasks.StopReport(stop) {
    Log.line("no report ({stop}), where it should end: {ending.first_bytes(80)}")
    return false
  }

  if seen_runs == runs and text.ends_with("\n{ending}") { return true }
  Log.line("{seen_runs} runs, and not {runs}, or it doesn't end: {ending.first_bytes(80)}")
  false
}

fn only(size: Size, max_runs: Size? = none) -> Limits {
  Limits { start_size: size, max_size: size, max_runs }
}

fn expressions() -> Schema {
  Schema.new("Expr", [
    choice("Expr", [
      alternative("add", [("left", "Expr"), ("right", "Expr")]),
      alternative("neg", [("inner", "Expr")]),
      alternative("lit", [("digit", "Digit")]),
    ]),
    numbers("Digit", 0, 9),
  ])
}

fn trees(is_fork_first: Bool) -> Schema {
  (fork, leaf) = (alternative("fork", [("left", "Tree"), ("right", "Tree")]), alternative("leaf"))
  Schema.new("Tree", [choice("Tree", if is_fork_first { [fork, leaf] } else { [leaf, fork] })])
}

fn chains() -> Schema {
  link = alternative("link", [("next", "Chain")])
  Schema.new("Chain", [choice("Chain", [alternative("end"), link])])
}

fn fail_at_the_end(edit input: Input, chain: Part) -> Verdict {
  var rest = chain
  while input.is_a(rest, "link") { rest = input.field(rest, "next") }
  :failed
}

fn finds_a_small_expression() -> Bool {
  reports(6, "Refuted by add(lit(0), lit(0)), of size 5. Only add(_, _) was inspected.", () => {
    explore(expressions(), only(1500, max_runs: 100), (edit input, root) => {
      Verdict.of(input.name(root) != "add")
    })
  })
}

fn finds_a_small_tree(is_fork_first: Bool) -> Bool {
  reports(3, "Refuted by fork(leaf, leaf), of size 3. Only fork(_, _) was inspected.", () => {
    explore(trees(is_fork_first), only(2001), (edit input, root) => {
      Verdict.of(input.name(root) != "fork")
    })
  })
}

fn finds_a_short_chain() -> Bool {
  unread = reports(2, "Refuted by end, of size 1. Only _ was inspected.", () => {
    explore(chains(), only(1_000_000), (_, _) => :failed)
  })

  unsettled = reports(
    1,
    "Failed at size 1000000, but the budget ran out before the smaller sizes were checked.",
    () => explore(chains(), only(1_000_000, max_runs: 1), (_, _) => :failed),
  )

  followed = reports(2, "Refuted by end, of size 1.", () => {
    explore(chains(), only(1_000_000), fail_at_the_end)
  })

  unread and unsettled and followed
}

// Only the first run fails, so the chain that's shown is as long as the starting size. The others
// read nothing, since following every shorter chain would take hours.
fn shows_a_long_chain(is_followed: Bool) -> Bool {
  size = 1_000_000
  chain = "{"link(".repeat(size - 1)}end{")".repeat(size - 1)}"
  unread = if is_followed { "" } else { " Only _ was inspected." }
  reports(size, "Refuted by {chain}, of size {size}.{unread}", () => {
    var runs = 0
    explore(chains(), only(size), (edit input, root) => {
      runs += 1
      if runs > 1 {
        :passed
      } else if is_followed {
        fail_at_the_end(edit input, root)
      } else {
        :failed
      }
    })
  })
}

fn row_of(name: Str, count: Size, item: Str) -> Definition {
  record(name, List.filled_by(count, n => "{n}").map(field => (field[..], item)))
}

// Each level is a record's name and its width. The fields of the last are bits.
fn search_image(levels: [(Str, Size)]) -> Report {
  var definitions: List<Definition> = [numbers("Bit", 0, 1)], item = "Bit"[..]
  for (name, width) in reverse levels {
    definitions.push(row_of(name, width, item))
    item = name
  }

  limits = Limits { max_size: 100_000, max_runs: 10 }
  explore(Schema.new(item, definitions), limits, (edit input, image) => {
    var first = image
    for _ in levels { first = input.field(first, "0") }
    Verdict.of(input.number(first) != 1)
  })
}

// Returns the report that the first bit of an image should get, when it fails for being 1.
fn image_report(levels: [(Str, Size)], size: Int, bits: Size) -> Text {
  var value = "1", blank = "0", pattern = "1"
  for (name, width) in reverse levels {
    value = "{name}({value}{", {blank}".repeat(width - 1)})"
    blank = "{name}({blank}{", {blank}".repeat(width - 1)})"
    pattern = "{name}({pattern}{", _".repeat(width - 1)})"
  }

  half = Nat.from_u64(1).shl(bits - 1)
  "size {size}: {half} passed, {half} failed, 0 discarded, in 2 runs\n"
    + "Refuted by {value}, of size {size}. Only {pattern} was inspected."
}

fn shows_an_image(levels: [(Str, Size)], size: Int, bits: Size) -> Bool {
  reports(2, image_report(levels, size, bits), () => search_image(levels))
}

fn main() -> u8 {
  results = [
    finds_a_small_expression(),
    finds_a_small_tree(is_fork_first: true),
    finds_a_small_tree(is_fork_first: false),
    finds_a_short_chain(),
    shows_a_long_chain(is_followed: true),
    shows_a_long_chain(is_followed: false),
    shows_an_image([("Image", 256), ("Row", 256)], size: 65_793, bits: 65_536),
    shows_an_image([("Image", 100), ("Row", 100), ("Pixel", 3)], size: 40_101, bits: 30_000),
  ]

  if results.has(false) { 1 } else { 0 }
}
