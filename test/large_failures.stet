// Checks that a failure among very large or very deep values is reported, in 10 seconds and 2 GB
// for each search.

import big { Nat }
import smallfirst {
  Definition, Input, Limits, Part, Report, Schema, SchemaError, Verdict, alternative, choice,
  explore, numbers, record,
}
import tasks
import ./checking

fn reports(runs: Int, ending: Str, search: concurrent fn() -> Report fails SchemaError) -> Bool {
  checking.reports(runs, ending, search, tasks.Limits { cpu: :total(10s), memory: 2_000_000_000 })
}

fn only(size: Size, max_runs: Size? = none) -> Limits {
  Limits { start_size: size, max_size: size, max_runs }
}

fn expressions() -> Schema {
  Schema.new("Expr", [
    choice("Expr", [
      alternative("add", [("left", "Expr"), ("right", "Expr")]),
      alternative("neg", [("inner", "Expr")]),
      alternative("lit", [("digit", "Digit")]),
    ]),
    numbers("Digit", 0, 9),
  ])
}

fn trees(is_fork_first: Bool) -> Schema {
  (fork, leaf) = (alternative("fork", [("left", "Tree"), ("right", "Tree")]), alternative("leaf"))
  Schema.new("Tree", [choice("Tree", if is_fork_first { [fork, leaf] } else { [leaf, fork] })])
}

fn chains() -> Schema {
  link = alternative("link", [("next", "Chain")])
  Schema.new("Chain", [choice("Chain", [alternative("end"), link])])
}

fn fail_at_the_end(edit input: Input, chain: Part) -> Verdict {
  var rest = chain
  while input.is_a(rest, "link") { rest = input.field(rest, "next") }
  :failed
}

fn finds_a_small_expression() -> Bool {
  reports(6, "Refuted by add(lit(0), lit(0)), of size 5. Only add(_, _) was inspected.", () => {
    explore(expressions(), only(1500, max_runs: 100), (edit input, root) => {
      Verdict.of(input.name(root) != "add")
    })
  })
}

fn finds_a_small_tree(is_fork_first: Bool) -> Bool {
  reports(3, "Refuted by fork(leaf, leaf), of size 3. Only fork(_, _) was inspected.", () => {
    explore(trees(is_fork_first), only(2001), (edit input, root) => {
      Verdict.of(input.name(root) != "fork")
    })
  })
}

// These all start at a size whose one value is a million levels deep, and don't show that value.
fn passes_over_a_long_chain() -> Bool {
  held = reports(1, "Held. Covered 1 value, from size 1000000 up to size 1000000.", () => {
    explore(chains(), only(1_000_000), (_, _) => :passed)
  })

  unread = reports(2, "Refuted by end, of size 1. Only _ was inspected.", () => {
    explore(chains(), only(1_000_000), (_, _) => :failed)
  })

  unsettled = reports(
    1,
    "Failed at size 1000000, but the budget ran out before the smaller sizes were checked.",
    () => explore(chains(), only(1_000_000, max_runs: 1), (_, _) => :failed),
  )

  followed = reports(2, "Refuted by end, of size 1.", () => {
    explore(chains(), only(1_000_000), fail_at_the_end)
  })

  held and unread and unsettled and followed
}

// Only the run of this size fails, so that chain is the one that's shown. The other runs read
// nothing, since following every shorter chain would take hours.
fn shows_a_long_chain(size: Size, limits: Limits, is_followed: Bool) -> Bool {
  chain = "{"link(".repeat(size - 1)}end{")".repeat(size - 1)}"
  unread = if is_followed { "" } else { " Only _ was inspected." }

  // Each size has one value, and so takes one run.
  failing_run = size - limits.start_size + 1
  reports(size, "Refuted by {chain}, of size {size}.{unread}", () => {
    var runs = 0
    explore(chains(), limits, (edit input, root) => {
      runs += 1
      if runs != failing_run { return :passed }
      if is_followed { fail_at_the_end(edit input, root) } else { :failed }
    })
  })
}

fn row_of(name: Str, count: Size, item: Str) -> Definition {
  record(name, List.filled_by(count, n => "{n}").map(field => (field[..], item)))
}

// Each level is a record's name and its width. The fields of the last are bits.
fn search_image(levels: [(Str, Size)]) -> Report {
  var definitions: List<Definition> = [numbers("Bit", 0, 1)], item = "Bit"[..]
  for (name, width) in reverse levels {
    definitions.push(row_of(name, width, item))
    item = name
  }

  limits = Limits { max_size: 100_000, max_runs: 10 }
  explore(Schema.new(item, definitions), limits, (edit input, image) => {
    var first = image
    for _ in levels { first = input.field(first, "0") }
    Verdict.of(input.number(first) != 1)
  })
}

// Returns the report that the first bit of an image should get, when it fails for being 1.
fn image_report(levels: [(Str, Size)], size: Int, bits: Size) -> Text {
  var value = "1", blank = "0", pattern = "1"
  for (name, width) in reverse levels {
    value = "{name}({value}{", {blank}".repeat(width - 1)})"
    blank = "{name}({blank}{", {blank}".repeat(width - 1)})"
    pattern = "{name}({pattern}{", _".repeat(width - 1)})"
  }

  half = Nat.from_u64(1).shl(bits - 1)
  "size {size}: {half} passed, {half} failed, 0 discarded, in 2 runs\n"
    + "Refuted by {value}, of size {size}. Only {pattern} was inspected."
}

fn shows_an_image(levels: [(Str, Size)], size: Int, bits: Size) -> Bool {
  reports(2, image_report(levels, size, bits), () => search_image(levels))
}

fn main() -> u8 {
  results = [
    finds_a_small_expression(),
    finds_a_small_tree(is_fork_first: true),
    finds_a_small_tree(is_fork_first: false),
    passes_over_a_long_chain(),
    shows_a_long_chain(50_000, Limits { max_size: 50_000 }, is_followed: false),
    shows_a_long_chain(1_000_000, only(1_000_000), is_followed: true),
    shows_a_long_chain(
      1_000_000,
      Limits { start_size: 1_000_000, max_size: 2_000_000 },
      is_followed: false,
    ),
    shows_an_image([("Image", 256), ("Row", 256)], size: 65_793, bits: 65_536),
    shows_an_image([("Image", 100), ("Row", 100), ("Pixel", 3)], size: 40_101, bits: 30_000),
  ]

  if results.has(false) { 1 } else { 0 }
}
