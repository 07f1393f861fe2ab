# Reviews

## 2027-01-07, at 93ce995

### What I tried
- 60,000 random searches in a built program, against a model written in Python from README.md and
  NOTES.md. They mixed recursive types, plain and growing ranges (at both ends of the Ints too),
  starting sizes, limits, budgets, cache sizes and orders of inspection, up to size 12. Every report
  matched, word for word, as did `runs`, `next_size()`, `is_exhaustive` and `family_size`.
- As an importer: README.md's first two programs, the ticket's case 7 under 13 budgets and 3 starting
  sizes, searches inside searches, odd names, and a schema of 1,000 types. Also limits and starting
  sizes of 2^56. Nothing was wrong.
- Large starting sizes with a property that fails, changing one argument at a time. That found both
  bugs. I saw no wrong count or counterexample anywhere.

### Bug 1: a search with a starting size can take minutes to report a tiny counterexample
```stet
exprs = Schema.new("Expr", [
  choice("Expr", [
    alternative("add", [("l", "Expr"), ("r", "Expr")]),
    alternative("neg", [("e", "Expr")]),
    alternative("lit", [("n", "Digit")]),
  ]),
  numbers("Digit", 0, 9),
])
limits = Limits { start_size: 1500, max_size: 1500, max_runs: 100 }
report = explore(exprs, limits, (edit input, root) => Verdict.of(input.name(root) != "add"))
```
**Right:** "Refuted by add(lit(0), lit(0)), of size 5.", in about a second. It takes 6 runs, and each
reads only the root. The same search from size 1 takes under 0.01 s, and from size 1,500 with a
property that just passes it takes 0.4 s.

**Seen:** that report after 102 s and 117 s, in two runs of a built program. From size 1,000 it takes
19 s, and from 500 it takes 1.4 s. The order of the alternatives matters. Binary trees, from size 2,001
with a property that fails on any `fork`, take 0.13 s if `leaf` is listed first, and 64 s if `fork` is.

### Bug 2: a search with a very large starting size crashes, though its counterexample has size 1
```stet
chain = choice("Chain", [alternative("end"), alternative("link", [("next", "Chain")])])
limits = Limits { start_size: 1_000_000, max_size: 1_000_000 }
report = explore(Schema.new("Chain", [chain]), limits, (_, _) => :failed)
```
**Right:** "Refuted by end, of size 1.", by rule 1 in NOTES.md, and as starts at 1 and at 500,000
give. test/full_size.stet uses this type and these limits with a property that passes. README.md warns
of values over 50,000 levels deep, but the property reads nothing, and the answer is one level deep.

**Seen:** the built program exits with 101 and no report: "stopped: Depth at input.stet:149. The
recursion is too deep". So does a start at 700,000.

### For the owner to decide
These are all documented. I tried each, and each could hurt a user.
1. **A failure that was found can be impossible to see.** Take lists of digits, and a property that
   reads the whole list and fails if it has 20 items. From size 41, the very first run fails. With a
   budget of 10 million, the report ends "Failed at size 41, but the budget ran out before the smaller
   sizes were checked.", and has no value. README.md says to raise the budget, but the smaller sizes
   need 10^19 runs. With no budget, I stopped it after 20 s. The ticket says that "a failure is
   reported with a counterexample". Should the report show that value, marked as perhaps not the
   smallest? This is the open question in NOTES.md.
2. **With no budget, a failure in a wide plain range is never reported.** For `numbers` over every
   Int, "the number isn't negative" fails in the first run, and the search goes on to finish that
   size's 2^64 runs. I stopped it after 20 s. With a budget of 1,000 it's refuted at once. Should a
   user be able to stop at the first counterexample?
3. **A Part that's given to the wrong search can end in a false "Held".** Give an outer and an inner
   search of digits the same `Limits { max_size: 1, max_runs: 1 }`. Have the inner property test
   `inner_input.number(outer_part) != 7`, and the outer one fail if the inner is refuted. The report
   ends "Held. Covered 10 values, the whole type." Without that budget, the slip is a panic, as it
   should be. This is the exception in rule 7.

## 2027-01-07, a second review, at fd979e4

### What I tried
All of it is through callers that I didn't commit. I saw no wrong count or counterexample from a
property that uses its own Parts.
- Sizes up to 300, with counts of up to 1,489 digits. In 75 searches of expressions with growing and
  plain ranges, under 7 starting sizes and 3 cache sizes, each size's totals matched a separate count
  in Python, as did `values_covered()` and `family_size`.
- Four searches against the code from before each of the last two tickets (rules 10 and 12). The
  reports are the same. They take at most 3% more instructions than before starting sizes, and at most
  7% more than before growing ranges.
- Eight searches at once on one Schema, with a property that sleeps. Also a search under a CPU limit,
  a failure while going back, a constant Schema, and a value 50,000 deep under `stet test`. A
  JavaScript build gave the same three reports as a native one. README.md's run counts for lists of
  -1000 to 1000 are right, and its speeds are about right.
- Seven ways to get round the record of what was inspected, such as reading the Input in a task. None
  compiles.
- Large values of a fixed shape, long lists, and inner searches that have got to different points.

### Bug 3: reporting a large counterexample takes gigabytes, with no starting size
```stet
fn row_of(name: Str, count: Int, item: Str) -> Definition {
  record(name, List.filled_by(count, n => "f{n}").map(field => (field[..], item)))
}

images = Schema.new("Image", [
  row_of("Image", 256, "Row"),
  row_of("Row", 256, "Bit"),
  numbers("Bit", 0, 1),
])
report = explore(images, Limits { max_size: 100_000, max_runs: 10 }, (edit input, image) => {
  Verdict.of(input.number(input.field(input.field(image, "f0"), "f0")) != 1)
})
```
**Right:** refuted by the image whose only 1 is its first bit, at about the cost of a search that holds.
It takes 2 runs, which each read one bit, and the value is 3 levels deep. With `!= 2`, the same 2 runs
hold in 1 s and 1.3 GB. README.md says that the cache stays near `cache_size`, or near what one run needs.

**Seen:** no report. It passed 12 GB in 6 s, and I stopped it. At 128 by 128 it takes 6.3 GB, where
holding takes 0.15 GB, and at 64 by 64 it takes 0.4 GB, so 256 by 256 would need about 100 GB. A
`cache_size` of 100 makes no difference. An image of 100 by 100 pixels with three fields each also passes
12 GB, and holds in 0.3 GB. It may be related to bugs 1 and 2, but those need a starting size.

### Bug 4: another search's Part can be accepted though the two haven't got equally far
```stet
lists = Schema.new("List", [list_of("List", "Digit"), numbers("Digit", 0, 9)])
limits = Limits { max_size: 5 }
report = explore(lists, limits, (edit outer, a) => {
  if outer.is_a(a, "nil") or outer.number(outer.field(a, "head")) != 3 { return :discarded }
  rest = outer.field(a, "tail")
  if outer.is_a(rest, "cons") { return :discarded }
  second = explore(lists, limits, (edit inner, b) => {
    if inner.is_a(b, "nil") or inner.is_a(inner.field(b, "tail"), "nil") { return :discarded }
    Verdict.of(inner.is_a(rest, "cons"))  // The slip: this should ask `outer`.
  })
  Verdict.of(second.outcome == :held)
})
```
**Right:** the panic "this Part belongs to another search's Input", by rule 7 in NOTES.md. The outer
search is in its 5th run, at size 3, and the inner one is in its 3rd, at size 5, so the rule's exception
doesn't apply. With 2 or 4 in place of the 3, it does panic.

**Seen:** "Held. Covered 111 values, up to size 5." Without the slip, the property is refuted by
`cons(3, nil)`. This is minor, since it takes a slip and a coincidence, and README.md's advice to give the
inner search different limits avoids it.

### For the owner to decide
README.md names each of these gaps, but not how much it can cost.

4. **A panic in the code under test gives no counterexample.** With lists of digits and code that
   divides by the second item minus 7, the program exits with 101, and names no value or size. Overflows
   and bad indexes are among the bugs that small values find best. It works to read the value first, and
   then call the code in `tasks.isolated`, but README.md doesn't say so, and the Input can't be read in
   there. Should it show that, or should a panic count as a failure?
5. **A limit on a list's length is out of reach beyond a thousand or two.** Take a property that walks
   a list of bytes without reading them, and fails above N items. For 1,024 it takes 2 s and 0.9 GB, as
   README.md says, but for 2,048 it takes 29 s and 6 GB, in 2,050 runs. For 4,096, starting at the size
   that fails, I stopped it at 12 GB. With growing Ints as items, 512 takes 22 s, and I stopped 1,024
   after 200 s.
6. **The default cache can make a search 9 times slower.** A record of 16 optional growing numbers,
   with a type each and a property that only asks which are set, takes 45 s up to size 50. With a
   `cache_size` of 10 million, it takes 5 s and 0.6 GB. With 14 fields, up to size 60, it's 18 s against
   2 s, and both take 170 MB, so there the default saves no memory.
