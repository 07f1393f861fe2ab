# Reviews

## 2027-01-07, at 93ce995

### What I tried
- 60,000 random searches in a built program, against a model written in Python from README.md and
  NOTES.md. They mixed recursive types, plain and growing ranges (at both ends of the Ints too),
  starting sizes, limits, budgets, cache sizes and orders of inspection, up to size 12. Every report
  matched, word for word, as did `runs`, `next_size()`, `is_exhaustive` and `family_size`.
- As an importer: README.md's first two programs, the ticket's case 7 under 13 budgets and 3 starting
  sizes, searches inside searches, odd names, and a schema of 1,000 types. Also limits and starting
  sizes of 2^56. Nothing was wrong.
- Large starting sizes with a property that fails, changing one argument at a time. That found both
  bugs. I saw no wrong count or counterexample anywhere.

### Bug 1: a search with a starting size can take minutes to report a tiny counterexample
```stet
exprs = Schema.new("Expr", [
  choice("Expr", [
    alternative("add", [("l", "Expr"), ("r", "Expr")]),
    alternative("neg", [("e", "Expr")]),
    alternative("lit", [("n", "Digit")]),
  ]),
  numbers("Digit", 0, 9),
])
limits = Limits { start_size: 1500, max_size: 1500, max_runs: 100 }
report = explore(exprs, limits, (edit input, root) => Verdict.of(input.name(root) != "add"))
```
**Right:** "Refuted by add(lit(0), lit(0)), of size 5.", in about a second. It takes 6 runs, and each
reads only the root. The same search from size 1 takes under 0.01 s, and from size 1,500 with a
property that just passes it takes 0.4 s.

**Seen:** that report after 102 s and 117 s, in two runs of a built program. From size 1,000 it takes
19 s, and from 500 it takes 1.4 s. The order of the alternatives matters. Binary trees, from size 2,001
with a property that fails on any `fork`, take 0.13 s if `leaf` is listed first, and 64 s if `fork` is.

### Bug 2: a search with a very large starting size crashes, though its counterexample has size 1
```stet
chain = choice("Chain", [alternative("end"), alternative("link", [("next", "Chain")])])
limits = Limits { start_size: 1_000_000, max_size: 1_000_000 }
report = explore(Schema.new("Chain", [chain]), limits, (_, _) => :failed)
```
**Right:** "Refuted by end, of size 1.", by rule 1 in NOTES.md, and as starts at 1 and at 500,000
give. test/full_size.stet uses this type and these limits with a property that passes. README.md warns
of values over 50,000 levels deep, but the property reads nothing, and the answer is one level deep.

**Seen:** the built program exits with 101 and no report: "stopped: Depth at input.stet:149. The
recursion is too deep". So does a start at 700,000.

### For the owner to decide
These are all documented. I tried each, and each could hurt a user.
1. **A failure that was found can be impossible to see.** Take lists of digits, and a property that
   reads the whole list and fails if it has 20 items. From size 41, the very first run fails. With a
   budget of 10 million, the report ends "Failed at size 41, but the budget ran out before the smaller
   sizes were checked.", and has no value. README.md says to raise the budget, but the smaller sizes
   need 10^19 runs. With no budget, I stopped it after 20 s. The ticket says that "a failure is
   reported with a counterexample". Should the report show that value, marked as perhaps not the
   smallest? This is the open question in NOTES.md.
2. **With no budget, a failure in a wide plain range is never reported.** For `numbers` over every
   Int, "the number isn't negative" fails in the first run, and the search goes on to finish that
   size's 2^64 runs. I stopped it after 20 s. With a budget of 1,000 it's refuted at once. Should a
   user be able to stop at the first counterexample?
3. **A Part that's given to the wrong search can end in a false "Held".** Give an outer and an inner
   search of digits the same `Limits { max_size: 1, max_runs: 1 }`. Have the inner property test
   `inner_input.number(outer_part) != 7`, and the outer one fail if the inner is refuted. The report
   ends "Held. Covered 10 values, the whole type." Without that budget, the slip is a panic, as it
   should be. This is the exception in rule 7.
