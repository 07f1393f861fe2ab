# smallfirst

This is a Stet package for testing. You describe a type and write a *property*, which is a function
that says whether your code is right for one value. The package checks it on **every** value up to a
size, smallest first. You get a smallest counterexample, or the exact number of values that were
covered. Most bugs show up on tiny inputs, and trying all of those gives a firmer answer than
sampling does.

It doesn't have to build each value. A value starts as a *hole*, and only the parts that your
property inspects are filled in. A *run* is one call of your property, and its verdict settles all
the values of that size that differ only in the parts that it left alone.

## A first search
Add the package to your project with `stet add PATH/TO/THIS/FOLDER local/smallfirst`. Then save this
program as first.stet, and run it with `stet run first.stet`.

```stet
import local/smallfirst { Input, Limits, Part, Schema, Verdict, explore, list_of, numbers }

// This property is false: "a list that begins with 0 never has 7 second".
fn no_seven_after_zero(edit input: Input, list: Part) -> Verdict {
  if input.is_a(list, "nil") or input.number(input.field(list, "head")) != 0 { return :discarded }
  rest = input.field(list, "tail")
  Verdict.of(input.is_a(rest, "nil") or input.number(input.field(rest, "head")) != 7)
}

fn main() {
  lists = Schema.new("List", [list_of("List", "Digit"), numbers("Digit", 0, 9)])
  report = explore(lists, Limits { max_size: 20, max_runs: 1000 }, no_seven_after_zero)
  Console.print("{report}")
}
```
```text
size 1: 0 passed, 0 failed, 1 discarded, in 1 run
size 3: 1 passed, 0 failed, 9 discarded, in 10 runs
size 5: 9 passed, 1 failed, 90 discarded, in 19 runs
Refuted by cons(0, cons(7, nil)), of size 5. Only cons(0, cons(7, _)) was inspected.
```
A value's **size** is the sum over its alternatives and numbers, and isn't its depth. An alternative
such as `cons` or `nil` counts 1, and so does a plain number, so size 5 has the 100 lists of two
digits. They took only 19 runs, since the property never read the second digit unless the first
was 0.

`explore` takes the type, the limits and the property. In a test, follow it with
`expect report.outcome == :held`. These are the limits, and only the first is required:

| Field of `Limits` | What it sets |
|-|-|
| `max_size` | The largest size to check |
| `max_runs` | The *budget*, which is the most runs to make over all sizes. Without it, there's none |
| `start_size` | The size to begin at. See [Going on from a report](#going-on-from-a-report) |
| `cache_size` | How much to remember while counting values. See [Speed and memory](#speed-and-memory) |

The examples on this page are also in demo/, so in this folder you can type
`stet run demo/first.stet`. [demo/main.stet](demo/main.stet) is a fuller one. It finds a bug in a
binary search, and then covers 11 trillion inputs of the mended one in 73,741 runs.

## Describing a type
`Schema.new(root, definitions)` takes the name of the type to search, and a list of definitions.
They may name themselves and each other, in any order.

| Definition | Its values |
|-|-|
| `choice("Tree", [alternative("leaf"), alternative("fork", [("left", "Tree"), ("right", "Tree")])])` | One of the alternatives. A field is its name and its type's name |
| `record("Point", [("x", "Digit"), ("y", "Digit")])` | One alternative, named `Point` |
| `list_of("List", "Digit")` | `nil`, or `cons` with a `head` and a `tail` |
| `numbers("Digit", 0, 9)` | 0 to 9, including both. A wide range costs nothing until it's inspected |
| `growing_numbers("Age", 0, 120, anchors: [18, 65])` | 0 to 120, with those near an anchor first. See [Growing numbers](#growing-numbers) |

It fails with a `SchemaError` if a name is unknown or repeated, a type has no finite value, or an
anchor is outside its range or repeated. `smallfirst.count(schema, size)` says how many values have
a size, without searching them.

## Writing a property
A property gets an `Input`, which answers questions about the value, and the `Part` that stands for
the whole value. It returns `:passed`, `:failed`, or `:discarded` if it doesn't apply to this value.
`Verdict.of(condition)` gives one of the first two.

| Call | What it returns | What it fills in |
|-|-|-|
| `input.name(part)`, `input.is_a(part, "cons")` | The part's alternative, or whether it's that one | The part, but not its fields |
| `input.field(part, "head")` | The Part for a field | The same |
| `input.number(part)` | A number | The part |
| `input.value(part)` | A whole `Value` | Everything in the part |

- **Return as soon as you know the answer.** Each thing that you leave uninspected saves runs.
- **The verdict has to depend only on what you inspected,** and not on a clock or an earlier run,
  because it's applied to values that were never built. Nothing checks this.
- **A panic or a failure in the property ends the search, with no report.** A misspelled alternative
  or field is a panic. If a failure should be a counterexample, catch it and return `:failed`. You
  can [do that for a panic too](#finding-the-value-that-makes-your-code-panic).
- **A Part only works with the Input that it came from.** A property may run a search of its own,
  and it's a panic to give a Part to the other search's Input. But two searches with the same schema
  and limits can't be told apart while they're at the same size and have made the same number of
  runs, as in their first run, and a mix-up there can end in a false `:held`. So give an inner
  search different limits, if only another `cache_size`.

## Reading the report
A printed report has a line for each completed size that has values, and then the outcome. When a
value fails, the search finishes that size if the budget allows, and starts no larger one.

| `report.outcome` | Meaning |
|-|-|
| `:refuted(found)` | `found.value` fails, and nothing smaller does. `found.pattern` shows what was inspected, and `found.family_size` counts the values of that size that fit it |
| `:held` | Every size from the start up to `max_size` was covered. Nothing failed, and something passed |
| `:vacuous` | Those sizes were covered, but had no values or all were discarded |
| `:out_of_budget` | The property was called `max_runs` times, and nothing had failed yet |
| `:failed_at(size)` | A value of that size failed, but the budget ran out below the starting size. See [Going on from a report](#going-on-from-a-report) |

`report.covered` has the `values`, `passed`, `failed` and `discarded` counts of each completed size,
as `big.Nat`s, and `report.values_covered()` is the total of their values. `report.cut_short` is the
size that the budget ran out in, which is in neither. `report.runs` counts all of the runs, and
`report.is_exhaustive` says that the type has no values outside the completed sizes.

## Growing numbers
In a growing range, the simple numbers are small, and so come first. Its **anchors** are the numbers
that you think simplest. If you give none, its one anchor is its number that's nearest to zero.

- A number's size is 1 plus the binary digits in its distance from its nearest anchor. So an anchor
  has size 1, distance 1 gives 2, distances 2 and 3 give 3, 4 to 7 give 4, and so on up to 65.
- Numbers are tried by distance, then by their anchors as you listed them, and then above before
  below. One that's equally near to two anchors belongs to the one listed first. From -5 to 9, the
  order begins 0, 1, -1, 2, -2.
- A property reads one as it does a plain number, and one that isn't read costs no extra run.

This is [demo/overflow.stet](demo/overflow.stet):
```stet
import local/smallfirst { Input, Limits, Part, Schema, Verdict, growing_numbers, record }

// This property is false: "the ends of a span can be added, to find its middle".
fn ends_can_be_added(edit input: Input, span: Part) -> Verdict {
  low = input.number(input.field(span, "low"))
  high = input.number(input.field(span, "high"))
  if low > high { :discarded } else { Verdict.of(low.checked_add(high) is not none) }
}

fn main() {
  spans = Schema.new("Span", [
    record("Span", [("low", "Index"), ("high", "Index")]),
    growing_numbers("Index", 0, Int.max_value(), anchors: [0, Int.max_value()]),
  ])

  Console.print("{smallfirst.explore(spans, Limits { max_size: 12 }, ends_can_be_added)}")
}
```
```text
size 3: 2 passed, 1 failed, 1 discarded, in 4 runs
Refuted by Span(9223372036854775807, 9223372036854775807), of size 3.
```

**Choose a growing range** for a wide one that your property reads, such as an amount or an index,
and put an anchor wherever the code may change its behavior: at zero, at a threshold or at an end.
For lists of -1000 to 1000, it takes 21 runs to refute "the sum is at least the first item" with
`[0, -1]`, where a plain range takes 4 million to show `[-1000, -1000]`.

**Choose a plain range** for a few numbers that are all as simple as each other, such as digits, or
when every number has to be tried in every value up to `max_size`. Growing numbers share the size
with the rest of the value, so those far from an anchor may be beyond `max_size` or the budget, and
`:held` says nothing of them.

## Going on from a report
Give `Limits` a `start_size`, and the search begins there. 0 and 1 are the same as giving none.
To go on from a report, start at `report.next_size()`, which is the size after its completed ones.

- **If it held,** that's one more than the size in its last line. Raise `max_size` too.
- **If it ran out of budget,** that's the size that was cut short. It's run again from its
  beginning, so give a budget that's enough for all of it, or you'll get no further.

Either way, **the budget must also cover the smaller sizes if a value fails,** as explained below.

This is from [demo/going_on.stet](demo/going_on.stet), which does both:
```stet
first = explore(lists, Limits { max_size: 3 }, has_only_digits)

further = Limits { start_size: first.next_size(), max_size: 7, max_runs: 500 }
second = explore(lists, further, has_only_digits)

third = explore(lists, Limits { start_size: second.next_size(), max_size: 7 }, has_only_digits)
Console.print("{first}\n\n{second}\n\n{third}")
```
```text
size 1: 1 passed, 0 failed, 0 discarded, in 1 run
size 3: 10 passed, 0 failed, 0 discarded, in 10 runs
Held. Covered 11 values, up to size 3.

size 5: 100 passed, 0 failed, 0 discarded, in 100 runs
size 7: cut short by the budget, not covered
Out of budget. Covered 100 values, from size 4 up to size 6.

size 7: 1000 passed, 0 failed, 0 discarded, in 1,000 runs
Held. Covered 1000 values, from size 7 up to size 7.
```
If nothing fails, no smaller size is run, and the report says nothing of them. It begins at
`report.first_size`, and `is_exhaustive` is false. A start above `max_size`, or above the type's
largest value, gives `:vacuous` without a run.

**If a value fails, the search goes back** to the sizes that it skipped, since it can't know that
you've checked them with this property. So the counterexample is still a smallest one, and the
report lists the sizes from 1. Those runs come out of the same budget, before the rest of the size
that failed. If it runs out among them with no smaller failure found, the outcome is
`:failed_at(size)`:
```text
Failed at size 6, but the budget ran out before the smaller sizes were checked.
```
The property is false then. To see a counterexample, repeat the search with a budget that covers the
smaller sizes too. **That can be out of reach:** a property that reads all of a list of digits, and
first fails at 20 items, needs 10^19 runs for the shorter lists. But a property can print the
failing value itself, with `Log.line("{input.value(root)}")` just before it returns `:failed`. That
value may not be a smallest one. Printing it inspects all of it, so each value that fails then takes
a run. So set `max_runs`, and for a very large value, print only the parts that the property has
read.

## Finding the value that makes your code panic
Read what the code needs from the Input first, then call the code in `tasks.isolated`, and return
`:failed` if it was stopped. It's your program that uses `tasks`, so the package needs no access.
This is [demo/panicking.stet](demo/panicking.stet):
```stet
import local/smallfirst { Input, Limits, Part, Schema, Verdict, explore, list_of, numbers }
import tasks

// The code under test, which divides by zero if it's given 7.
fn share(item: Int) -> Int { 100 / (item - 7) }

fn second_item_has_a_share(edit input: Input, list: Part) -> Verdict {
  if input.is_a(list, "nil") { return :discarded }
  rest = input.field(list, "tail")
  if input.is_a(rest, "nil") { return :discarded }

  // The Input can't be read in isolation, so what the code needs is read first.
  second = input.number(input.field(rest, "head"))
  _ = tasks.isolated(() => share(second)) catch tasks.StopReport(_) { return :failed }
  :passed
}

fn main() {
  lists = Schema.new("List", [list_of("List", "Digit"), numbers("Digit", 0, 9)])
  Console.print("{explore(lists, Limits { max_size: 9 }, second_item_has_a_share)}")
}
```
```text
size 1: 0 passed, 0 failed, 1 discarded, in 1 run
size 3: 0 passed, 0 failed, 10 discarded, in 1 run
size 5: 90 passed, 10 failed, 0 discarded, in 10 runs
Refuted by cons(0, cons(7, nil)), of size 5. Only cons(_, cons(7, _)) was inspected.
```
Each panic is also logged to standard error, with its line. If the code needs the whole value, read
it with `input.value`. In a test, first call `sim.allow_panics(n)`, or the panic fails the test.

## Speed and memory
A built program makes millions of runs a second if the property is cheap. `stet run` doesn't
optimize, so use `stet build` for a long search.

- **Set `max_runs` if you inspect a wide range,** since a size is finished even after a value has
  failed. That goes for a growing range too, whose numbers double with each size.
- **Give an endless type a `max_size` that you mean.** The budget limits runs, and not the counting
  of values. For a type that branches, counting takes time in proportion to at least the square of
  `max_size`. The sizes below a starting size are counted too.
- **For sizes in the thousands, leave out the definitions that the root doesn't use,** since every
  definition is counted.
- **Raise `cache_size` if a search is slow and its runs leave many different combinations of types
  unread.** It trades memory for speed, and never changes a report. Take a record of 14 optional
  fields with a type each, which each hold a growing number from 0 to 1,000,000. Up to size 60, it
  takes 25 seconds with the default of 32,768, and 3 with a cache size of 10 million. If the fields
  hold plain digits, it takes 0.1 seconds as it is.

These are the limits to know of:
- **A large value that's left unread takes a lot of memory,** whatever `cache_size` is, because the
  counts that one run needs are always kept. It takes 900 MB to walk a list of 1,000 bytes without
  reading them, and 1.4 GB to search a record of 256 records of 256 bits.
- **`input.value` can run out of stack** at a few hundred thousand levels, since it recurses. A
  counterexample is built and printed at any depth.
- **A failure can cost more than passing.** It's about the same, plus writing out the
  counterexample, unless the search goes back. That counts the smaller sizes again, which can double
  counting's time and memory. A property that depends on more than its Input, such as one that only
  fails in its first call, can also make the counterexample slower to complete.
- **Thousands of anchors can slow each run,** if they're listed with ever wider gaps. A growing
  range's width costs nothing in itself.

## What's proved, and what's only tested
A run *stands for* every value of its size that agrees with the parts that it filled in. These are
**proved** for every schema, starting size, limit and budget, with plain and growing ranges alike:
- **The counterexample is real, and none is smaller.** It's a whole value of the type and of the
  stated size, and a run that stood for it failed. Every smaller value, even below the starting
  size, had a run that didn't fail.
- **No value is missed or run twice.** Exactly one run stood for each value of a completed size. For
  `:held` and `:vacuous`, that goes for every value from the starting size up to `max_size`. If
  `is_exhaustive` is true, the type has no other values.
- **No failure is lost or made up.** The outcome is `:refuted` or `:failed_at` exactly when a run
  failed. It's only `:failed_at` if a run of that size failed, and the budget then ran out below the
  starting size.
- **The budget holds.** The `runs` that `explore` reports are the calls that your property counts
  for itself, and are never more than `max_runs`. A size is only cut short when the whole budget is
  used, and is then never among the completed sizes.
- **The Input's answers are true** of every value that the run stands for.
- **The counts of values are right,** whatever `cache_size` is. That covers `count`, each completed
  size's `values`, and how many values each run stands for. Every number of a growing range is
  counted once, at its own size, and no run is spent on one that can't fit the current size.
- **The completed sizes go up one by one,** from the starting size, or from 1 if a value failed. If
  nothing fails, no run is below the starting size.

It's also proved that only a refuted search writes out a counterexample, and just one, and that
every type in a Schema has a finite value.

**The proofs have these limits:**
- A verdict only holds for the values that its run stands for if your property depends on nothing
  but the Input's answers. It may ask anything in any order, and then give any verdict or fail. A
  property that runs a search of its own is only tested.
- They're about searches that return a report. It isn't proved that a search ends, is quick or
  doesn't crash.
- They start from the Schema. That it matches your definitions is only tested, including the anchor
  that a growing range gets if you give none.
- A count is "right" if it equals a simple formula, `ways_to_fill` in meaning.stet. That's proved to
  be 0 just when there are no values. That it's the number you'd get by listing them is only tested.
- `:held` is proved to mean that some completed size has a `passed` count above 0, and `:vacuous`
  that none has. That count is only tested, so it isn't proved that `:held` means that a run passed.

Two rules are **checked on every call,** with a panic if they fail. A size's passed, failed and
discarded counts add up to its number of values. A Part comes from this Input, which is judged by a
64-bit hash, and has the exception given under [Writing a property](#writing-a-property).

These are **only tested:**
- The report's `passed`, `failed` and `discarded` totals, `values_covered()`, and what's printed.
- Which smallest counterexample is shown, with its `pattern` and `family_size`, and that its holes
  always have a choice that fits. If one didn't, that would be a panic.
- That only what's inspected is filled in, and the order of the runs.
- That a size has the same totals and runs from any starting size, and that going on from
  `next_size()` skips no size and repeats no completed one.
- That `is_exhaustive` is true whenever it could be, and that two searches are told apart whenever
  they're at different sizes or runs.
- That a good description is accepted, and which refusal a bad one gets.
- What a failure and a wide growing range cost, and that the cache stays near `cache_size`, or near
  what one run needs if that's more.

The main tests use random types, properties and limits. They compare whole searches with a plain one
that tries each value, up to size 9, and check each run against a separate count, up to size 40.

To read the claims, start with `explore` in smallfirst.stet, and then `check_property` in
search.stet, which it calls. The claims about lost failures, `is_exhaustive`, each size's `values`
and writing out one counterexample are only on that one. proved.stet ties the runs to your
property's own calls, and the other claims are on `count`, `Report`, `Input`, `Family`,
`GrowingRange` and `Schema`. [AGENTS.md](AGENTS.md) says what each file is for.
