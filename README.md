# smallfirst

Checks a property on **every** value of a type up to a size, smallest first. A value starts as a
hole, and only the parts that your property inspects are filled in, so one run settles all the
values that differ only elsewhere. You get a smallest counterexample, or the exact number of values
that were covered.

Add it to a project with `stet add PATH/TO/THIS/FOLDER local/smallfirst`.

```stet
import local/smallfirst { Input, Limits, Part, Schema, Verdict, list_of, numbers }

// This property is false: "a list that begins with 0 never has 7 second".
fn no_seven_after_zero(edit input: Input, list: Part) -> Verdict {
  if input.is_a(list, "nil") or input.number(input.field(list, "head")) != 0 { return :discarded }
  rest = input.field(list, "tail")
  Verdict.of(input.is_a(rest, "nil") or input.number(input.field(rest, "head")) != 7)
}

fn main() -> u8 {
  lists = Schema.new("List", [list_of("List", "Digit"), numbers("Digit", 0, 9)])
  report = smallfirst.explore(lists, Limits { max_size: 20, max_runs: 1000 }, no_seven_after_zero)
  Console.print("{report}")
  if report.outcome is :held { 0 } else { 1 }
}
```
```text
size 1: 0 passed, 0 failed, 1 discarded, in 1 run
size 3: 1 passed, 0 failed, 9 discarded, in 10 runs
size 5: 9 passed, 1 failed, 90 discarded, in 19 runs
Refuted by cons(0, cons(7, nil)), of size 5. Only cons(0, cons(7, _)) was inspected.
```
In a test, write `expect report.outcome == :held`. [demo/main.stet](demo/main.stet) is a fuller
example, which finds a bug in a binary search, and then covers 11 trillion inputs of the mended one
in 73,741 runs. Build it with `stet build demo/main.stet -o tmp/demo`.

## Describing a type
`Schema.new(root, definitions)` takes the name of the type to search, and any of these. They may
name themselves and each other, in any order.

| Definition | Its values |
|-|-|
| `choice("Tree", [alternative("leaf"), alternative("fork", [("left", "Tree"), ("right", "Tree")])])` | One of the alternatives. A field is its name and its type's name |
| `record("Point", [("x", "Digit"), ("y", "Digit")])` | One alternative, named `Point` |
| `list_of("List", "Digit")` | `nil`, or `cons` with a `head` and a `tail` |
| `numbers("Digit", 0, 9)` | 0 to 9, including both. A wide range costs nothing until it's inspected |
| `growing_numbers("Age", 0, 120, anchors: [18, 65])` | 0 to 120, with those near an anchor first. See below |

It fails with a `SchemaError` if a name is unknown or repeated, a type has no finite value, or an
anchor is outside its range or repeated.

A value's **size** is the sum over its alternatives and numbers. An alternative or a plain number
counts 1, so `cons(7, nil)` has size 3. `smallfirst.count(schema, size)` says how many values have
that size.

## Growing numbers
In a growing range, the simple numbers are small, and so come first. Its **anchors** are the numbers
that you think simplest. If you give none, its one anchor is its number that's nearest to zero.

- A number's size is 1 plus the binary digits in its distance from its nearest anchor. So an anchor
  has size 1, distance 1 gives 2, distances 2 and 3 give 3, 4 to 7 give 4, and so on up to 65.
- Numbers are tried by distance, then by their anchors as you listed them, and then above before
  below. One that's equally near to two anchors belongs to the one listed first. From -5 to 9, the
  order begins 0, 1, -1, 2, -2.
- A property reads one as it does a plain number, and one that isn't read costs no extra run.

This is [demo/overflow.stet](demo/overflow.stet), which `stet run demo/overflow.stet` runs:
```stet
import local/smallfirst { Input, Limits, Part, Schema, Verdict, growing_numbers, record }

// This property is false: "the ends of a span can be added, to find its middle".
fn ends_can_be_added(edit input: Input, span: Part) -> Verdict {
  low = input.number(input.field(span, "low"))
  high = input.number(input.field(span, "high"))
  if low > high { :discarded } else { Verdict.of(low.checked_add(high) is not none) }
}

fn main() {
  spans = Schema.new("Span", [
    record("Span", [("low", "Index"), ("high", "Index")]),
    growing_numbers("Index", 0, Int.max_value(), anchors: [0, Int.max_value()]),
  ])

  Console.print("{smallfirst.explore(spans, Limits { max_size: 12 }, ends_can_be_added)}")
}
```
```text
size 3: 2 passed, 1 failed, 1 discarded, in 4 runs
Refuted by Span(9223372036854775807, 9223372036854775807), of size 3.
```

**Choose a growing range** for a wide one that your property reads, such as an amount or an index,
and put an anchor wherever the code may change its behavior: at zero, at a threshold or at an end.
For lists of -1000 to 1000, it takes 21 runs to refute "the sum is at least the first item" with
`[0, -1]`, where a plain range takes 4 million to show `[-1000, -1000]`.

**Choose a plain range** for a few numbers that are all as simple as each other, such as digits, or
when every number has to be tried in every value up to `max_size`. Growing numbers share the size
with the rest of the value, so those far from an anchor may be beyond `max_size` or the budget, and
`:held` says nothing of them.

## Writing a property
It gets an `Input` and the `Part` that stands for the whole value, and returns `:passed`, `:failed`
or `:discarded` (it doesn't apply to this value).

| Call | What it returns | What it fills in |
|-|-|-|
| `input.name(part)`, `input.is_a(part, "cons")` | The part's alternative, or whether it's that one | The part, but not its fields |
| `input.field(part, "head")` | The Part for a field | The same |
| `input.number(part)` | A number | The part |
| `input.value(part)` | A whole `Value` | Everything in the part |

- **Return as soon as you know the answer.** Each thing that you leave uninspected saves runs.
- **The verdict has to depend only on what you inspected,** and not on a clock or an earlier run,
  because it's applied to values that were never built. Nothing checks this.
- A property may run a search of its own, but a Part only works with the Input that it came from,
  and it's a panic to give it to another. Two searches with the same schema and the same limits
  can't be told apart while they're at the same size and have made the same number of runs, as in
  their first run, and a mix-up there can end in a false `:held`. So give an inner search different
  limits, if only another `cache_size`.
- A misspelled alternative or field is a panic. A panic or a failure in the property ends the search
  with no report, so catch a failure and return `:failed` if it should be a counterexample. The next
  section does that for a panic.

## Finding the value that makes your code panic
Read what the code needs from the Input first, then call the code in `tasks.isolated`, and return
`:failed` if it was stopped. It's your program that uses `tasks`, so the package needs no access.
This is [demo/panicking.stet](demo/panicking.stet), which `stet run demo/panicking.stet` runs:
```stet
import local/smallfirst { Input, Limits, Part, Schema, Verdict, explore, list_of, numbers }
import tasks

// The code under test, which divides by zero if it's given 7.
fn share(item: Int) -> Int { 100 / (item - 7) }

fn second_item_has_a_share(edit input: Input, list: Part) -> Verdict {
  if input.is_a(list, "nil") { return :discarded }
  rest = input.field(list, "tail")
  if input.is_a(rest, "nil") { return :discarded }

  // The Input can't be read in isolation, so what the code needs is read first.
  second = input.number(input.field(rest, "head"))
  _ = tasks.isolated(() => share(second)) catch tasks.StopReport(_) { return :failed }
  :passed
}

fn main() {
  lists = Schema.new("List", [list_of("List", "Digit"), numbers("Digit", 0, 9)])
  Console.print("{explore(lists, Limits { max_size: 9 }, second_item_has_a_share)}")
}
```
```text
size 1: 0 passed, 0 failed, 1 discarded, in 1 run
size 3: 0 passed, 0 failed, 10 discarded, in 1 run
size 5: 90 passed, 10 failed, 0 discarded, in 10 runs
Refuted by cons(0, cons(7, nil)), of size 5. Only cons(_, cons(7, _)) was inspected.
```
Each panic is also logged to standard error, with its line. If the code needs the whole value, read
it with `input.value`. In a test, first call `sim.allow_panics(n)`, or the panic fails the test.

## Reading the report
| `report.outcome` | Meaning |
|-|-|
| `:refuted(found)` | `found.value` fails, and nothing smaller does. `found.pattern` shows what was inspected, and `found.family_size` counts the values of that size that fit it |
| `:held` | Every size from the start up to `max_size` was covered. Nothing failed, and something passed |
| `:vacuous` | Those sizes were covered, but had no values or all were discarded |
| `:out_of_budget` | The property was called `max_runs` times, and nothing had failed yet |
| `:failed_at(size)` | A value of that size failed, but the budget ran out below the starting size. See below |

`report.covered` has the `values`, `passed`, `failed` and `discarded` counts of each completed size,
as `big.Nat`s, and `report.values_covered()` is their total. `report.cut_short` is the size that the
budget ran out in, which is in neither. `report.is_exhaustive` says that the type has no other
values.

## Going on from a report
Give `Limits` a `start_size`, and the search begins there. 0 and 1 are the same as giving none.
To go on from a report, start at `report.next_size()`, which is the size after its completed ones.

- **If it held,** that's one more than the size in its last line. Raise `max_size` too.
- **If it ran out of budget,** that's the size that was cut short. It's run again from its
  beginning, so give a budget that's enough for all of it, or you'll get no further.

Either way, **the budget must also cover the smaller sizes if a value fails,** as explained below.

This is from [demo/going_on.stet](demo/going_on.stet), which does both:
```stet
first = explore(lists, Limits { max_size: 3 }, has_only_digits)

further = Limits { start_size: first.next_size(), max_size: 7, max_runs: 500 }
second = explore(lists, further, has_only_digits)

third = explore(lists, Limits { start_size: second.next_size(), max_size: 7 }, has_only_digits)
Console.print("{first}\n\n{second}\n\n{third}")
```
```text
size 1: 1 passed, 0 failed, 0 discarded, in 1 run
size 3: 10 passed, 0 failed, 0 discarded, in 10 runs
Held. Covered 11 values, up to size 3.

size 5: 100 passed, 0 failed, 0 discarded, in 100 runs
size 7: cut short by the budget, not covered
Out of budget. Covered 100 values, from size 4 up to size 6.

size 7: 1000 passed, 0 failed, 0 discarded, in 1,000 runs
Held. Covered 1000 values, from size 7 up to size 7.
```
If nothing fails, no smaller size is run, and the report says nothing of them. It begins at
`report.first_size`, and `is_exhaustive` is false. A start above `max_size`, or above the type's
largest value, gives `:vacuous` without a run.

**If a value fails, the search goes back** to the sizes that it skipped, since it can't know that
you've checked them with this property. So the counterexample is still a smallest one, and the
report lists the sizes from 1. Those runs come out of the same budget, before the rest of the size
that failed. If it runs out among them with no smaller failure found, the outcome is
`:failed_at(size)`:
```text
Failed at size 6, but the budget ran out before the smaller sizes were checked.
```
The property is false then. To see a counterexample, repeat the search with a budget that covers the
smaller sizes too. **That can be out of reach:** a property that reads all of a list of digits, and
first fails at 20 items, needs 10^19 runs for the shorter lists. But a property can print the
failing value itself, with `Log.line("{input.value(root)}")` just before it returns `:failed`. That
value may not be a smallest one. Printing it inspects all of it, so each value that fails then takes
a run. So set `max_runs`, and for a very large value, print only the parts that the property has
read.

## Speed
A built program makes about 2 million runs a second on trees of size 29 that it inspects in full,
and counts trees up to size 2,000 in under 0.1 s. The budget limits runs and not counting, which
takes time in proportion to at least the square of `max_size` for a type that branches. So give an
endless type a `max_size` that you mean. Every definition is counted, so for sizes in the thousands,
leave out those that the root doesn't use. A starting size saves the runs of the smaller sizes, but
they're still counted.

A failure costs about what the same runs would if they passed, plus writing out the one
counterexample that's shown. A search that goes back counts the smaller sizes a second time, which
can double the time and memory that counting takes. A property that depends on more than its Input,
such as one that only fails in its first call, can make the counterexample slower to complete.

A size is finished even after a value has failed, so set `max_runs` if you inspect a wide range.
That goes for a growing one too, whose numbers double with each size.

A growing range's width costs nothing in itself, and 200,000 anchors have been tried. A search of
one that reads its number makes about 25 million runs a second. Thousands of anchors that are listed
with ever wider gaps can slow that, to 2 microseconds a run for the first 2,000 squares.

`Limits.cache_size` trades memory for speed on schemas with many types. **Raise it** if a search is
slow and its runs leave many different combinations of types unread, as with a record of optional
fields. 14 optional fields with a type each, up to size 60, take 25 seconds with the default of
32,768, and 3 with a cache size of 10 million.

The counts that one run needs are always kept. They take about 50 MB for a record of 400 fields with
a type each, 900 MB to walk a list of 1,000 bytes without reading them, and 1.4 GB for a record of
256 records of 256 bits. A counterexample is built and printed at any depth, and a million levels
have been tried. `input.value` recurses, and can run out of stack at a few hundred thousand.

## What's proved, and what isn't
A *run* is one call of your property. It *stands for* every value of the current size that agrees
with the parts that it filled in, and its verdict goes to all of them.

**Proved,** for every schema, starting size, limit and budget, with plain and growing ranges alike:
- **No smaller counterexample exists,** even below the starting size. Every smaller value had a run
  that stood for it, and that run didn't fail.
- **The counterexample is real.** It's a whole value of the type, it has the stated size, and a run
  that stood for it failed.
- **No value is missed or run twice.** In a completed size, exactly one run stood for each value.
  If the outcome is `:held` or `:vacuous`, that goes for every value from the starting size up to
  `max_size`.
- **No failure is lost or made up.** The outcome is `:refuted` or `:failed_at` exactly when a run
  failed. It's only `:failed_at` if a run of that size failed, and the budget then ran out below the
  starting size.
- **If nothing fails, no run is below the starting size.**
- **The budget holds.** The `runs` that `explore` reports are the calls that your property counts
  for itself, and are never more than `max_runs`. A size is only cut short when the whole budget is
  used.
- **The search writes out one counterexample if it's refuted, and none otherwise.**
- The completed sizes go up one by one from the starting size, or from 1 if a value failed. A size
  that was cut short is never among them.
- What `is_a`, `name`, `field`, `number` and `value` answer is true of every value that the run
  stands for.
- `count` and each completed size's `values` are right, whatever `cache_size` is. So is the number
  of values that each run stands for.
- **Every number of a growing range is counted exactly once, at its own size,** however its anchors
  lie. No run is spent on a number that can't be part of a value of the current size.
- If `is_exhaustive` is true, the type has no value outside the completed sizes.
- `:held` means that some completed size has a `passed` count above 0, and `:vacuous` that none has.
  That count is only tested, so it isn't proved that `:held` means that a run passed.
- Every type in a Schema has a finite value, even one that the root never uses.

**Where the proofs stop:**
- They're about searches that return a report. It isn't proved that a search ends, is quick or
  doesn't crash.
- A run's verdict only holds for the values that it stands for if your property depends on nothing
  but the Input's answers. That's up to you.
- They cover a property that asks anything about any of its Parts, in any order, and then gives any
  verdict or fails. One that runs a search of its own is only tested.
- They start from the Schema. That it matches your definitions is only tested, and that includes
  the anchor that a growing range gets if you give none.
- A count is "right" if it equals a simple formula, `ways_to_fill` in meaning.stet. That's proved to
  be 0 just when there are no values. That it's the number that you'd get by listing the values is
  only tested.

**Checked on every call,** with a panic if it fails:
- A size's passed, failed and discarded counts add up to its number of values.
- A Part comes from this Input. That compares a 64-bit hash of the schema, the limits, the size and
  the number of runs, and so has the exception given above.

**Only tested:**
- The `passed`, `failed` and `discarded` totals in a report, and `values_covered()`.
- That a size has the same totals and runs, whatever size the search started at.
- That going on from `next_size()` skips no size, and repeats no completed one.
- That only what's inspected is filled in, and the order of the runs. For growing numbers, the step
  from one to the next is proved to follow the order above, and the order of whole runs is tested.
- Which of the smallest counterexamples is reported, including the growing numbers in it that
  weren't inspected, and its `pattern` and `family_size`.
- That a failure costs about what passing does, and that a counterexample's holes always have a
  choice that fits. If one didn't, that would be a panic.
- That two searches are told apart whenever they're at different sizes or runs.
- That the time and memory of a search don't depend on the width of a growing range.
- That `is_exhaustive` is true whenever it could be, and that a good description is accepted.
- That the cache stays near `cache_size`, or near what one run needs if that's more.
- Which refusal a bad description gets, and what's printed.

tests/model.tests compares whole searches with a plain one that builds and tries each value, on
random types, properties, budgets and starting sizes, up to size 9. tests/large.tests checks each
run against a separate count, and compares searches that have a starting size with those from size
1, up to size 40. Both do so with growing ranges and without. growing.tests checks the sizes and
order of small ranges against the rules, and tests/cost.tests compares the steps of failing and
passing searches. The scripts in test/ run the widest and deepest searches and failures, and check
that keeping a Part, or copying or swapping an Input, doesn't compile.

To read the proofs, start with the claims on `explore`. meaning.stet and trail.stet define their
terms, proved.stet has the stand-in for your property, and the lemmas are in proofs/.
