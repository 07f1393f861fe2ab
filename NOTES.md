# Notes

## Open questions about the spec
None.

## Rules that must always hold
1. No counterexample is smaller than the one I'm shown, with growing numbers or a starting size too.
2. The counterexample is a whole value of my type, and my property really fails on it.
3. In each completed size, the passed, failed and discarded counts add up to the number of values
   of that size, and each is what trying those values one by one would give.
4. A size that the budget cut short is never called covered.
5. My property is never run more often than my budget allows.
6. Only the parts that my property inspects are filled in, so values that differ only elsewhere
   cost one run between them.
7. A Part that I give to another search's Input is refused, unless the two searches have the same
   schema and limits and have got equally far: they're at the same size, and have made the same
   number of runs.
8. Every number of a growing range is counted exactly once, at its own size, however its anchors
   lie.
9. Neither counting nor searching takes time or memory in proportion to the width of a growing
   range. Reading one tries only the numbers that leave some value of the current size.
10. A description with no growing range gets the same report as it did before there were any, and
    is within a few percent as fast.
11. A search in which nothing fails spends no run below its starting size, and each size that it
    completes has the same counts and runs as in a search from size 1.
12. A search with no starting size gets the same report as it did before there were any, and is
    within a few percent as fast.
13. A failure costs about what the same runs would cost if they passed, plus writing out the
    counterexample that I'm shown.

## Other rules
- A value's size is the sum over its alternatives and numbers, and isn't its depth. An alternative
  or a plain number counts 1. A growing number counts 1 plus the binary digits in its distance from
  its nearest anchor.
- The budget counts runs of the property, over all sizes together. Without `max_runs`, there's none.
- A size in which a value fails is finished if the budget allows, and no larger one is started.
- A starting size of 0 or 1 is the same as none, so its report can still end "up to size 0".
- With a larger starting size and no failure, a report has only the completed sizes from there on.
  It ends "from size A up to size B", which are the starting size and the last completed one, or
  "Covered 0 values." if none was completed. It's never exhaustive, even if no value was skipped.
- A starting size above the size limit or the type's largest value tests nothing, and isn't an
  error.
- At its first failure, a search goes back to the sizes that it skipped, from size 1 and on the same
  budget, before it finishes the size that failed. If a smaller value fails, that one's size is
  finished instead. The report then lists sizes from 1, and its `runs` includes every run. If the
  budget runs out in the skipped sizes first, the outcome is `:failed_at`, with no counterexample.
- The package asks its importers for no access, such as `Random` or `tasks`. The price is the
  exception in rule 7.
- A panic that the property doesn't catch ends the search, with no report.
- Of several smallest counterexamples, the first found is reported. Alternatives are tried in the
  order written and plain numbers from low to high, in the order that the property inspects them.
- Growing numbers are tried by distance, then by their anchors as listed, and then above before
  below. One that's equally near to two anchors belongs to the one listed first.
- A growing range with no anchors given, or an empty list of them, has one: its number that's
  nearest to zero.
- A counterexample's uninspected parts get the first choices that give it the right size, from left
  to right.
- A size with no values is covered without a run, so it needs no budget.
- A search of a finite type ends at its largest value, and lists no sizes beyond that.
- Every definition is checked, even one that the root type never uses.
- A growing range whose lowest number is above its highest is refused just as a plain one in its
  place would be, whatever its anchors. Otherwise its first anchor that's outside the range or
  repeats an earlier one is refused.
