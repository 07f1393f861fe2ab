# Notes

## Open questions about the spec
None.

## Rules that must always hold
1. The counterexample that I'm shown is a whole value of my type, and my property really fails on
   it. No smaller value fails, even one below the starting size.
2. Every value is counted exactly once, at its own size, however a growing range's anchors lie. In
   each completed size, the passed, failed and discarded counts add up to the number of values, and
   each is what trying those values one by one would give.
3. My property is never run more often than my budget allows, and a size that the budget cut short
   is never called covered.
4. Only the parts that my property inspects are filled in, so values that differ only elsewhere
   cost one run between them.
5. A Part that I give to another search's Input is refused, unless the two searches have the same
   schema and limits, are at the same size, and have made the same number of runs.
6. Neither counting nor searching takes time or memory in proportion to the width of a growing
   range. Reading one tries only the numbers that leave some value of the current size.
7. A search in which nothing fails spends no run below its starting size, and each size that it
   completes has the same counts and runs as in a search from size 1.
8. A failure costs about what the same runs would cost if they passed, plus writing out the
   counterexample that I'm shown.

## Other rules
- Of several smallest counterexamples, the first found is reported. Alternatives are tried in the
  order written and plain numbers from low to high, in the order that the property inspects them.
- A counterexample's uninspected parts get the first choices that give it the right size, from left
  to right.
- If a search goes back and a smaller value fails, that value's size is finished, and the size that
  failed first isn't. The report's `runs` still includes the runs of the sizes that it doesn't list.
- A size with no values is covered without a run, so it needs no budget.
- A search of a finite type ends at its largest value, and lists no sizes beyond that.
- A report that begins above size 1 ends "from size A up to size B", which are the starting size and
  the last completed one, or "Covered 0 values." if none was completed. One that begins at size 1
  and completes none ends "up to size 0".
- Every definition is checked, even one that the root type never uses.
- A growing range whose lowest number is above its highest is refused just as a plain one in its
  place would be, whatever its anchors. Otherwise its first anchor that's outside the range or
  repeats an earlier one is refused.
- The package asks its importers for no access, such as `Random` or `tasks`. The price is the
  exception in rule 5.
