# Notes

## Open questions about the spec
- **What is a value's size?** The spec doesn't say. Here each alternative and each number in the
  value counts 1, so `nil` has size 1 and `cons(7, nil)` has size 3. It isn't the depth.
- **What does the budget measure?** Here it's runs of the property, over all sizes together, so
  that a report is the same on every machine.
- **Does a search stop at its first failure?** The spec counts failed values in completed sizes, so
  here it finishes that size, if the budget allows, and starts no larger one. The price is that with
  no budget, a property that fails on the first of a billion numbers is still run on them all.
- **May the package use `Random` or `tasks`?** Here it doesn't, since every importer would have to
  grant that, and pure code couldn't search. The price is the exception in rule 7, which can end in
  a false "Held". A stamp from `Random` or `tasks.Notify.new()` would remove it.

## Rules that must always hold
1. No counterexample is smaller than the one I'm shown.
2. The counterexample is a whole value of my type, and my property really fails on it.
3. In each completed size, the passed, failed and discarded counts add up to the number of values
   of that size, and each is what trying those values one by one would give.
4. A size that the budget cut short is never called covered.
5. My property is never run more often than my budget allows.
6. Only the parts that my property inspects are filled in, so values that differ only elsewhere
   cost one run between them.
7. A Part that I give to another search's Input is refused, unless the two searches have the same
   schema and limits and have got equally far.

## Other rules
- Of several smallest counterexamples, the first found is reported. Alternatives are tried in the
  order written and numbers from low to high, in the order that the property inspects them.
- A counterexample's uninspected parts get the first choices that give it the right size.
- A size with no values is covered without a run, so it needs no budget.
- A search of a finite type ends at its largest value, and lists no sizes beyond that.
- Every definition is checked, even one that the root type never uses.
- Without `max_runs`, there's no budget.
