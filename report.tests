import ./samples { is_sorted, lists }
import ./smallfirst { Limits, Schema, explore, numbers }

fn all_sorted(limits: Limits) -> Text {
  "{explore(lists(1), limits, (edit input, list) => Verdict.of(is_sorted(edit input, list)))}"
}

test "a report prints each size that has values, and then its outcome" {
  expect all_sorted(Limits { max_size: 4 }) == """
    size 1: 1 passed, 0 failed, 0 discarded, in 1 run
    size 3: 2 passed, 0 failed, 0 discarded, in 2 runs
    Held. Covered 3 values, up to size 4.
    """

  expect all_sorted(Limits { max_size: 9 }) == """
    size 1: 1 passed, 0 failed, 0 discarded, in 1 run
    size 3: 2 passed, 0 failed, 0 discarded, in 2 runs
    size 5: 3 passed, 1 failed, 0 discarded, in 4 runs
    Refuted by cons(1, cons(0, nil)), of size 5. Only cons(1, cons(0, _)) was inspected.
    """
}

test "a size that was cut short is printed as not covered" {
  expect all_sorted(Limits { max_size: 9, max_runs: 2 }) == """
    size 1: 1 passed, 0 failed, 0 discarded, in 1 run
    size 3: cut short by the budget, not covered
    Out of budget. Covered 1 value, up to size 2.
    """
}

test "a report says when it covered the whole type, and when that showed nothing" {
  digits = Schema.new("Digit", [numbers("Digit", 0, 9)])
  expect "{explore(digits, Limits { max_size: 9 }, (_, _) => :discarded)}" == """
    size 1: 0 passed, 0 failed, 10 discarded, in 1 run
    Nothing was tested, as no value passed or failed. Covered 10 values, the whole type.
    """

  odd = explore(digits, Limits { max_size: 9 }, (input, n) => Verdict.of(input.number(n) % 2 == 0))
  expect "{odd}".ends_with("\nRefuted by 1, of size 1.")
}
