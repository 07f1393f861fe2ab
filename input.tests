// Questions that don't fit the type of the part that they're about.

import sim
import ./samples { growing_from, lists, panic_of }
import ./smallfirst { Limits, explore }

// Returns the panic of a search whose property asks this of each value.
fn panic_from_asking(schema: Schema, ask: concurrent fn(edit Input, Part)) -> Text? {
  panic_of(() => explore(schema, Limits { max_size: 3 }, (edit input, root) => {
    ask(edit input, root)
    :passed
  }))
}

const not_a_choice = `{described.name} is a number, and has no alternatives or fields`

test "a question that doesn't fit the type is a panic, and never a verdict" {
  sim.allow_panics(4)
  expect panic_from_asking(lists(1), (edit input, list) => { _ = input.is_a(list, "nill") })
    == `{described.name} has no alternative named {alternative}`
  expect panic_from_asking(lists(1), (edit input, list) => { _ = input.field(list, "head") })
    == `{case.name} has no field named {name}`
  expect panic_from_asking(lists(1), (edit input, list) => { _ = input.number(list) })
    == `{described.name} isn't a number`
  expect panic_from_asking(lists(1), (edit input, list) => {
    if input.is_a(list, "cons") { _ = input.name(input.field(list, "head")) }
  }) == not_a_choice
}

type ChoiceQuestion = is_a | name | field

test "a growing number refuses the questions that a plain one does" {
  sim.allow_panics(1)
  question = each(ChoiceQuestion.all)
  expect panic_from_asking(growing_from([0]), (edit input, number) => match question {
    :is_a => _ = input.is_a(number, "nil")
    :name => _ = input.name(number)
    :field => _ = input.field(number, "head")
  }) == not_a_choice
}
