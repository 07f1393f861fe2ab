import runtime
import sim
import tasks
import ./samples { lists }
import ./smallfirst { Limits, explore }

type Misuse = misspelled_alternative | field_of_nil | number_of_list | name_of_number

fn commit_misuse(misuse: Misuse, edit input: Input, list: Part) {
  match misuse {
    :misspelled_alternative => _ = input.is_a(list, "nill")
    :field_of_nil => _ = input.field(list, "head")
    :number_of_list => _ = input.number(list)
    :name_of_number => if input.is_a(list, "cons") { _ = input.name(input.field(list, "head")) }
  }
}

// Returns the message as it's written in the source, since a stop's details hold no values.
fn panic_message(misuse: Misuse) -> Text? {
  _ = tasks.isolated(() => explore(lists(1), Limits { max_size: 3 }, (edit input, list) => {
    commit_misuse(misuse, edit input, list)
    :passed
  })) catch _ {
    return runtime.last_stop()?.message
  }

  none
}

test "a question that doesn't fit the type is a panic, and never a verdict" {
  sim.allow_panics(4)
  expect panic_message(:misspelled_alternative)
    == `{described.name} has no alternative named {alternative}`
  expect panic_message(:field_of_nil) == `{case.name} has no field named {name}`
  expect panic_message(:number_of_list) == `{described.name} isn't a number`
  expect panic_message(:name_of_number)
    == `{described.name} is a number, and has no alternatives or fields`
}
