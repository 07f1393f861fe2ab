import ./samples { lists, trees }
import ./smallfirst { alternative, choice, count, list_of, numbers, record }

fn counts(schema: Schema, max_size: Size) -> Text {
  List.filled_by(max_size + 1, size => "{count(schema, size)}").join(" ")
}

test "lists are counted by powers" { expect counts(lists(9), 7) == "0 1 0 10 0 100 0 1000" }

test "binary trees are counted by the Catalan numbers, however large" {
  expect counts(trees(), 11) == "0 1 0 1 0 2 0 5 0 14 0 42"
  expect "{count(trees(), 201)}" == "896519947090131496687170070074100632420837521538745909320"
}

test "trees with one or two children are counted by the Motzkin numbers" {
  one = alternative("one", [("only", "Tree")])
  two = alternative("two", [("left", "Tree"), ("right", "Tree")])
  schema = Schema.new("Tree", [choice("Tree", [alternative("leaf"), one, two])])
  expect counts(schema, 9) == "0 1 1 2 4 9 21 51 127 323"
}

test "types that name each other are counted" {
  schema = Schema.new("Tree", [record("Tree", [("children", "Forest")]), list_of("Forest", "Tree")])
  expect counts(schema, 11) == "0 0 1 0 0 1 0 0 2 0 0 5"
}

test "a range may be one number, or every Int" {
  expect counts(Schema.new("N", [numbers("N", -4, -4)]), 2) == "0 1 0"

  every_int = Schema.new("N", [numbers("N", Int.min_value(), Int.max_value())])
  expect counts(every_int, 2) == "0 18446744073709551616 0"
}
