import ./smallfirst { alternative, choice, list_of, numbers, record }

test "types may name themselves, each other and later types" {
  schema = Schema.new("Forest", [
    record("Tree", [("label", "Digit"), ("children", "Forest")]),
    list_of("Forest", "Tree"),
    numbers("Digit", 0, 9),
  ])

  expect schema.types[schema.root].name == "Forest"
}

test "a name that isn't defined is refused" {
  expect Schema.new("List", [list_of("List", "Digit")]) fails :unknown_type("Digit")
  expect Schema.new("Digits", [numbers("Digit", 0, 9)]) fails :unknown_type("Digits")
  expect Schema.new("Digit", []) fails :unknown_type("Digit")
}

test "a name that's used twice is refused" {
  bit = numbers("Bit", 0, 1)
  expect Schema.new("Bit", [bit, bit]) fails :repeated_type("Bit")

  coin = choice("Coin", [alternative("heads"), alternative("tails"), alternative("heads")])
  expect Schema.new("Coin", [coin]) fails :repeated_alternative("Coin", "heads")

  pair = record("Pair", [("x", "Bit"), ("x", "Bit")])
  expect Schema.new("Pair", [pair, bit]) fails :repeated_field("Pair", "x")
}

test "a type with no finite value is refused" {
  expect Schema.new("Void", [choice("Void", [])]) fails :no_values("Void")
  expect Schema.new("List", [list_of("List", "N"), numbers("N", 1, 0)]) fails :no_values("N")

  cycle = [record("Hen", [("from", "Egg")]), record("Egg", [("from", "Hen")])]
  expect Schema.new("Egg", cycle) fails :no_values("Hen")
}

test "a refusal says what's wrong" {
  expect "{SchemaError.unknown_type("Digit")}" == "the type Digit isn't defined"
  expect "{SchemaError.repeated_type("Bit")}" == "the type Bit is defined twice"
  expect "{SchemaError.repeated_alternative("Coin", "up")}" == "Coin has two alternatives named up"
  expect "{SchemaError.repeated_field("P", "x")}" == "an alternative of P has two fields named x"
  expect "{SchemaError.no_values("Hen")}" == "Hen has no finite values"
}
