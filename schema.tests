import ./smallfirst { alternative, choice, growing_numbers, list_of, numbers, record }

test "types may name themselves, each other and later types" {
  schema = Schema.new("Forest", [
    record("Tree", [("label", "Digit"), ("children", "Forest")]),
    list_of("Forest", "Tree"),
    numbers("Digit", 0, 9),
  ])

  expect schema.types[schema.root].name == "Forest"
}

test "a name that isn't defined is refused" {
  expect Schema.new("List", [list_of("List", "Digit")]) fails :unknown_type("Digit")
  expect Schema.new("Digits", [numbers("Digit", 0, 9)]) fails :unknown_type("Digits")
  expect Schema.new("Digit", []) fails :unknown_type("Digit")
}

test "a name that's used twice is refused" {
  bit = numbers("Bit", 0, 1)
  expect Schema.new("Bit", [bit, bit]) fails :repeated_type("Bit")

  coin = choice("Coin", [alternative("heads"), alternative("tails"), alternative("heads")])
  expect Schema.new("Coin", [coin]) fails :repeated_alternative("Coin", "heads")

  pair = record("Pair", [("x", "Bit"), ("x", "Bit")])
  expect Schema.new("Pair", [pair, bit]) fails :repeated_field("Pair", "x")
}

test "a type with no finite value is refused" {
  expect Schema.new("Void", [choice("Void", [])]) fails :no_values("Void")
  expect Schema.new("List", [list_of("List", "N"), numbers("N", 1, 0)]) fails :no_values("N")

  cycle = [record("Hen", [("from", "Egg")]), record("Egg", [("from", "Hen")])]
  expect Schema.new("Egg", cycle) fails :no_values("Hen")
}

test "a definition is checked even if nothing names it" {
  bit = numbers("Bit", 0, 1)
  (unused, problem) = each(
    (choice("Void", []), SchemaError.no_values("Void")),
    (numbers("Empty", 1, 0), SchemaError.no_values("Empty")),
    (record("Loop", [("again", "Loop")]), SchemaError.no_values("Loop")),
    (list_of("List", "Digit"), SchemaError.unknown_type("Digit")),
    (
      choice("Coin", [alternative("up"), alternative("up")]),
      SchemaError.repeated_alternative("Coin", "up"),
    ),
    (record("Pair", [("x", "Bit"), ("x", "Bit")]), SchemaError.repeated_field("Pair", "x")),
  )

  expect refusal("Bit", [bit, unused]) == problem and refusal("Bit", [unused, bit]) == problem
}

test "the first anchor that's outside its range or repeats is refused, even in an unused type" {
  (anchors, problem) = each(
    ([18, 121, 18], SchemaError.anchor_out_of_range("Age", 121)),
    ([18, 65, 18], SchemaError.repeated_anchor("Age", 18)),
    ([18, 18, 121], SchemaError.repeated_anchor("Age", 18)),
    ([-1, -1, 0], SchemaError.anchor_out_of_range("Age", -1)),
    ([0, 120, 120], SchemaError.repeated_anchor("Age", 120)),
  )

  age = growing_numbers("Age", 0, 120, anchors)
  expect refusal(each("Age", "Bit"), [numbers("Bit", 0, 1), age]) == problem
}

test "an empty growing range is refused just as a plain one is, whatever its anchors" {
  anchors = each<List<Int>>([], [5], [9, 9])
  age = growing_numbers("Age", 5, 4, anchors)
  expect refusal("Age", [age]) == :no_values("Age")

  other = each(numbers("Other", 0, 1), record("Other", [("age", each("Age", "Unknown"))]))
  expect refusal("Other", [other, age]) == refusal("Other", [other, numbers("Age", 5, 4)])
  expect refusal("Other", [age, other]) == refusal("Other", [numbers("Age", 5, 4), other])
}

fn refusal(root: Str, definitions: [Definition]) -> SchemaError? {
  _ = Schema.new(root, definitions) catch problem { return problem }
  none
}

// The three types that a description has.
type Name = a | b | c

// A type's alternatives, as the types of their fields.
type Outline = List<List<Name>>

// If a type has a value, it has one in which no type is inside itself.
fn can_be_finished(outlines: [Outline], name: Name, outer: [Name] = []) -> Bool {
  not outer.has(name) and outlines[Int(name)].any(fields => {
    fields.all(field => can_be_finished(outlines, field, outer + [name]))
  })
}

fn define(name: Name, outline: Outline) -> Definition {
  choice(name.name, List.filled_by(outline.size, index => Alternative {
    name: "{index}",
    fields: List.filled_by(outline[index].size, at => ("{at}", copy outline[index][at].name)),
  }))
}

test "well-named types are accepted exactly when each has a value, whichever is the root" {
  forms: List<Outline> = [
    [],
    [[]],
    [[:a]],
    [[:b]],
    [[:c]],
    [[:b, :c]],
    [[:a], [:c]],
    [[:b, :a], []],
  ]
  root = each(Name.all)
  for a in forms {
    for b in forms {
      for c in forms {
        outlines = [a, b, c]
        empty = Name.all.first_where(name => not can_be_finished(outlines, name))
        expect refusal(root.name, Name.all.map(name => define(name, outlines[Int(name)])))
          == empty.map(name => SchemaError.no_values(name.name))
      }
    }
  }
}

test "a refusal says what's wrong" {
  expect "{SchemaError.unknown_type("Digit")}" == "the type Digit isn't defined"
  expect "{SchemaError.repeated_type("Bit")}" == "the type Bit is defined twice"
  expect "{SchemaError.repeated_alternative("Coin", "up")}" == "Coin has two alternatives named up"
  expect "{SchemaError.repeated_field("P", "x")}" == "an alternative of P has two fields named x"
  expect "{SchemaError.no_values("Hen")}" == "Hen has no finite values"
  expect "{SchemaError.anchor_out_of_range("Age", 121)}"
    == "the anchor 121 is outside the range of Age"
  expect "{SchemaError.repeated_anchor("Age", 18)}" == "Age has the anchor 18 twice"
}
