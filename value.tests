fn written_plainly(value: Value) -> Text {
  match value {
    :number(number) => "{number}"
    :alternative(name, []) => name
    :alternative(name, fields) => "{name}({fields.map(field => written_plainly(field)).join(", ")})"
  }
}

test "a value of any shape is printed as its name and then its fields" (value: Value) {
  expect "{value}" == written_plainly(value)
}

test "a value is printed however deep it is, in whichever field" {
  set_time_limit(120s)
  (depth, position) = (1_000_000, each(0..3))
  var value = Value.number(7)
  for _ in 0..depth {
    var fields = List.filled(2, Value.number(0))
    fields.insert(position, value)
    value = :alternative("a", fields)
  }

  (opening, closing) = ("a({"0, ".repeat(position)}", "{", 0".repeat(2 - position)})")
  expect "{value}" == "{opening.repeat(depth)}7{closing.repeat(depth)}"
}
