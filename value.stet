// A whole value, with no holes.

// An alternative has its name, and then its fields in the order that they were defined.
pub type Value = number(Int) | alternative(Text, List<Value>)

// Prints as `cons(7, nil)`.
pub Value is Shown {
  fn text(self) -> Text {
    var out = ""
    @write(edit out)
    out
  }
}

fn Value.write(self, edit out: Text) {
  match self {
    :number(number) => out.add_int(number)
    :alternative(name, fields) => {
      out.add(name)
      for position, field in fields {
        out.add(if position == 0 { "(" } else { ", " })
        field.write(edit out)
      }

      if not fields.is_empty() { out.add(")") }
    }
  }
}
