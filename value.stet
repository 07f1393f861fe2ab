// A whole value, with no holes.

// An alternative has its name, and then its fields in the order that they were defined.
pub type Value = number(Int) | alternative(Text, List<Value>)

// An alternative whose fields are being written.
type Unfinished { fields: [Value], written: Size = 0 }

// Prints as `cons(7, nil)`. It doesn't recurse, since a value can be deeper than the stack.
pub Value is Shown {
  fn text(self) -> Text {
    var out = "", unfinished = List<Unfinished>()
    @begin_writing(edit out, edit unfinished)
    while unfinished.pop() is some(innermost) {
      if innermost.written == innermost.fields.size {
        out.add(")")
        continue
      }

      out.add(if innermost.written == 0 { "(" } else { ", " })
      unfinished.push(Unfinished { ..innermost, written: innermost.written + 1 })
      innermost.fields[innermost.written].begin_writing(edit out, edit unfinished)
    }

    out
  }
}

fn Value.begin_writing(self, edit out: Text, edit unfinished: List<Unfinished>) {
  from self

  match self {
    :number(number) => out.add_int(number)
    :alternative(name, fields) => {
      out.add(name)
      if not fields.is_empty() { unfinished.push(Unfinished { fields }) }
    }
  }
}
