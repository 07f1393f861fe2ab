// Random types and random properties, for the tests that compare the package with a model.

import random
import smallfirst { Input, Part, Schema, Value, Verdict }

// A type's name is its position, as are an alternative's and a field's. The first type is the root.
pub type Sketch = range(Int, Int) | choice(List<List<Int>>)

pub fn random_types(edit rng: random.Rng) -> List<Sketch> {
  total = 1 + rng.below(4)
  var types = List<Sketch>()
  for id in 0..total {
    if id > 0 and rng.below(3) == 0 {
      low = rng.below(3) - 1
      types.push(:range(low, low + rng.below(3)))
      continue
    }

    // One alternative uses only later types, so that every type has a value.
    later = total - id - 1
    base_fields = if later == 0 { 0 } else { rng.below(3) }
    var alternatives: List<List<Int>> = [
      List.filled_by(base_fields, _ => id + 1 + rng.below(later)),
    ]
    for _ in 0..rng.below(4) {
      fields = rng.below(4)
      alternatives.push(List.filled_by(fields, _ => rng.below(total)))
    }

    rng.shuffle(edit alternatives)
    types.push(:choice(alternatives))
  }

  types
}

pub fn to_schema(types: [Sketch]) -> Schema {
  Schema.new("0", List.filled_by(types.size, id => match types[id] {
    :range(low, high) => smallfirst.numbers("{id}", low, high)
    :choice(alternatives) => smallfirst.choice("{id}", List.filled_by(alternatives.size, index => {
      fields = alternatives[index]
      smallfirst.Alternative {
        name: "a{index}",
        fields: List.filled_by(fields.size, at => ("{at}", "{fields[at]}")),
      }
    }))
  }))
}

// A place in a value: the fields that lead to it, and its type.
pub data Place { path: List<Int>, type_id: Int }

// What a property saw, as a number or an alternative's position for each place, and what it said.
pub data Trial { seen: List<(List<Int>, Int)>, verdict: Verdict }

pub fn Trial.answers(self) -> List<Int> { @seen.map(((_, answer)) => answer) }

// A random property. What it has seen decides where it looks next, when it stops and what it says.
pub fn random_property(
  types: [Sketch],
  seed: u64,
  look: fn(Place) -> Int,
  max_looks: Int? = none,
) -> Trial {
  var rng = random.new(seed), seen = List<(List<Int>, Int)>()
  var unseen: List<Place> = [Place { path: [], type_id: 0 }]
  (patience, leniency) = (3 + rng.below(20), 2 + rng.below(150))
  while not unseen.is_empty() and max_looks != seen.size and rng.below(patience) > 0 {
    place = unseen.remove(rng.below(unseen.size))
    answer = look(place)
    seen.push((place.path, answer))
    rng = random.new(u64(rng.below(1 << 40) * 8 + answer + 1))
    if types[place.type_id] is :choice(alternatives) {
      for at, type_id in alternatives[answer] {
        unseen.push(Place { path: place.path + [at], type_id })
      }
    }
  }

  if rng.below(leniency) == 0 { return Trial { seen, verdict: :failed } }
  Trial { seen, verdict: if rng.below(3) == 0 { :discarded } else { :passed } }
}

fn position_in(name: Str) -> Int {
  name[1..].to_int() else panic("a name is a letter and a number")
}

pub fn look_in_value(value: Value, path: [Int]) -> Int {
  match value {
    :number(number) => number
    :alternative(name, fields) => {
      if path.is_empty() { position_in(name) } else { look_in_value(fields[path[0]], path[1..]) }
    }
  }
}

// Lists a value's numbers and the positions of its alternatives, as they're written.
pub fn choices_in(value: Value) -> List<Int> {
  match value {
    :number(number) => [number]
    :alternative(name, fields) => [position_in(name)].list() + fields.flat_map(choices_in)
  }
}

pub fn look_in_input(edit input: Input, root: Part, types: [Sketch], place: Place) -> Int {
  var part = root
  for at in place.path { part = input.field(part, "{at}") }
  if types[place.type_id] is :range(_, _) {
    input.number(part)
  } else {
    position_in(input.name(part))
  }
}

pub fn pattern_of(value: Value, path: [Int], trial: Trial) -> Text {
  if not trial.seen.any(((place, _)) => place == path) { return "_" }
  match value {
    :number(number) => "{number}"
    :alternative(name, []) => name
    :alternative(name, fields) => {
      parts = List.filled_by(fields.size, at => pattern_of(fields[at], path + [at], trial))
      "{name}({parts.join(", ")})"
    }
  }
}
