// Random types and random properties, for the tests that compare the package with a model.

import random
import smallfirst { Input, Part, Schema, Value, Verdict }

// A type's name is its position, as are an alternative's and a field's. The first type is the root.
pub type Sketch = range(Int, Int) | growing(Int, Int, List<Int>) | choice(List<List<Int>>)

// Which kind of ranges some random types have. With `:either`, that's drawn too.
pub type Ranges = plain | growing | either

// A growing range is up to `max_width` wide, and a plain one is never more than 3.
pub fn random_types(edit rng: random.Rng, ranges: Ranges, max_width: Int) -> List<Sketch> {
  has_growing = match ranges {
    :plain => false
    :growing => true
    :either => rng.below(2) == 0
  }

  if has_growing { random_growing_types(edit rng, max_width) } else { random_plain_types(edit rng) }
}

fn random_plain_types(edit rng: random.Rng) -> List<Sketch> {
  total = 1 + rng.below(4)
  var types = List<Sketch>()
  for id in 0..total {
    if id > 0 and rng.below(3) == 0 {
      low = rng.below(3) - 1
      types.push(:range(low, low + rng.below(3)))
      continue
    }

    // One alternative uses only later types, so that every type has a value.
    later = total - id - 1
    base_fields = if later == 0 { 0 } else { rng.below(3) }
    var alternatives: List<List<Int>> = [
      List.filled_by(base_fields, _ => id + 1 + rng.below(later)),
    ]
    for _ in 0..rng.below(4) {
      fields = rng.below(4)
      alternatives.push(List.filled_by(fields, _ => rng.below(total)))
    }

    rng.shuffle(edit alternatives)
    types.push(:choice(alternatives))
  }

  types
}

// Some random types, in which most of the ranges grow, and are up to `max_width` wide.
fn random_growing_types(edit rng: random.Rng, max_width: Int) -> List<Sketch> {
  var types = random_plain_types(edit rng)
  while not types.any(sketch => sketch is :range(_, _)) { types = random_plain_types(edit rng) }

  for edit sketch in types {
    if sketch is not :range(_, _) or rng.below(4) == 0 { continue }
    (low, width) = (rng.below(2 * max_width) - max_width - 2, 1 + rng.below(max_width))
    var anchors = List.filled_by(width, offset => low + offset)
    rng.shuffle(edit anchors)
    anchors.truncate(rng.below(4))
    sketch = :growing(low, low + width - 1, anchors)
  }

  types
}

// Returns a growing number's distance, the position of its anchor, and whether it's below that.
// Numbers are tried in the order of these.
fn growing_turn(low: Int, high: Int, given: [Int], number: Int) -> (Int, Int, Int) {
  nearest_zero = if low > 0 { low } else if high < 0 { high } else { 0 }
  anchors = if given.is_empty() { [nearest_zero].list() } else { given.list() }
  at = anchors.find_min_by(anchor => (number - anchor).abs()) else panic("there's an anchor")
  ((number - anchors[at]).abs(), at, Int(number < anchors[at]))
}

// A type's choices are tried in the order of their turns.
pub type Turn = (Int, Int, Int)

pub fn Sketch.turn_of(self, choice: Int) -> Turn {
  :growing(low, high, anchors) = self else return (choice, 0, 0)
  growing_turn(low, high, anchors, choice)
}

// Returns the size of a number, or of an alternative without its fields.
pub fn Sketch.size_of(self, choice: Int) -> Int {
  if self is not :growing(_, _, _) { return 1 }
  distance = @turn_of(choice).0
  if distance == 0 { 1 } else { 1 + distance.to_radix(2).size }
}

// Lists a range's numbers. A choice has none.
pub fn Sketch.numbers(self) -> List<Int> {
  match self {
    :range(low, high) | :growing(low, high, _) => List.filled_by(high - low + 1, at => low + at)
    :choice(_) => []
  }
}

pub fn to_schema(types: [Sketch]) -> Schema {
  Schema.new("0", List.filled_by(types.size, id => match types[id] {
    :range(low, high) => smallfirst.numbers("{id}", low, high)
    :growing(low, high, anchors) => smallfirst.growing_numbers("{id}", low, high, anchors)
    :choice(alternatives) => smallfirst.choice("{id}", List.filled_by(alternatives.size, index => {
      fields = alternatives[index]
      smallfirst.Alternative {
        name: "a{index}",
        fields: List.filled_by(fields.size, at => ("{at}", "{fields[at]}")),
      }
    }))
  }))
}

// A place in a value: the fields that lead to it, and its type.
pub data Place { path: List<Int>, type_id: Int }

// What a property saw, as a number or an alternative's position for each place, and what it said.
// It also has each answer's turn, and the total of their sizes.
pub data Trial { seen: List<(List<Int>, Int)>, turns: List<Turn>, size_seen: Int, verdict: Verdict }

// A random property. What it has seen decides where it looks next, when it stops and what it says.
pub fn random_property(
  types: [Sketch],
  seed: u64,
  look: fn(Place) -> Int,
  max_looks: Int? = none,
) -> Trial {
  var rng = random.new(seed), seen = List<(List<Int>, Int)>()
  var turns = List<Turn>(), size_seen = 0
  var unseen: List<Place> = [Place { path: [], type_id: 0 }]
  (patience, leniency) = (3 + rng.below(20), 2 + rng.below(150))
  while not unseen.is_empty() and max_looks != seen.size and rng.below(patience) > 0 {
    place = unseen.remove(rng.below(unseen.size))
    answer = look(place)
    seen.push((place.path, answer))
    turns.push(types[place.type_id].turn_of(answer))
    size_seen += types[place.type_id].size_of(answer)
    rng = random.new(u64.wrap(rng.below(1 << 40) * 8 + answer + 1))
    if types[place.type_id] is :choice(alternatives) {
      for at, type_id in alternatives[answer] {
        unseen.push(Place { path: place.path + [at], type_id })
      }
    }
  }

  if rng.below(leniency) == 0 { return Trial { seen, turns, size_seen, verdict: :failed } }
  Trial { seen, turns, size_seen, verdict: if rng.below(3) == 0 { :discarded } else { :passed } }
}

fn position_in(name: Str) -> Int {
  name[1..].to_int() else panic("a name is a letter and a number")
}

pub fn look_in_value(value: Value, path: [Int]) -> Int {
  match value {
    :number(number) => number
    :alternative(name, fields) => {
      if path.is_empty() { position_in(name) } else { look_in_value(fields[path[0]], path[1..]) }
    }
  }
}

// Lists a value's numbers and the positions of its alternatives, as they're written. Each comes
// after its type.
pub fn choices_in(types: [Sketch], id: Int, value: Value) -> List<(Int, Int)> {
  choice = look_in_value(value, [])
  var choices: List<(Int, Int)> = [(id, choice)]
  if types[id] is :choice(alternatives) and value is :alternative(_, fields) {
    for at, field in fields {
      choices.append(choices_in(types, alternatives[choice][at], field))
    }
  }

  choices
}

pub fn look_in_input(edit input: Input, root: Part, types: [Sketch], place: Place) -> Int {
  var part = root
  for at in place.path { part = input.field(part, "{at}") }
  if types[place.type_id] is not :choice(_) {
    input.number(part)
  } else {
    position_in(input.name(part))
  }
}

pub fn pattern_of(value: Value, path: [Int], trial: Trial) -> Text {
  if not trial.seen.any(((place, _)) => place == path) { return "_" }
  match value {
    :number(number) => "{number}"
    :alternative(name, []) => name
    :alternative(name, fields) => {
      parts = List.filled_by(fields.size, at => pattern_of(fields[at], path + [at], trial))
      "{name}({parts.join(", ")})"
    }
  }
}
