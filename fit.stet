// Says whether some holes can take up exactly so much room, without counting the ways.
//
// Completing a value meets a new combination of holes at nearly every step, so a Census's bags
// would cost far more than the value does. Here a combination is just the least room that it takes,
// and which *extras* it can take on top of that. No extra can be more than the room that's spare at
// the start. A smallest counterexample has none, unless its property depends on more than its
// Input.

import ./census { Census }
import ./schema { Field, TypeId }

// Says for each amount, from 0, whether it can be taken.
type Extras = List<Bool>

// A position in a Fitter's `known`.
type ExtrasId = Size

// The room that some holes can take.
internal data Needs { least: Int, extras: ExtrasId }

internal const no_needs = Needs { least: 0, extras: 0 }

internal type Fitter {
  spare: Size,
  // For each type, the size of its smallest values, and how much larger the others are.
  smallest: List<Size>,
  type_extras: List<Extras>,
  // Different holes mostly have the same extras, so each list is kept once.
  known: List<Extras>,
  ids: Map<Extras, ExtrasId>,
  // What adding a hole of some type leads to, once that's been asked for.
  sums: Map<(ExtrasId, TypeId), ExtrasId> = Map(),
}
  claim @known.size > 0 and @known[0] == [true]

// Makes one for filling holes of these types, which have to be able to take up just this room.
internal fn Fitter.new(census: Census, holes: [TypeId], room: Int) -> Fitter {
  type_count = census.schema.types.size
  smallest = List.filled_by(type_count, id => census.smallest_size(id))
  spare = room - holes.sum(id => smallest[id])
  Fitter {
    spare,
    type_extras: List.filled_by(
      type_count,
      id => census.has_values_from(id, smallest[id], spare + 1),
    ),
    smallest,
    known: [[true]],
    ids: Map.of_pairs([([true].list(), no_needs.extras)]),
  }
}

internal fn Fitter.can_fill(self, needs: Needs, room: Int) -> Bool {
  claim if needs == no_needs { result == (room == 0) }

  @known[needs.extras].get(room - needs.least) == true
}

// Returns the needs of some holes, and of one more for each of these fields.
internal fn Fitter.with_fields(edit self, needs: Needs, fields: [Field]) -> Needs {
  claim if fields.is_empty() { result == needs }

  // They're added in the order that they'll wait in, so that each sum is asked for again.
  var grown = needs
  for field in reverse fields { grown = @with_hole(grown, field.type_id) }
  grown
}

// Returns the needs of some holes, and of one more of this type.
internal fn Fitter.with_hole(edit self, needs: Needs, type_id: TypeId) -> Needs {
  least = needs.least + @smallest[type_id]
  if @sums.get((needs.extras, type_id)) is some(extras) { return Needs { least, extras } }

  sum = add_extras(@known[needs.extras], @type_extras[type_id], @spare)
  extras = @ids.get_or_insert(sum, @known.size)
  if extras == @known.size { @known.push(sum) }
  @sums[(needs.extras, type_id)] = extras
  Needs { least, extras }
}

// Returns the totals, up to `spare`, of one extra from each side.
fn add_extras(left: [Bool], right: [Bool], spare: Size) -> Extras {
  // A type has none if all of its values are larger than the current size.
  if left.is_empty() or right.is_empty() { return [] }

  List.filled_by(min(left.size + right.size - 1, spare + 1), total => {
    for share in max(0, total + 1 - right.size)..min(total + 1, left.size) {
      if left[share] and right[total - share] { return true }
    }

    false
  })
}
