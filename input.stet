// The questions that a property may ask about the value under test.

part proofs/input

import big { Nat }
import random
import ./draft { Draft }
import ./family { Family }
import ./meaning { Tree, case_at, is_written_as, ways_to_fill }
import ./node { NodeId, case_of, shows_slot }
import ./report { Counterexample }
import ./schema { Case, Schema }
import ./trail { Step, parts_of, standing, ways_to_finish }
import ./value { Value }

// A place in the value, which may still be a hole. It's a check so that a property can't keep it
// for a later run, where it would stand for some other place.
pub check Part { stamp: Stamp, node: NodeId }

// Stands for one run of one search, so that an Input can tell its own Parts from those of a search
// that runs inside or around it. It's one word, as a larger Part slows every question.
type Stamp = u64

// A hash of a search's schema and limits.
internal type SearchHash = u64

// The value under test. It's unique because a copy could be inspected without that being recorded.
pub unique type Input {
  search: SearchHash,
  stamp: Stamp = 0,
  internal readonly schema: read Schema,
  internal readonly family: Family,
  // What was filled in as this run began.
  internal readonly run_start: ProofOnly<List<Step>> = proof_only([]),
}
  claim identical(@schema, @family.census.schema) and @family.knows_its_holes()
  // Whatever a property asks, no value is passed over, and none comes back.
  claim every tree: Tree {
    if @family.is_about(tree) {
      @is_done_with(tree) == (standing(@schema, tree, @family.trail) is :behind)
    }
  }
  claim every method except [start_next_size, next_family] {
    identical(@schema, old @schema)
      and @size() == (old self).size()
      and @run_start == old @run_start
      and (old @family.trail).is_prefix_of(@family.trail)
  }

internal spec fn Input.size(self) -> Int { @family.census.size }

// True of the values of the current size that agree with all that has been filled in.
internal spec fn Input.stands_for(self, tree: Tree) -> Bool {
  @family.is_about(tree) and standing(@schema, tree, @family.trail) is :within
}

// Of the current size's values, this is true of those that came before this run.
internal spec fn Input.is_done_with(self, tree: Tree) -> Bool {
  standing(@schema, tree, @run_start) is :behind
}

// Returns what one of those values has in a part.
spec fn Input.part_of(self, tree: Tree, part: Part) -> Tree { @at_node(tree, part.node) }

spec fn Input.alternative_of(self, tree: Tree, part: Part) -> Case? {
  case_at(@schema.types, @type_at(part.node), @part_of(tree, part).choice)
}

// Says whether a part takes the named alternative. A name that its type doesn't have is a panic,
// since a misspelled one would otherwise just never match.
pub fn Input.is_a(edit self, part: Part, alternative: Str) -> Bool {
  claim every tree: Tree {
    if @stands_for(tree) {
      @alternative_of(tree, part) is some(case) and result == (case.name == alternative)
    }
  }

  if @name(part) == alternative { return true }

  described = @schema.types[@family.nodes[part.node].type_id]
  if described.shape is :cases(cases) and cases.any(case => case.name == alternative) {
    return false
  }

  panic("{described.name} has no alternative named {alternative}")
}

// Returns the name of the alternative that a part takes. Its fields are left as holes.
pub fn Input.name(edit self, part: Part) -> Str {
  claim every tree: Tree {
    if @stands_for(tree) {
      @alternative_of(tree, part) is some(case) and result == case.name
    }
  }

  @inspect(part)
  case_of(@schema, @family.nodes[part.node]).name
}

// Returns a field of the alternative that a part takes, without inspecting that field. It's a panic
// if that alternative has no such field.
pub fn Input.field(edit self, part: Part, name: Str) -> Part {
  claim every tree: Tree {
    if @stands_for(tree) {
      @alternative_of(tree, part) is some(case)
        and case.fields.find_where(field => field.name == name) is some(position)
        and @part_of(tree, part).fields.get(position) == @part_of(tree, result)
    }
  }

  @inspect(part)
  case = case_of(@schema, @family.nodes[part.node])
  position = case.fields.find_where(field => field.name == name)
    else panic("{case.name} has no field named {name}")
  :case(_, first_field) = @family.nodes[part.node].content else panic("case_of found a case here")
  @part_at(first_field + position)
}

// Returns the number that a part is. It's a panic if its type isn't a range, plain or growing.
pub fn Input.number(edit self, part: Part) -> Int {
  claim every tree: Tree {
    if @stands_for(tree) { result == @part_of(tree, part).choice }
  }

  @inspect(part)
  node = @family.nodes[part.node]
  described = @schema.types[node.type_id]
  :number(number) = node.content else panic("{described.name} isn't a number")
  number
}

// Returns all of a part. That inspects everything in it, so each of its values then takes a run.
// allow(may-not-terminate): Each level is a filled node, and there are no more of those than the
// current size.
pub fn Input.value(edit self, part: Part) -> Value {
  claim part.node < old @family.nodes.size
  claim every tree: Tree {
    if @stands_for(tree) {
      is_written_as(@schema.types, @type_at(part.node), @part_of(tree, part), result)
    }
  }

  @inspect(part)
  spec inspected = self
  node = @family.nodes[part.node]
  match node.content {
    :hole => panic("inspect fills a hole")
    :number(number) => :number(number)
    :case(_, first_field) => {
      case = case_of(@schema, node)
      var fields = List<Value>()
      for at in 0..case.fields.size {
        invariant @narrows(inspected) and @narrows(old self) and fields.size == at

        spec earlier = self
        fields.push(@value(@part_at(first_field + at)))
        proof narrowing_keeps_parts(self, earlier)
      }

      proof narrowing_keeps_parts(self, inspected)
      :alternative(case.name, fields)
    }
  }
}

// Starts at size 0, which has no values.
internal fn Input.new(search: SearchHash, schema: Schema, cache_size: Size) -> Input {
  claim identical(result.schema, schema) and result.size() == 0

  Input { search, schema, family: Family.new(schema, cache_size) }
}

// Moves on to the next size, with nothing filled in, and returns how many values it has.
internal fn Input.start_next_size(edit self) -> Nat {
  claim identical(@schema, old @schema) and @size() == (old self).size() + 1
  claim @run_start == [] and @family.trail == []
  claim result.value() == ways_to_fill(@schema.types, [@schema.root], @size())

  @run_start = proof_only([])
  @family.start_next_size()
}

// Sets the stamp for the current size, and for how many runs the whole search has made. It then
// goes up by one with each family.
internal fn Input.set_stamp(edit self, runs: Int) {
  // The sizes' hashes have to be unrelated, or a difference in runs could make up for one in size.
  var mixer = random.stream(@search, @family.census.size)
  @stamp = mixer.next() +% u64(runs)
}

internal fn Input.root(self) -> Part {
  claim result.stamp == @stamp and result.node == 0
  claim every tree: Tree { @part_of(tree, result) == tree } by {
    trail.later_steps_keep_parts(@schema, tree, [], @family.trail)
  }

  @part_at(0)
}

fn Input.part_at(self, node: NodeId) -> Part { Part { stamp: @stamp, node } }

// Returns how many values of the current size agree with what has been filled in.
internal fn Input.family_size(self) -> Nat {
  claim result.value() == ways_to_finish(@schema, @size(), @family.trail)

  @family.count()
}

// Describes the current family and its first value, for a run that has failed.
internal fn Input.counterexample(self) -> Counterexample {
  proved require ways_to_fill(@schema.types, [@schema.root], @size()) > 0
  claim result.size == @size()
  claim result.family_size.value() == ways_to_finish(@schema, @size(), @family.trail)
  claim any tree: Tree {
    @stands_for(tree) and is_written_as(@schema.types, @schema.root, tree, result.value)
  }

  var draft = Draft.of(@family)
  pattern = "{draft.value()}"
  prove trail.holes_of(trail.slots_of(@schema, [])) == [@schema.root]
  draft.complete(@family.census)
  prove every tree: Tree {
    if draft.stands_for(tree) { @stands_for(tree) }
  } by {
    trail.later_steps_keep_parts(@schema, tree, @family.trail, draft.trail)
  }

  Counterexample {
    value: draft.value(),
    size: @family.census.size,
    pattern,
    family_size: @family_size(),
  }
}

// Moves on to the next family, or returns false if this size has no more.
internal fn Input.next_family(edit self) -> Bool {
  claim identical(@schema, old @schema) and @size() == (old self).size()
  claim every tree: Tree {
    if @family.is_about(tree) {
      ((old self).is_done_with(tree) or (old self).stands_for(tree))
        == (not result or @is_done_with(tree))
    }
  }

  @stamp +%= 1
  has_more = @family.next()
  @run_start = proof_only(@family.trail)
  has_more
}

// Fills a part if it's a hole.
fn Input.inspect(edit self, part: Part) {
  claim part.stamp == @stamp and part.node < old @family.nodes.size
  claim @family.nodes.size > part.node and @family.nodes[part.node].content is not :hole
  claim every tree: Tree {
    if @stands_for(tree) { @shows(tree, part.node) }
  } by {
    nodes_show_each_value(self, tree, part.node)
  }

  // Its own search wouldn't know that it was inspected, and would give one verdict to values that
  // were never tried.
  if part.stamp != @stamp { panic("this Part belongs to another search's Input") }

  @family.inspect(part.node)
}
