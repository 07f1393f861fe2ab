// The partial value that a property inspects.
//
// It starts each size as one hole. When the property asks about a hole, that's filled with its
// first choice that still leaves some value of exactly this size, and the property carries on. So a
// run is never wasted or restarted, and it ends with a *family*: all the values of this size that
// complete what was filled. The next family comes from changing the latest fill that has a further
// choice, and undoing those after it. The families therefore never overlap, and leave nothing out.

import big { Nat }
import ./census { BagId, Census, no_holes }
import ./report { Counterexample }
import ./schema { Case, Schema, TypeId }
import ./value { Value }

// A place in the value, which may still be a hole. It's a check so that a property can't keep it
// for a later run, where it would stand for some other place.
pub check Part { stamp: Stamp, node: NodeId }

// Stands for one run of one search, so that an Input can tell its own Parts from those of a search
// that runs inside or around it. It goes up from one run to the next.
internal type Stamp = u64

// A position in an Input's nodes.
type NodeId = Size

// A case's fields are consecutive nodes.
type Content = hole | number(Int) | case(Size, NodeId)
type Node { type_id: TypeId, content: Content = :hole }

// What's needed to undo a fill, or to make it differently.
type Fill { node: NodeId, nodes_before: Size, other_holes: BagId }

// The value under test. It's unique because a copy could be inspected without that being recorded.
pub unique type Input {
  stamp: Stamp,
  schema: read Schema,
  census: Census,
  // The first node is the whole value.
  nodes: List<Node>,
  // In the order that they were made. Each uses up 1 of the size.
  fills: List<Fill>,
  holes: BagId,
  // The census's bags are cleared out when it has more than this many.
  max_bags: Int,
}

// Says whether a part takes the named alternative. A name that its type doesn't have is a panic,
// since a misspelled one would otherwise just never match.
pub fn Input.is_a(edit self, part: Part, alternative: Str) -> Bool {
  if @name(part) == alternative { return true }

  described = @schema.types[@nodes[part.node].type_id]
  if described.shape is :cases(cases) and cases.any(case => case.name == alternative) {
    return false
  }

  panic("{described.name} has no alternative named {alternative}")
}

// Returns the name of the alternative that a part takes. Its fields are left as holes.
pub fn Input.name(edit self, part: Part) -> Str {
  @inspect(part)
  case_of(@schema, @nodes[part.node]).name
}

// Returns a field of the alternative that a part takes, without inspecting that field. It's a panic
// if that alternative has no such field.
pub fn Input.field(edit self, part: Part, name: Str) -> Part {
  @inspect(part)
  case = case_of(@schema, @nodes[part.node])
  position = case.fields.find_where(field => field.name == name)
    else panic("{case.name} has no field named {name}")
  :case(_, first_field) = @nodes[part.node].content else panic("case_of found a case here")
  @part_at(first_field + position)
}

// Returns the number that a part is. It's a panic if its type wasn't defined by `numbers`.
pub fn Input.number(edit self, part: Part) -> Int {
  @inspect(part)
  node = @nodes[part.node]
  described = @schema.types[node.type_id]
  :number(number) = node.content else panic("{described.name} isn't a number")
  number
}

// Returns all of a part. That inspects everything in it, so each of its values then takes a run.
// allow(may-not-terminate): Each level is a filled node, and there are no more of those than the
// current size.
pub fn Input.value(edit self, part: Part) -> Value {
  @inspect(part)
  node = @nodes[part.node]
  match node.content {
    :hole => panic("inspect fills a hole")
    :number(number) => :number(number)
    :case(_, first_field) => {
      case = case_of(@schema, node)
      var fields = List<Value>()
      for at in 0..case.fields.size { fields.push(@value(@part_at(first_field + at))) }
      :alternative(case.name, fields)
    }
  }
}

fn case_of(schema: Schema, node: Node) -> read Case {
  from schema

  described = schema.types[node.type_id]
  match (described.shape, node.content) {
    (:cases(cases), :case(index, _)) => cases[index]
    else => panic("{described.name} is a number, and has no alternatives or fields")
  }
}

// Starts at size 0, which has no values.
internal fn Input.new(stamp: Stamp, schema: Schema, max_bags: Size) -> Input {
  census = Census.new(schema)
  Input { stamp, schema, census, nodes: [], fills: [], holes: no_holes, max_bags }
}

// Moves on to the next size, with nothing filled in, and returns how many values it has.
internal fn Input.start_next_size(edit self) -> Nat {
  @stamp +%= 1
  @census.grow()
  @nodes = [Node { type_id: @schema.root }]
  @fills.clear()
  @holes = @census.with_hole(no_holes, @schema.root)
  @census.value_count()
}

internal fn Input.root(self) -> Part { @part_at(0) }

fn Input.part_at(self, node: NodeId) -> Part { Part { stamp: @stamp, node } }

// Returns how many values of the current size agree with what has been filled in.
internal fn Input.family_size(self) -> Nat { @census.ways(@holes, @room()) }

// Describes the current family and its first value, for a run that has just failed.
internal fn Input.counterexample(edit self, size: Int) -> Counterexample {
  require size == @census.size

  var pattern = ""
  @write_pattern(0, edit pattern)

  // The property didn't ask for the fills that complete the value, so they're undone, or they'd
  // split its family.
  (fills, nodes, holes) = (copy @fills, copy @nodes, @holes)
  value = @value(@root())
  (@fills, @nodes, @holes) = (fills, nodes, holes)

  Counterexample { value, size, pattern, family_size: @family_size() }
}

// allow(may-not-terminate): Each level is a filled node, and there are no more of those than the
// current size.
fn Input.write_pattern(self, id: NodeId, edit out: Text) {
  match @nodes[id].content {
    :hole => out.add("_")
    :number(number) => out.add_int(number)
    :case(_, first_field) => {
      case = case_of(@schema, @nodes[id])
      out.add(case.name)
      for position in 0..case.fields.size {
        out.add(if position == 0 { "(" } else { ", " })
        @write_pattern(first_field + position, edit out)
      }

      if not case.fields.is_empty() { out.add(")") }
    }
  }
}

// Moves on to the next family, or returns false if this size has no more.
internal fn Input.next_family(edit self) -> Bool {
  @stamp +%= 1
  if @census.bag_count() > @max_bags { @clear_out_bags() }

  while @fills.pop() is some(fill) {
    @nodes.truncate(fill.nodes_before)
    if @fill_with_next_choice(fill) { return true }
    @nodes[fill.node].content = :hole
  }

  false
}

// With many types, such as a record of optional fields, nearly every run can meet a new bag, and
// keeping them all would use memory in proportion to the runs.
fn Input.clear_out_bags(edit self) {
  ids = @census.keep_only(@fills.map(fill => fill.other_holes) + [@holes])
  for position, edit fill in @fills { fill.other_holes = ids[position] }
  @holes = ids[@fills.size]

  // If the bags in use nearly fill the cache, it would otherwise be cleared after every run.
  @max_bags = max(@max_bags, 2 * @census.bag_count())
}

// How much of the size is left for the holes.
fn Input.room(self) -> Int { @census.size - @fills.size }

// Fills a part if it's a hole.
fn Input.inspect(edit self, part: Part) {
  // Its own search wouldn't know that it was inspected, and would give one verdict to values that
  // were never tried.
  if part.stamp != @stamp { panic("this Part belongs to another search's Input") }

  id = part.node
  if @nodes[id].content is not :hole { return }

  other_holes = @census.without_hole(@holes, @nodes[id].type_id)
  if not @fill_with_next_choice(Fill { node: id, nodes_before: @nodes.size, other_holes }) {
    panic("a family always has a value, so each of its holes has a choice that fits")
  }
}

// Gives a node the first choice after its present one that leaves the family with some value.
// Returns false if there's none.
fn Input.fill_with_next_choice(edit self, fill: Fill) -> Bool {
  Node { type_id, content } = @nodes[fill.node]
  match @schema.types[type_id].shape {
    :numbers(low, high) => {
      // All numbers have the same size, and a hole has some choice that fits, so they all do.
      if content == :number(high) { return false }
      number = if content is :number(previous) { previous + 1 } else { low }
      @commit(fill, :number(number), fill.other_holes)
      true
    }
    :cases(cases) => {
      start = if content is :case(previous, _) { previous + 1 } else { 0 }
      for index in start..cases.size {
        holes = @census.with_fields(fill.other_holes, cases[index])
        if not @census.can_fill(holes, @room() - 1) { continue }

        for field in cases[index].fields { @nodes.push(Node { type_id: field.type_id }) }
        @commit(fill, :case(index, fill.nodes_before), holes)
        return true
      }

      false
    }
  }
}

fn Input.commit(edit self, fill: Fill, content: Content, holes: BagId) {
  @nodes[fill.node].content = content
  @fills.push(fill)
  @holes = holes
}
