// Looks up the names in a composer's file, and finds one that's listed twice.

import ./as_written { are_distinct }
import ./score { refuse }

// The positions of the things of one kind, by their names.
pub type Names { kind: Text, positions: Map<Text, Size>, pub readonly names: ProofOnly<List<Text>> }
  claim every position, name in @names { @positions.get(name) == position }
  claim every name, position in @positions { @names.get(position) == name }

pub fn Names.new(kind: Str, names: [Text]) -> Names {
  claim if succeeds { result.names == names and are_distinct(names) }

  var positions = Map<Text, Size>()
  for position, name in names {
    if positions.has(name) { refuse("{kind} {name} is listed twice") }
    positions[name] = position
  }

  Names { kind, positions, names: proof_only(names) }
}

// `user` is what has the name in it, for the message if it's unknown.
pub fn Names.find(self, name: Str, user: Str) -> Size {
  @positions.get(name) else refuse("{user} names an unknown {@kind}, {name}")
}

pub fn Names.check(self, names: [Text], user: Str) {
  for name in names { _ = @find(name, user) }
}

// Returns the position of the first name that's the same as an earlier one.
pub fn find_repeat(names: [Text]) -> Size? {
  claim match result {
    some(position) => position < names.size
    none => are_distinct(names)
  }

  var seen = Set<Text>()
  for position, name in names {
    if seen.has(name) { return position }
    seen.add(name)
  }

  none
}

// Returns the name at that position.
pub fn repeated_name(names: [Text]) -> Text? { names[try find_repeat(names)] }
