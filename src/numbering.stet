// Gives names numbers, which are their positions in a set that only grows.

pub spec fn is_number_of(position: Int, name: Str, known: Set<Text>) -> Bool {
  0 <= position < known.size and known.keys()[position] == name
}

pub spec fn are_numbers_of(positions: [Size], names: [Text], known: Set<Text>) -> Bool {
  positions.size == names.size
    and every i, name in names { is_number_of(positions[i], name, known) }
}

// Each number that was given out still stands for the same name.
pub spec fn keeps_numbers(before: Set<Text>, after: Set<Text>) -> Bool {
  before.size <= after.size and every i in 0..before.size { after.keys()[i] == before.keys()[i] }
}

// Returns a name's number, after adding the name if it's new.
pub fn number(edit known: Set<Text>, name: Str) -> Size {
  claim is_number_of(result, name, known) and keeps_numbers(old known, known)
  claim known.size == max(old known.size, result + 1) and result <= old known.size

  if known.position(name) is some(position) { return position }
  known.add(name)
  known.size - 1
}

pub fn numbers(edit known: Set<Text>, names: [Text]) -> List<Size> {
  claim are_numbers_of(result, names, known) and keeps_numbers(old known, known)

  names.map(name => number(edit known, name))
}
