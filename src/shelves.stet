// Which of the parts that a ranking needs a depot carries. All of its depots share one copy of the
// codes, so each takes just a byte for each of those, however long its own list is.

pub type Shelf { needed: Frozen<Set<Text>>, is_carried: List<Bool> }
  claim @is_carried.size == @needed.size

pub fn Shelf.new(needed: Frozen<Set<Text>>, listed: [Text]) -> Shelf {
  claim every part: Text { result.has(part) == (needed.has(part) and listed.has(part)) }

  var is_carried = List.filled(needed.size, false)
  for part in listed {
    if needed.position(part) is some(at) { is_carried[at] = true }
  }

  Shelf { needed, is_carried }
}

pub fn Shelf.has(self, part: Str) -> Bool { @needed.position(part) is some(at) and @is_carried[at] }

pub fn Shelf.keys(self) -> List<Text> {
  claim every part: Text { result.has(part) == @has(part) }

  var carried = List<Text>()
  for at, is_carried in @is_carried {
    if is_carried { carried.push(@needed.key_at(at)) }
  }

  carried
}
