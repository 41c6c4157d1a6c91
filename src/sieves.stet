// Rules out most of a long list of combinations, for some parts, without reading each one.
import ./scores { Combination }
import ./stock { Kit }

// Each part has a number, and `keys` has that of one part of each combination.
pub type Sieve { pub readonly items: List<Combination>, numbers: Map<Text, Size>, keys: List<Size> }
  claim every _, number in @numbers { number < @numbers.size }
  claim are_keys(@keys, @items, @numbers)

spec fn are_keys(keys: [Size], items: [Combination], numbers: Map<Text, Size>) -> Bool {
  keys.size == items.size and every at, item in items {
    any part, _ in item.parts { numbers.get(part) == keys[at] }
  }
}

// Numbers any of `parts` that are new, and returns the highest number among them all.
fn number_parts(edit numbers: Map<Text, Size>, parts: Kit) -> Size {
  proved require not parts.is_empty(), every _, number in numbers { number < numbers.size }

  claim every _, number in numbers { number < numbers.size }
  claim every part, number in old numbers { numbers.get(part) == number }
  claim any part, _ in parts { numbers.get(part) == result }

  var highest: Size = 0
  for part, _ in parts {
    invariant (highest == 0 and _rest.size() == parts.size)
      or any done, _ in parts { numbers.get(done) == highest }

    unused = numbers.size
    highest = max(highest, numbers.get_or_insert(part, unused))
  }

  highest
}

// A combination's key is the part that was the last to turn up. If the commonest combinations come
// first, that's usually its rarest, which rules it out most often.
pub fn Sieve.new(take items: List<Combination>) -> Sieve {
  proved require every item in items { not item.parts.is_empty() }

  claim identical(result.items, items)

  var numbers = Map<Text, Size>(), keys = List<Size>()
  for item in items { keys.push(number_parts(edit numbers, item.parts)) }

  Sieve { items, numbers, keys }
}

// Says of each combination whether it might use only `parts`. Some that pass need others too.
pub fn Sieve.sift(self, parts: [Text]) -> List<Bool> {
  claim result.size == @items.size
  claim every at, item in @items {
    result[at] or any part, _ in item.parts { not parts.has(part) }
  }

  var is_listed = List.filled(@numbers.size, false)
  for at, part in parts {
    invariant every done in parts[..at] {
      if @numbers.get(done) is some(number) { is_listed[number] }
    }

    if @numbers.get(part) is some(number) { is_listed[number] = true }
  }

  @keys.map(key => is_listed[key])
}
