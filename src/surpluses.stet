// What a van could bring to a new call. That's for advice alone, so nothing here can be saved, or
// turned back into the Stock that a movement is judged by.
import ./stock { Kit, Stock, amount_in }

// How many of each part a van has on hand, less what's held and what's been set aside for its jobs.
// Above 0, that's how many are spare. Below 0, it's how many the van lacks for its own work.
pub type Surplus { amounts: Map<Text, Int> }

pub fn Surplus.of(self, part: Str) -> Int { @amounts.get(part) else 0 }

// Until something is set aside, the spare parts are just the free ones.
pub fn Surplus.new(stock: Stock) -> Surplus {
  claim every part: Text {
    result.of(part) == stock.level(part).on_hand - stock.level(part).held
  }

  var amounts = Map<Text, Int>()
  amounts.reserve(stock.levels.size)
  for part, level in stock.levels { amounts[part] = level.on_hand - level.held }

  Surplus { amounts }
}

pub fn Surplus.set_aside(edit self, parts: Kit) {
  claim every part: Text { @of(part) == (old self).of(part) - amount_in(parts, part) }

  for part, quantity in parts { @amounts.get_or_insert(part, 0) -= quantity }
}

// Its amount of any other part is 0.
pub fn Surplus.kinds(self) -> List<Text> {
  claim every part: Text { result.has(part) or @of(part) == 0 }

  @amounts.keys()
}

// What the van would have to load to lack nothing.
pub fn Surplus.shortfall(self) -> Kit {
  claim every part: Text { amount_in(result, part) == max(-@of(part), 0) }

  var lacked: Kit = Map()
  for part, amount in @amounts {
    if amount < 0 { lacked[part] = -amount }
  }

  lacked
}
