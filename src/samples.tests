// Stock and history for the tests that need no server.
import ./scores { Combination }
import ./stock { Count, Level, Quantity, Stock }
import ./surpluses { Surplus }

// Each part has how many are on hand, and how many are held.
pub fn stock_with(levels: [(Str, Count, Count)]) -> Stock {
  Stock { levels: Map.of(levels, ((part, on_hand, held)) => (Text(part), Level { on_hand, held })) }
}

// The surplus of a van whose jobs expect nothing.
pub fn van_with(levels: [(Str, Count, Count)]) -> Surplus { Surplus(stock_with(levels)) }

pub fn used(jobs: Quantity, parts: [(Str, Quantity)]) -> Combination {
  Combination { jobs, parts: Map.of(parts, ((part, quantity)) => (Text(part), quantity)) }
}

pub fn leaks() -> List<Combination> {
  [used(5, [("pump", 1), ("seal", 2)]), used(3, [("seal", 1)]), used(1, [])]
}
