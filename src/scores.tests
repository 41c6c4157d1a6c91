import ./stock { Level }

// Each part has how many are on hand, and how many are held.
fn van_with(levels: [(Str, Count, Count)]) -> Stock {
  Stock { levels: Map.of(levels, ((part, on_hand, held)) => (Text(part), Level { on_hand, held })) }
}

fn used(jobs: Quantity, parts: [(Str, Quantity)]) -> Combination {
  Combination { jobs, parts: Map.of(parts, ((part, quantity)) => (Text(part), quantity)) }
}

fn leaks() -> List<Combination> {
  [used(5, [("pump", 1), ("seal", 2)]), used(3, [("seal", 1)]), used(1, [])]
}

test "credit needs every part, free and in full" {
  expect score(van_with([("pump", 1, 0), ("seal", 2, 0)]), leaks()) == 9
  expect score(van_with([("pump", 9, 0), ("seal", 1, 0)]), leaks()) == 4
  expect score(van_with([("pump", 1, 1), ("seal", 2, 0)]), leaks()) == 4
  expect score(van_with([("pump", 1, 0), ("seal", 2, 3)]), leaks()) == 1
  expect score(van_with([]), leaks()) == 1
  expect score(van_with([("pump", 1, 0)]), []) == 0
}

test "nearby vans are ranked by score, then by distance, and then as they were listed" {
  (full, empty) = (van_with([("pump", 1, 0), ("seal", 2, 0)]), van_with([]))
  vans = [
    Candidate { van_id: 1, distance: 500, stock: empty },
    Candidate { van_id: 2, distance: 1000, stock: full },
    Candidate { van_id: 3, distance: 1001, stock: full },
    Candidate { van_id: 4, distance: 100, stock: empty },
    Candidate { van_id: 5, distance: 500, stock: empty },
  ]
  expect rank(vans, leaks(), 1000).map(standing => vans[standing.index].van_id) == [2, 4, 1, 5]
  expect rank(vans, [], 1000).map(standing => vans[standing.index].van_id) == [4, 1, 5, 2]
  expect rank([], leaks(), 1000).is_empty()
}
