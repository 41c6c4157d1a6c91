import ./samples { leaks, van_with }

test "credit needs every part, free and in full" {
  expect score(van_with([("pump", 1, 0), ("seal", 2, 0)]), leaks()) == 9
  expect score(van_with([("pump", 9, 0), ("seal", 1, 0)]), leaks()) == 4
  expect score(van_with([("pump", 1, 1), ("seal", 2, 0)]), leaks()) == 4
  expect score(van_with([("pump", 1, 0), ("seal", 2, 3)]), leaks()) == 1
  expect score(van_with([]), leaks()) == 1
  expect score(van_with([("pump", 1, 0)]), []) == 0
}

test "nearby vans are ranked by score, then by distance, and then as they were listed" {
  (full, empty) = (van_with([("pump", 1, 0), ("seal", 2, 0)]), van_with([]))
  vans = [
    Candidate { van_id: 1, distance: 500, stock: empty },
    Candidate { van_id: 2, distance: 1000, stock: full },
    Candidate { van_id: 3, distance: 1001, stock: full },
    Candidate { van_id: 4, distance: 100, stock: empty },
    Candidate { van_id: 5, distance: 500, stock: empty },
  ]
  expect rank(vans, leaks(), 1000).map(standing => vans[standing.index].van_id) == [2, 4, 1, 5]
  expect rank(vans, [], 1000).map(standing => vans[standing.index].van_id) == [4, 1, 5, 2]
  expect rank([], leaks(), 1000).is_empty()
}
