import ./samples { leaks, van_with }

test "credit needs every part, spare and in full" {
  expect score(van_with([("pump", 1, 0), ("seal", 2, 0)]), leaks()) == 9
  expect score(van_with([("pump", 9, 0), ("seal", 1, 0)]), leaks()) == 4
  expect score(van_with([("pump", 1, 1), ("seal", 2, 0)]), leaks()) == 4
  expect score(van_with([("pump", 1, 0), ("seal", 2, 3)]), leaks()) == 1
  expect score(van_with([]), leaks()) == 1
  expect score(van_with([("pump", 1, 0)]), []) == 0
}

test "nearby vans are ranked by score, then by distance, and then as they were listed" {
  (full, empty) = (van_with([("pump", 1, 0), ("seal", 2, 0)]), van_with([]))
  vans = [
    Candidate { distance: 500, surplus: empty },
    Candidate { distance: 1000, surplus: full },
    Candidate { distance: 1001, surplus: full },
    Candidate { distance: 100, surplus: empty },
    Candidate { distance: 500, surplus: empty },
  ]
  expect rank(vans, leaks(), 1000).map(standing => standing.index) == [1, 3, 0, 4]
  expect rank(vans, [], 1000).map(standing => standing.index) == [3, 0, 4, 1]
  expect rank([], leaks(), 1000).is_empty()
}
