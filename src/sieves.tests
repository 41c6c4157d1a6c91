import ./samples { used }

test "a combination passes if the part of it that turned up last is listed" {
  sieve = Sieve([
    used(5, [("pump", 1)]),
    used(3, [("seal", 2), ("pump", 1)]),
    used(1, [("belt", 1), ("pump", 9)]),
  ])

  expect sieve.sift(["pump"]) == [true, false, false]
  expect sieve.sift(["seal", "hose"]) == [false, true, false]
  expect sieve.sift([]) == [false, false, false]
}
