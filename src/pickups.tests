import ./samples { leaks, used, van_with }

fn advise(surplus: Surplus, history: [Combination], supply: Supply) -> Pickup? {
  plan(surplus, history, gaps(surplus, history), supply)
}

fn depot(parts: [Text]) -> Supply { :depot(Shelf(Frozen.of(Set.of(parts)), parts)) }

fn pickup(score: Count, parts: [(Str, stock.Quantity)]) -> Pickup {
  Pickup { parts: used(1, parts).parts, score }
}

test "a van only picks up what it lacks" {
  van = van_with([("seal", 1, 0)])
  expect advise(van, leaks(), depot(["pump", "seal"])) == pickup(9, [("pump", 1), ("seal", 1)])
}

test "there's no advice unless a whole combination can be made up" {
  expect advise(van_with([]), leaks(), depot(["pump"])) is none
  expect advise(van_with([("pump", 1, 0), ("seal", 2, 0)]), leaks(), depot(["pump", "seal"]))
    is none
  expect advise(van_with([]), [], depot(["pump"])) is none
}

test "another van's held parts aren't offered" {
  giver = van_with([("pump", 1, 1), ("seal", 2, 0)])
  expect advise(van_with([]), leaks(), :van(giver)) == pickup(4, [("seal", 1)])
}

test "a van that's short picks up its shortfall too" {
  van = van_with([("pump", 0, 2), ("seal", 2, 0)])
  expect advise(van, leaks(), depot(["pump"])) == pickup(9, [("pump", 3)])
  expect advise(van, leaks(), :van(van_with([("pump", 2, 0)]))) is none
}

const letters: List<Text> = ["a", "b", "c", "d", "e", "f", "g"]

test "a list has five kinds of part, which are those that cost the most jobs" {
  // The van has x and y, so it loses 8 jobs for want of an a.
  var history = List.filled_by(5, at => used(max(7 - at, 5), [(letters[at + 1], 1)]))
  history.append([used(4, [("a", 1), ("x", 1)]), used(4, [("a", 1), ("y", 1)])])
  expect advise(van_with([("x", 1, 0), ("y", 1, 0)]), history, depot(letters))
    == pickup(31, [("a", 1), ("b", 1), ("c", 1), ("d", 1), ("e", 1)])
}

test "the worst gap is filled however many parts it takes" {
  everything = used(3, letters.map(part => (part[..], 1)))
  advice = advise(van_with([]), [everything, used(1, [("a", 2)])], depot(letters))
  expect advice?.score == 4 and advice?.parts.size == 7
}

type Few = Int where 0 <= it <= 3
type SmallVan = [(Few, Few); 3]
type SmallHistory = List<[Few; 3]> where it.size <= 6

fn small_surplus(van: SmallVan) -> Surplus {
  van_with(List.filled_by(3, at => (letters[at][..], van[at].0, van[at].1)))
}

fn small_job(needed: [Few; 3]) -> Combination {
  var parts: Kit = Map()
  for at, quantity in needed {
    if quantity > 0 { parts[letters[at]] = quantity }
  }

  Combination { parts, jobs: 1 }
}

test "with few parts, a handoff does as well as taking all that's spare, or isn't advised" (
  taker: SmallVan,
  giver: SmallVan,
  jobs: SmallHistory,
) {
  now = jobs.count(job => [0, 1, 2].all(at => job[at] <= max(taker[at].0 - taker[at].1, 0)))
  best = jobs.count(job => [0, 1, 2].all(at => {
    job[at] <= max(taker[at].0 + max(giver[at].0 - giver[at].1, 0) - taker[at].1, 0)
  }))

  advice = advise(small_surplus(taker), jobs.map(job => small_job(job)), :van(small_surplus(giver)))
  if best == now { expect advice is none } else { expect advice?.score == best }
}
