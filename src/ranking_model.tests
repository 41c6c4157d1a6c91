// Asks for rankings in generated towns, and compares each whole reply with a plain model's. The
// model is written from README.md and NOTES.md, and calls none of the server's code.
import json { Json }
import keys
import random { Rng }
import server/scenarios
import ./scenes { TestVan, admin, from_now, kit, staff_van, test_keys, with_catalog }

with scenarios
with Keys, keys.KeyChecks = test_keys()

// A number for each of these parts. There are more than a suggestion may list.
type Amounts = List<Int>
const part_codes: List<Text> = ["a", "b", "c", "d", "e", "f", "g", "h"]
const symptoms: List<Text> = ["leak", "noise"]

fn amounts(of_part: fn(Int) -> Int) -> Amounts { List.filled_by(part_codes.size, of_part) }
fn kinds(parts: Amounts) -> Int { parts.count(amount => amount > 0) }

fn covers(have: Amounts, need: Amounts) -> Bool {
  amounts(at => have[at] - need[at]).all(left => left >= 0)
}

fn listed(parts: Amounts) -> List<(Str, Int)> {
  List.filled_by(parts.size, at => (part_codes[at][..], parts[at])).filter(entry => entry.1 > 0)
}

data Spot is Json { latitude: F64, longitude: F64 }

fn Spot.in_space(self) -> [F64; 3] {
  (up, around) = (@latitude.to_radians(), @longitude.to_radians())
  [up.cos() * around.cos(), up.cos() * around.sin(), up.sin()]
}

// Goes by the chord through the Earth, so as not to share the server's formula.
fn Spot.meters_to(self, other: Spot) -> Int {
  (a, b) = (@in_space(), other.in_space())
  chord = ((a[0] - b[0]).powi(2) + (a[1] - b[1]).powi(2) + (a[2] - b[2]).powi(2)).sqrt()
  (2.0 * (chord / 2.0).asin() * 6_371_008.8).round().to_int() else panic("a distance is finite")
}

fn detour(from: Spot, by: Spot, to: Spot) -> Int {
  max(from.meters_to(by) + by.meters_to(to) - from.meters_to(to), 0)
}

// A depot, or a van. `net` is what it has less what's held, which is negative if it's short.
// `unstarted` has the symptom of each open job that has no visit and nothing fitted.
data Place {
  id: Int,
  name: Text,
  spot: Spot,
  net: Amounts,
  is_working: Bool = true,
  active_jobs: Int = 0,
  max_jobs: Int? = none,
  unstarted: List<Int> = [],
}

fn Place.is_full(self) -> Bool { @max_jobs is some(most) and @active_jobs >= most }

fn free(net: Amounts) -> Amounts { amounts(at => max(net[at], 0)) }

// `closed` has each symptom's jobs, oldest first.
data Town {
  vans: List<Place> = [],
  depots: List<Place> = [],
  closed: [List<Amounts>; 2] = [[], []],
}

data Call { symptom: Int, spot: Spot, radius: Int, max_detour: Int, limit: Int }

data Suggestion is Json {
  id: Int,
  name: Text,
  detour_m: Int,
  parts: Map<Text, Int>,
  score: Int,
  odds: F64?,
}

data Choice is Json {
  van_id: Int,
  name: Text,
  distance_m: Int,
  active_jobs: Int,
  score: Int,
  odds: F64?,
  free_score: Int,
  depot_stop: Suggestion?,
  handoff: Suggestion?,
}

data Ranking is Json { past_jobs: Int, nearby_vans: Int, full_vans: Int, vans: List<Choice> }

fn score(net: Amounts, jobs: [Amounts]) -> Int { jobs.count(used => covers(free(net), used)) }

fn odds(credited: Int, jobs: [Amounts]) -> F64? {
  if jobs.is_empty() { none } else { F64(credited) / F64(jobs.size) }
}

fn pick_up(net: Amounts, jobs: [Amounts], on_offer: Amounts) -> Amounts {
  commonest_first = jobs.reversed().sorted_by(used => -jobs.count(other => other == used))
  lacks = commonest_first.map(used => amounts(at => if used[at] > 0 {
    max(used[at] - net[at], 0)
  } else {
    0
  }))

  var chosen = amounts(_ => 0)
  for lack in lacks.sorted_by(lack => (-lacks.count(other => other == lack), kinds(lack))) {
    both = amounts(at => max(chosen[at], lack[at]))
    is_short_enough = kinds(chosen) == 0 or kinds(both) <= max(kinds(chosen), 5)
    if covers(on_offer, lack) and is_short_enough { chosen = both }
  }

  chosen
}

fn suggest(van: Place, sources: [Place], jobs: [Amounts], call: Call) -> Suggestion? {
  sources
    .map(source => {
      parts = pick_up(van.net, jobs, free(source.net))
      after = score(amounts(at => van.net[at] + parts[at]), jobs)
      detour_m = detour(van.spot, source.spot, call.spot)
      Suggestion {
        id: source.id,
        name: source.name,
        detour_m,
        parts: kit(listed(parts)),
        score: after,
        odds: odds(after, jobs),
      }
    })
    .filter(stop => stop.detour_m <= call.max_detour and stop.score > score(van.net, jobs))
    .min_by(stop => (-stop.score, stop.detour_m, stop.id))
}

fn expected(jobs: [Amounts]) -> Amounts {
  nothing = amounts(_ => 0)
  if 2 * jobs.count(used => used == nothing) > jobs.size { return nothing }
  newest_first = jobs.reversed().filter(used => used != nothing)
  newest_first.sorted_by(used => -jobs.count(other => other == used)).first() else nothing
}

fn Town.less_expected(self, van: Place) -> Place {
  net = amounts(at => van.net[at] - van.unstarted.sum(symptom => expected(@closed[symptom])[at]))
  Place { ..van, net }
}

fn Town.ranking(self, call: Call) -> Ranking {
  jobs = @closed[call.symptom]
  working = @vans.filter(van => van.is_working).map(van => @less_expected(van))
  nearby = working.filter(van => van.spot.meters_to(call.spot) <= call.radius)
  choices = nearby
    .filter(van => not van.is_full())
    .map(van => Choice {
      van_id: van.id,
      name: van.name,
      distance_m: van.spot.meters_to(call.spot),
      active_jobs: van.active_jobs,
      score: score(van.net, jobs),
      odds: odds(score(van.net, jobs), jobs),
      free_score: score(@vans[van.id - 1].net, jobs),
      depot_stop: suggest(van, @depots, jobs, call),
      handoff: suggest(van, working.filter(other => other.id != van.id), jobs, call),
    })
    .sorted_by(choice => (-choice.score, choice.distance_m, choice.van_id))
  Ranking {
    past_jobs: jobs.size,
    nearby_vans: choices.size,
    full_vans: nearby.count(van => van.is_full()),
    vans: choices.first_items(call.limit),
  }
}

fn ask(call: Call) -> Ranking {
  place = "latitude={call.spot.latitude}&longitude={call.spot.longitude}"
  limits = "radius_m={call.radius}&max_detour_m={call.max_detour}&limit={call.limit}"
  json.decode<Ranking>(
    admin().get("/ranking?symptom={symptoms[call.symptom]}&{place}&{limits}").body
  )
}

// There are few spots, so that distances tie.
fn draw_spot(edit rng: Rng) -> Spot {
  Spot { latitude: 51.0 + F64(rng.below(3)) / 8.0, longitude: F64(rng.between(-2, 1)) / 8.0 }
}

fn draw_parts(edit rng: Rng, share: F64, most: Int) -> Amounts {
  amounts(_ => if rng.chance(share) { rng.between(1, most) } else { 0 })
}

fn Town.add_van(edit self, edit rng: Rng, name: Str) {
  van = staff_van(name)
  (spot, is_working) = (draw_spot(edit rng), rng.chance(0.85))
  expect van.client.put("{van.path()}/position", json.encode(spot)).status() == 204
  if not is_working {
    expect van.client.put("{van.path()}/duty", `{"on_duty":false}`).status() == 204
  }

  share = rng.float()
  (loaded, held) = (draw_parts(edit rng, share, 3), draw_parts(edit rng, 0.2, 2))
  if kinds(loaded) > 0 { expect van.load(listed(loaded)).status() == 201 }
  unstarted = List.filled_by(rng.below(3), _ => rng.below(symptoms.size))
  for symptom in unstarted { _ = van.take_job(symptoms[symptom]) }

  var active_jobs: Int = unstarted.size
  if kinds(held) > 0 {
    hours_ahead = rng.between(11, 13)
    expect van.book(van.take_job("leak"), listed(held), from_now(1h * hours_ahead)).status() == 204
    if hours_ahead <= 12 { active_jobs += 1 }
  }

  max_jobs: Int? = if rng.chance(0.4) { rng.between(1, 3) } else { none }
  van.limit_to(max_jobs)

  net = amounts(at => loaded[at] - held[at])
  @vans.push(Place {
    id: van.id,
    name: "{name}'s van",
    spot,
    net,
    is_working,
    active_jobs,
    max_jobs,
    unstarted,
  })
}

fn Town.add_depot(edit self, edit rng: Rng, name: Str) {
  (spot, carried) = (draw_spot(edit rng), draw_parts(edit rng, 0.85, 1))
  body =
    json.object().put("name", name).put("latitude", spot.latitude).put("longitude", spot.longitude)
  id = admin()
    .post("/depots", body.put("parts", listed(carried).map(entry => Text(entry.0))).finish())
    .int_at("id")
  @depots.push(Place { id, name, spot, net: carried.map(count => count * 99) })
}

// Most jobs are leaks that need a few parts. Some need nearly all, and some repeat an earlier one.
fn Town.add_past_job(edit self, edit rng: Rng, van: TestVan) {
  symptom = if rng.chance(0.8) { 0 } else { 1 }
  share = if rng.chance(0.15) { 0.8 } else { 0.25 }
  fresh = draw_parts(edit rng, share, 2)
  used = if rng.chance(0.3) { rng.choice(@closed[symptom]) else fresh } else { fresh }
  van.repair(symptoms[symptom], listed(used))
  @closed[symptom].push(used)
}

// The radius and the detour just reach some van and its stop, or just fail to.
fn Town.draw_call(self, edit rng: Rng) -> Call {
  spot = draw_spot(edit rng)
  van = @vans[rng.below(@vans.size)]
  stops = @vans + @depots
  stop = stops[rng.below(stops.size)]
  Call {
    symptom: if rng.chance(0.8) { 0 } else { 1 },
    spot,
    radius: max(van.spot.meters_to(spot) - rng.below(2), 0),
    max_detour: max(detour(van.spot, stop.spot, spot) - rng.below(2), 0),
    limit: rng.between(1, @vans.size),
  }
}

// Has the first van that's offered a handoff take it, which has to give the score that it promised.
fn follow_handoff(call: Call) {
  choice = ask(call).vans.first_where(each => each.handoff is not none) else return
  handoff = choice.handoff else return
  giver = TestVan { id: handoff.id, client: admin() }
  expect giver.hand(choice.van_id, handoff.parts.map((part, count) => (part[..], count))).status()
    == 201
  expect ask(call).vans.any(after => after.van_id == choice.van_id and after.score == handoff.score)
}

test "a ranking agrees with a plain model" (seed: u64) {
  set_time_limit(10m)
  with_catalog(() => {
    var rng = random.new(seed), town = Town {}
    for code in part_codes {
      expect admin().put("/parts/{code}", `{"name":"Part"}`).status() == 204
    }

    for name in ["ann", "bo", "cy", "di", "ed"] { town.add_van(edit rng, name) }
    for name in ["North", "South", "West"] { town.add_depot(edit rng, name) }

    // This van has no position, and only adds to the history.
    old = staff_van("old")
    for _ in 0..12 { town.add_past_job(edit rng, old) }

    for _ in 0..12 {
      call = town.draw_call(edit rng)
      expect ask(call) == town.ranking(call)
    }

    follow_handoff(Call { ..town.draw_call(edit rng), limit: 50 })
  })
}
