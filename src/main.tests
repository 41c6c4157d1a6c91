// Runs generated days on the server and on a plain model, which is written from SPEC.md and
// NOTES.md and calls none of the server's code.
import json { Json }
import keys
import server/scenarios { Reply, anonymous, set_peer }
import ./scenes {
  TestVan, admin, assign_job, is_refusal, kit, open_depot, send_job, staff_van, test_keys, visit,
  with_catalog,
}

with scenarios
with Keys, keys.KeyChecks = test_keys()

type Van = Int where 0 <= it <= 1
type Slot = Int where 0 <= it <= 1  // One of the two open jobs that actions are for.
type Few = Int where 0 <= it <= 2

// A number for each of these parts.
type Amounts = [Int; 2]
const part_codes: List<Text> = ["pump", "seal"]

type Action =
  | load(Van, Few, Few)
  | unload(Van, Few, Few)
  | hand(Van, Few, Few)
  | count(Van, Few, Few)
  | fit(Slot, Few, Few)
  | take_out(Slot, Few, Few)
  | book(Slot, Few, Few)
  | unbook(Slot)
  | repair(Few, Few)
  | reassign(Slot)
  | send(Slot)
  | keep_van(Slot)
  | close(Slot)
  | cancel(Slot)

type Actions = List<Action> where it.size <= 14

data ModelJob {
  id: Int,
  van: Int,
  fitted: Amounts = [0, 0],
  booked: Amounts = [0, 0],
  held: Amounts = [0, 0],
  joined: Amounts = [0, 0],  // When it joined the line for each part, by the model's clock.
}

// The vans and the job are the server's ids.
data ModelMovement is Json {
  kind: Text,
  part: Text = "",
  quantity: Int = 0,
  from_van_id: Int? = none,
  to_van_id: Int? = none,
  job_id: Int? = none,
}

data Model {
  on_hand: [Amounts; 2],
  jobs: List<ModelJob>,
  closed: List<(Int, Amounts)> = [],   // Each job's id, and what it used.
  ended: List<(ModelJob, Text)> = [],  // Each has the status that it ended with.
  movements: List<ModelMovement> = [],
  clock: Int = 0,
}

fn Model.held(self, van: Int, part: Int) -> Int {
  @jobs.filter(job => job.van == van).sum(job => job.held[part])
}

fn Model.free(self, van: Int, part: Int) -> Int { max(@on_hand[van][part] - @held(van, part), 0) }

// Hands out the van's parts down the line, until it comes to this job.
fn Model.aboard(self, job: ModelJob, part: Int) -> Int {
  var left = @on_hand[job.van][part]
  for next in @jobs.filter(other => other.van == job.van).sorted_by(other => other.joined[part]) {
    given = min(left, next.held[part])
    if next.id == job.id { return given }
    left -= given
  }

  0
}

fn Model.has_free(self, van: Int, wanted: Amounts) -> Bool {
  [0, 1].all(part => wanted[part] <= @free(van, part))
}

fn Model.expects(self, job: ModelJob) -> Amounts {
  with_parts = @closed.filter(past => past.1 != [0, 0])
  if job.booked != [0, 0] or job.fitted != [0, 0] or 2 * with_parts.size < @closed.size {
    return [0, 0]
  }

  usual = with_parts.max_by(past => (with_parts.count(other => other.1 == past.1), past.0))
  usual.map(past => past.1) else [0, 0]
}

// What's on hand, less what's held and expected.
fn Model.surplus(self, van: Int, part: Int) -> Int {
  expected = @jobs.filter(job => job.van == van).sum(job => @expects(job)[part])
  @on_hand[van][part] - @held(van, part) - expected
}

fn Model.spare(self, van: Int, part: Int) -> Int { max(@surplus(van, part), 0) }

fn Model.has_spare(self, van: Int, wanted: Amounts) -> Bool {
  [0, 1].all(part => wanted[part] <= @spare(van, part))
}

fn Model.score(self, van: Int) -> Int { @closed.count(past => @has_spare(van, past.1)) }
fn Model.free_score(self, van: Int) -> Int { @closed.count(past => @has_free(van, past.1)) }

fn Model.add(edit self, van: Int, amounts: Amounts, sign: Int) {
  for part in 0..2 { @on_hand[van][part] += sign * amounts[part] }
}

fn Model.record(edit self, movement: ModelMovement, amounts: Amounts) {
  for (part, quantity) in listed(amounts) {
    @movements.push(ModelMovement { ..movement, part, quantity })
  }
}

fn listed(amounts: Amounts) -> List<(Str, Int)> {
  [0, 1].filter(part => amounts[part] > 0).map(part => (part_codes[part][..], amounts[part]))
}

// Checks the reply to a request that should be taken if `is_allowed`, and returns whether it was.
fn is_taken(reply: Reply, amounts: Amounts, is_allowed: Bool) -> Bool {
  if amounts == [0, 0] {
    expect reply.status() == 400
    return false
  }

  if is_allowed { expect reply.status() is 201 | 204 } else { expect reply.status() == 409 }
  is_allowed
}

fn Model.take_action(edit self, fleet: [TestVan], action: Action) {
  match action {
    :load(van, a, b) => @load(fleet, van, [a, b])
    :unload(van, a, b) => {
      reply = fleet[van].unload(listed([a, b]))
      if is_taken(reply, [a, b], @has_free(van, [a, b])) {
        @add(van, [a, b], -1)
        @record(ModelMovement { kind: "unload", from_van_id: fleet[van].id }, [a, b])
      }
    }
    :hand(van, a, b) => @hand(fleet, van, [a, b])
    :count(van, a, b) => {
      expect fleet[van].by(admin()).count([("pump", a), ("seal", b)]).status() == 201
      (gain_a, gain_b) = (a - @on_hand[van][0], b - @on_hand[van][1])
      @record(ModelMovement { kind: "found", to_van_id: fleet[van].id }, [gain_a, gain_b])
      @record(ModelMovement { kind: "lost", from_van_id: fleet[van].id }, [-gain_a, -gain_b])
      @on_hand[van] = [a, b]
    }
    :fit(slot, a, b) => @fit(fleet, slot, [a, b])
    :take_out(slot, a, b) => @take_out(fleet, slot, [a, b])
    :book(slot, a, b) => @book(fleet, slot, [a, b])
    :unbook(slot) => {
      edit job = @jobs[slot]
      status = fleet[job.van].client.delete("/jobs/{job.id}/return-visit").status()
      expect status == if job.booked == [0, 0] { 404 } else { 204 }
      job.booked = [0, 0]
      job.held = [0, 0]
    }
    :repair(a, b) => {
      fleet[2].repair("leak", listed([a, b]))
      @closed.push((admin().get("/jobs?limit=1").int_at("items.0.id"), [a, b]))
    }
    :reassign(slot) => {
      @change_vans(slot)
      expect assign_job(@jobs[slot].id, fleet[@jobs[slot].van].id).status() == 204
    }
    :send(slot) => @send(fleet, slot)
    :keep_van(slot) => {
      (id, van_id) = (@jobs[slot].id, fleet[@jobs[slot].van].id)
      expect assign_job(id, van_id).status() == 204 and send_job(id, van_id).status() == 204
    }
    :close(slot) => {
      @closed.push((@jobs[slot].id, @jobs[slot].fitted))
      @end_job(fleet, slot, "close", "closed")
    }
    :cancel(slot) => @end_job(fleet, slot, "cancel", "canceled")
  }
}

fn Model.load(edit self, fleet: [TestVan], van: Int, amounts: Amounts) {
  if is_taken(fleet[van].load(listed(amounts)), amounts, true) {
    @add(van, amounts, 1)
    @record(ModelMovement { kind: "load", to_van_id: fleet[van].id }, amounts)
  }
}

fn Model.hand(edit self, fleet: [TestVan], van: Int, amounts: Amounts) {
  reply = fleet[van].hand(fleet[1 - van].id, listed(amounts))
  if is_taken(reply, amounts, @has_free(van, amounts)) { @hand_over(fleet, van, amounts) }
}

fn Model.hand_over(edit self, fleet: [TestVan], van: Int, amounts: Amounts) {
  @add(van, amounts, -1)
  @add(1 - van, amounts, 1)
  (from_van_id, to_van_id) = (fleet[van].id, fleet[1 - van].id)
  @record(ModelMovement { kind: "handoff", from_van_id, to_van_id }, amounts)
}

fn Model.change_vans(edit self, slot: Int) {
  @clock += 1
  edit job = @jobs[slot]
  job.van = 1 - job.van
  job.joined = [@clock, @clock]
}

fn Model.send(edit self, fleet: [TestVan], slot: Int) {
  job = @jobs[slot]
  reply = send_job(job.id, fleet[1 - job.van].id)
  lacked = [0, 1].filter(part => {
    @aboard(job, part) > 0 and @on_hand[1 - job.van][part] < @held(1 - job.van, part)
  })

  if not lacked.is_empty() {
    expect is_refusal(reply, 409, "van_short")
    expect lacked.any(part => reply.text_at("field") == "parts.{part_codes[part]}")
    return
  }

  expect reply.status() == 204
  @hand_over(fleet, job.van, [@aboard(job, 0), @aboard(job, 1)])
  @change_vans(slot)
}

// Each booking is for an earlier day than the last, which mustn't help it.
fn Model.book(edit self, fleet: [TestVan], slot: Int, amounts: Amounts) {
  @clock += 1
  edit job = @jobs[slot]
  reply = fleet[job.van].book(job.id, listed(amounts), "{2100 - @clock}-01-01T09:00:00Z")
  if not is_taken(reply, amounts, true) { return }

  for part in 0..2 {
    if amounts[part] > job.held[part] { job.joined[part] = @clock }
  }

  job.booked = amounts
  job.held = amounts
}

fn Model.fit(edit self, fleet: [TestVan], slot: Int, amounts: Amounts) {
  var job = @jobs[slot]
  is_allowed = [0, 1].all(part => amounts[part] <= @aboard(job, part) + @free(job.van, part))
  if not is_taken(fleet[job.van].fit(job.id, listed(amounts)), amounts, is_allowed) { return }

  @add(job.van, amounts, -1)
  @record(ModelMovement { kind: "fit", from_van_id: fleet[job.van].id, job_id: job.id }, amounts)
  for part in 0..2 {
    job.fitted[part] += amounts[part]
    job.held[part] = max(job.held[part] - amounts[part], 0)
  }

  @jobs[slot] = job
}

fn Model.take_out(edit self, fleet: [TestVan], slot: Int, amounts: Amounts) {
  var job = @jobs[slot]
  is_allowed = [0, 1].all(part => amounts[part] <= job.fitted[part])
  if not is_taken(fleet[job.van].take_out(job.id, listed(amounts)), amounts, is_allowed) { return }

  @add(job.van, amounts, 1)
  @record(ModelMovement { kind: "removal", to_van_id: fleet[job.van].id, job_id: job.id }, amounts)
  for part in 0..2 {
    job.fitted[part] -= amounts[part]
    job.held[part] = min(job.held[part] + amounts[part], job.booked[part])
  }

  @jobs[slot] = job
}

fn Model.end_job(edit self, fleet: [TestVan], slot: Int, ending: Str, status: Str) {
  expect admin().post("/jobs/{@jobs[slot].id}/{ending}", "").status() == 204
  @ended.push((ModelJob { ..@jobs[slot], booked: [0, 0], held: [0, 0] }, Text(status)))
  @jobs[slot] = ModelJob { id: fleet[0].take_job("leak"), van: 0 }
}

// The van's entry in the ranking, as JSON.
fn ranked(van: TestVan) -> Text {
  reply = admin().get("/ranking?symptom=leak&latitude=0&longitude=0")
  expect reply.int_at("vans.0.score") >= reply.int_at("vans.1.score")
  reply.json_at(if reply.int_at("vans.0.van_id") == van.id { "vans.0" } else { "vans.1" })
}

fn Model.compare(self, fleet: [TestVan]) {
  for van in 0..2 {
    for part, code in part_codes {
      (on_hand, held) = (@on_hand[van][part], @held(van, part))
      expect fleet[van].level(code) == [on_hand, held, @free(van, part), max(held - on_hand, 0)]
    }

    @compare_workload(fleet, van)
  }

  for job in @jobs { @compare_job(fleet, job, "open") }
}

data ShownJob is Json { id: Int, expects: Map<Text, Int> }
data ShownWorkload is Json { active_jobs: Int, jobs: List<ShownJob>, to_load: Map<Text, Int> }

// Every visit is years ahead.
fn Model.compare_workload(self, fleet: [TestVan], van: Int) {
  jobs = @jobs.filter(job => job.van == van).sorted_by(job => job.id)
  expect json.decode<ShownWorkload>(fleet[van].workload().body) == ShownWorkload {
    active_jobs: jobs.count(job => job.booked == [0, 0]),
    jobs: jobs.map(job => ShownJob { id: job.id, expects: kit(listed(@expects(job))) }),
    to_load: kit(listed([-@surplus(van, 0), -@surplus(van, 1)])),
  }
}

data ShownHold is Json { booked: Int, held: Int, aboard: Int }

fn Model.compare_job(self, fleet: [TestVan], job: ModelJob, status: Str) {
  client = fleet[job.van].client
  shown = client.get("/jobs/{job.id}")
  expect shown.text_at("status") == status and shown.int_at("van_id") == fleet[job.van].id
  expect json.decode<Map<Text, Int>>(shown.json_at("parts")) == kit(listed(job.fitted))

  shown_visit = client.get("/jobs/{job.id}/return-visit")
  if job.booked == [0, 0] {
    expect shown_visit.status() == 404
    return
  }

  holds = Map.of([0, 1].filter(part => job.booked[part] > 0), part => {
    (booked, held) = (job.booked[part], job.held[part])
    (part_codes[part], ShownHold { booked, held, aboard: @aboard(job, part) })
  })

  expect json.decode<Map<Text, ShownHold>>(shown_visit.json_at("parts")) == holds
}

// Nothing that's happened since may have changed a movement or an ended job.
fn Model.compare_records(self, fleet: [TestVan]) {
  for (job, status) in @ended { @compare_job(fleet, job, status) }
  for van in fleet[..2] {
    shown = van.client.get("{van.path()}/movements?limit=200").json_at("items")
    expect json.decode<List<ModelMovement>>(shown).reversed()
      == @movements.filter(moved => moved.from_van_id == van.id or moved.to_van_id == van.id)
  }
}

// Has the first van follow a suggestion, which has to work and to give the score that it promised.
fn Model.follow_advice(edit self, fleet: [TestVan], kind: Str) {
  choice = json.parse(ranked(fleet[0]))
  before = @score(0)
  expect choice.at("score").int() == before and choice.at("free_score").int() == @free_score(0)

  // The depot only carries pumps.
  var ideal = copy self
  ideal.add(0, if kind == "handoff" { [@spare(1, 0), @spare(1, 1)] } else { [99, 0] }, 1)
  promised = choice.at(kind).at("score").opt_int()
  if ideal.score(0) == before {
    expect promised is none
    return
  }

  parts = choice.at(kind).at("parts")
  amounts = [parts.at("pump").opt_int() else 0, parts.at("seal").opt_int() else 0]
  if kind == "handoff" {
    expect @has_spare(1, amounts)
    @hand(fleet, 1, amounts)
  } else {
    expect amounts[0] > 0 and amounts[1] == 0
    @load(fleet, 0, amounts)
  }

  expect promised == @score(0) and promised == ideal.score(0)
  expect promised == json.parse(ranked(fleet[0])).at("score").int()
}

test "the server agrees with a plain model, and its advice works" (actions: Actions) {
  set_time_limit(10m)
  with_catalog(() => {
    // The third van has no position, and only adds to the history.
    fleet = [staff_van("ann"), staff_van("bo"), staff_van("old")]
    for van in fleet[..2] { van.drive_to(0.01) }
    _ = open_depot(0.0, ["pump"])

    jobs = List.filled_by(2, _ => ModelJob { id: fleet[0].take_job("leak"), van: 0 })
    var model = Model { on_hand: [[0, 0], [0, 0]], jobs }
    start: [Action] = [:load(0, 1, 2), :load(1, 2, 2), :repair(2, 1)]
    for action in start + actions {
      model.take_action(fleet, action)
      model.compare(fleet)
    }

    expect json.parse(ranked(fleet[1])).at("score").int() == model.score(1)
    model.follow_advice(fleet, "handoff")

    // The first van's own jobs often want more than the second has, so it's given that much too.
    wanted = [0, 1].map(part => max(-model.surplus(0, part), 0))
    model.load(fleet, 1, [wanted[0], wanted[1]])
    for kind in ["handoff", "depot_stop"] { model.follow_advice(fleet, kind) }
    model.compare(fleet)
    model.compare_records(fleet)
  })
}

// The job that an action is for, if it's for one.
fn Action.slot(self) -> Slot? {
  match self {
    :fit(slot, _, _) | :take_out(slot, _, _) | :book(slot, _, _) => slot
    :unbook(slot) | :reassign(slot) | :send(slot) | :close(slot) | :cancel(slot) => slot
    else => none
  }
}

// The visit's share of each part, by the server. It has none of a part that it hasn't booked.
fn shares(job: ModelJob) -> List<Int> {
  shown = json.parse(visit(job.id).body)
  part_codes.map(code => shown.at("parts").at(code).at("aboard").opt_int() else 0)
}

// Rules 9 and 10 of NOTES.md are judged by what the server shows, apart from the model's lines.
test "on a van that's short, no visit loses a part to another job" (actions: Actions) {
  set_time_limit(10m)
  with_catalog(() => {
    fleet = [staff_van("ann"), staff_van("bo"), staff_van("old")]
    jobs = List.filled_by(3, _ => ModelJob { id: fleet[0].take_job("leak"), van: 0 })
    var model = Model { on_hand: [[0, 0], [0, 0]], jobs }

    // The third job only waits, between the other two.
    model.load(fleet, 0, [2, 4])
    for slot in [1, 2, 0] { model.book(fleet, slot, [1, 2]) }

    var before = model.jobs.map(shares)
    for action in actions {
      model.take_action(fleet, action)
      after = model.jobs.map(shares)
      for slot in 0..3 {
        may_lose = action is :count(_, _, _) or (action.slot() == slot and action is not :send(_))
        if may_lose { continue }
        expect [0, 1].all(part => after[slot][part] >= before[slot][part])
      }

      for van in 0..2 {
        on_van = [0, 1, 2].filter(slot => model.jobs[slot].van == van)
        for part, code in part_codes {
          [_, held, _, short] = fleet[van].level(code) else panic("a level has four numbers")
          expect on_van.sum(slot => after[slot][part]) == held - short
        }
      }

      model.compare(fleet)
      before = after
    }
  })
}

// ## The server's own settings

test "the health check passes even while the database is down" {
  with_catalog(() => {
    set_peer("sql", :down)
    expect admin().get("/vans").status() == 503 and anonymous().get("/healthz").status() == 200
  })
}

test "a body may have 64 KiB, and a depot's may have 1 MiB" {
  (path, body, limit) = each(
    ("/vans", `{"name":"Van"}`, 1 << 16),
    ("/depots", `{"name":"Depot","latitude":0,"longitude":0,"parts":[]}`, 1 << 20),
  )
  with_catalog(() => {
    expect admin().post(path, body.pad_end(limit)).status() == 201
    expect admin().post(path, body.pad_end(limit + 1)).status() == 413
  })
}
