// Every route that records a movement has to record it once, however often it's sent under a key.
import keys
import tasks
import server/scenarios { Reply, becomes_true, kill, start, wait }
import ./scenes { TestVan, admin, is_refusal, pumps, staff_van, test_keys, with_catalog }

with scenarios
with Keys, keys.KeyChecks = test_keys()

// Each moves two pumps, for a van that has ten and has fitted five more on its job.
table Recording | pumps_left: Int | pumps_fitted: Int {
  load          | 12              | 5
  unload        | 8               | 5
  handoff       | 8               | 5
  fitting       | 8               | 7
  removal       | 12              | 3
  count         | 8               | 5
}

data Day { van: TestVan, other_van: TestVan, job_id: Int }

fn start_day() -> Day {
  van = staff_van("ann")
  job_id = van.take_job("leak")
  expect van.load([("pump", 15)]).status() == 201 and van.fit(job_id, [("pump", 5)]).status() == 201
  Day { van, other_van: staff_van("bo"), job_id }
}

fn Day.send(self, recording: Recording, quantity: Int = 2) -> Reply {
  keyed = if recording == :count { @van.by(admin()).with_key() } else { @van.with_key() }
  parts = pumps(quantity)
  match recording {
    :load => keyed.load(parts)
    :unload => keyed.unload(parts)
    :handoff => keyed.hand(@other_van.id, parts)
    :fitting => keyed.fit(@job_id, parts)
    :removal => keyed.take_out(@job_id, parts)
    :count => keyed.count(pumps(10 - quantity))
  }
}

fn Day.expect_done_once(self, recording: Recording) {
  expect @van.on_hand("pump") == recording.pumps_left
  expect @other_van.on_hand("pump") == if recording == :handoff { 2 } else { 0 }
  expect admin().get("/jobs/{@job_id}").int_at("parts.pump") == recording.pumps_fitted
  expect admin().get("{@van.path()}/movements").int_at("items.size") == 3
}

test "a repeat gets the first reply, even after a restart, and another request can't use its key" {
  recording = each(Recording.all)
  with_catalog(() => {
    day = start_day()
    first = day.send(recording)
    kill()
    wait(23h)
    start([])

    again = day.send(recording)
    expect first.status() == 201 and again.status() == 201 and again.body == first.body
    expect is_refusal(day.send(recording, quantity: 1), 409, "key_reused")
    day.expect_done_once(recording)
  })
}

test "a write that races its own repeat happens once" {
  recording = each(Recording.all)
  with_catalog(() => {
    day = start_day()
    replies = simulate(only: [], () => tasks.map_index(2, _ => day.send(recording)))
    expect replies.all(reply => reply.status() == 201) and replies[0].body == replies[1].body
    day.expect_done_once(recording)
  })
}

test "a write that's retried under one key happens once, whatever fails" {
  set_time_limit(10m)
  recording = each(Recording.all)
  with_catalog(() => {
    day = start_day()
    _ = simulate(() => day.send(recording))
    expect becomes_true(1m, () => day.send(recording).end is :status(201))
    day.expect_done_once(recording)
  })
}

test "a repeated count doesn't undo a load that came after it" {
  with_catalog(() => {
    day = start_day()
    expect day.send(:count).status() == 201 and day.van.load([("pump", 1)]).status() == 201
    expect day.send(:count).status() == 201 and day.van.on_hand("pump") == 9
  })
}

test "two technicians may use the same key" {
  with_catalog(() => {
    for van in [staff_van("ann"), staff_van("bo")] {
      expect van.with_key().load([("pump", 1)]).status() == 201 and van.on_hand("pump") == 1
    }
  })
}
