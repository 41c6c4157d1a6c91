// The line that a van's return visits stand in for each part.
import keys
import server/scenarios
import ./scenes { TestVan, staff_van, test_keys, with_catalog }

with scenarios
with Keys, keys.KeyChecks = test_keys()

// Runs a scene with an empty van and two of its open jobs.
fn with_two_jobs(scene: fn(TestVan, Int, Int)) {
  with_catalog(() => {
    van = staff_van("ann")
    scene(van, van.take_job("leak"), van.take_job("leak"))
  })
}

fn pumps(count: Int) -> List<(Str, Int)> { [("pump", count)] }

test "a later booking can't take an earlier one's part, whatever its date" {
  day = each("2027-06-01", "2027-03-01")
  with_two_jobs((van, a, b) => {
    _ = van.load(pumps(1))
    _ = van.book(a, pumps(1), "2027-03-02")
    expect van.book(b, pumps(1), day).status() == 204

    refusal = van.fit(b, pumps(1))
    expect refusal.status() == 409 and refusal.text_at("code") == "not_free"
    expect van.stock() == `{"pump":{"on_hand":1,"held":2,"free":0,"short":1}}`
    expect van.fit(a, pumps(1)).status() == 201
  })
}
