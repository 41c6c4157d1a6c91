import keys
import server/scenarios
import ./scenes { admin, assign_job, is_refusal, staff_van, test_keys, with_catalog }

with scenarios
with Keys, keys.KeyChecks = test_keys()

const leak_call: Str = `{"symptom":"leak","latitude":0,"longitude":0,"note":"Side door"}`

test "the office opens a job and gives it to a van, whose technician closes it" {
  with_catalog(() => {
    (ann, bo) = (staff_van("ann"), staff_van("bo"))
    expect ann.client.post("/jobs", leak_call).status() == 403
    id = admin().post("/jobs", leak_call).int_at("id")
    expect is_refusal(admin().post("/jobs/{id}/close", ""), 409, "no_van")
    expect ann.client.get("/jobs/{id}").status() == 404

    expect assign_job(id, 99).status() == 400 and assign_job(id, ann.id).status() == 204
    expect ann.client.get("/jobs?status=open").text_at("items.0.note") == "Side door"
    expect bo.client.get("/jobs?van_id={ann.id}").int_at("items.size") == 0
    expect bo.client.post("/jobs/{id}/close", "").status() == 404
    expect ann.client.post("/jobs/{id}/cancel", "").status() == 403

    expect ann.client.post("/jobs/{id}/close", "").status() == 204
    expect ann.client.get("/jobs/{id}").text_at("status") == "closed"
    expect ann.client.get("/jobs?status=open").int_at("items.size") == 0
  })
}

test "a job that has ended stays as it is" {
  ending = each("close", "cancel")
  with_catalog(() => {
    ann = staff_van("ann")
    id = ann.take_job("leak")
    expect admin().post("/jobs/{id}/{ending}", "").status() == 204
    expect is_refusal(admin().post("/jobs/{id}/close", ""), 409, "job_ended")
    expect is_refusal(admin().post("/jobs/{id}/cancel", ""), 409, "job_ended")
    expect is_refusal(assign_job(id, ann.id), 409, "job_ended")
  })
}

test "a job's symptom has to be in the catalog" {
  with_catalog(() => {
    expect admin().post("/jobs", leak_call.replace("leak", "leek")).text_at("field") == "symptom"
  })
}

test "a job's note may have 2,000 characters, however many bytes they take" {
  with_catalog(() => {
    longest = "é".repeat(2000)
    opened = admin().post("/jobs", leak_call.replace("Side door", longest))
    expect opened.status() == 201
    expect admin().get("/jobs/{opened.int_at("id")}").text_at("note") == longest

    too_long = leak_call.replace("Side door", "{longest}é")
    expect is_refusal(admin().post("/jobs", too_long), 400, field: "note")
  })
}
