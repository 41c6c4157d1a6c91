import json
import keys
import server/scenarios
import ./scenes { admin, hire, is_refusal, staff_van, test_keys, with_server }

with scenarios
with Keys, keys.KeyChecks = test_keys()

test "a technician reports on their own van, and reaches no other" {
  with_server(() => {
    (ann, bo) = (staff_van("ann"), staff_van("bo"))
    here = `{"latitude":51.5,"longitude":-0.25}`
    expect ann.client.put("{ann.path()}/position", here).status() == 204
    expect ann.client.put("{ann.path()}/duty", `{"on_duty":false}`).status() == 204
    shown = ann.client.get(ann.path())
    expect shown.json_at("longitude") == "-0.25" and shown.json_at("on_duty") == "false"

    expect bo.client.get(ann.path()).status() == 404
    expect bo.client.put("{ann.path()}/position", here).status() == 404
    expect bo.client.put("{ann.path()}/duty", `{"on_duty":true}`).status() == 404
    expect bo.client.put(bo.path(), `{"name":"Mine"}`).status() == 403
    expect bo.client.get("/vans").int_at("items.size") == 1
    expect admin().get("/vans").int_at("items.size") == 2
  })
}

test "a position has to be on the Earth" {
  with_server(() => {
    ann = staff_van("ann")
    for body in [`{"latitude":90.5,"longitude":0}`, `{"latitude":0,"longitude":-181}`, `{}`] {
      expect ann.client.put("{ann.path()}/position", body).status() == 400
    }
  })
}

test "a van's name may have 200 characters, however many bytes they take" {
  with_server(() => {
    replies = [200, 201].map(size => {
      admin().post("/vans", json.object().put("name", "é".repeat(size)).finish())
    })

    expect replies[0].status() == 201 and is_refusal(replies[1], 400, field: "name")
  })
}

fn spare_van(technician_id: Int) -> Text {
  json.object().put("name", "Spare").put("technician_id", technician_id).finish()
}

test "a van's driver is a technician with no other van" {
  with_server(() => {
    (ann, dee) = (staff_van("ann"), hire("dee", "dispatcher"))
    ann_id = admin().get(ann.path()).int_at("technician_id")
    expect dee.client.post("/vans", spare_van(dee.id)).status() == 400
    spare = spare_van(ann_id)
    expect dee.client.post("/vans", spare).status() == 409

    expect dee.client.put(ann.path(), `{"name":"Parked"}`).status() == 204
    expect ann.client.get(ann.path()).status() == 404
    expect dee.client.post("/vans", spare).status() == 201
  })
}

test "a van has no limit until the office sets one, which outlasts a new name" {
  with_server(() => {
    ann = staff_van("ann")
    expect ann.client.get(ann.path()).json_at("max_jobs") == "null"
    ann.limit_to(100)
    expect ann.client.get("/vans").int_at("items.0.max_jobs") == 100
    expect ann.client.put("{ann.path()}/limit", `{"max_jobs":5}`).status() == 403
    expect admin().put("/vans/99/limit", `{"max_jobs":5}`).status() == 404

    expect admin().put(ann.path(), `{"name":"Renamed"}`).status() == 204
    expect admin().get(ann.path()).int_at("max_jobs") == 100
    ann.limit_to(none)
    expect admin().get(ann.path()).json_at("max_jobs") == "null"
  })
}

test "a limit is null or a whole number from 1 to 100, and can't be left out" {
  with_server(() => {
    ann = staff_van("ann")
    ann.limit_to(1)
    values = ["0", "101", "-1", "1.5", `"2"`, "true", "[2]"]
    for body in values.map(value => "\{\"max_jobs\":{value}}") + ["\{}", "null", ""] {
      expect admin().put("{ann.path()}/limit", body).status() == 400
    }

    expect admin().get(ann.path()).int_at("max_jobs") == 1
  })
}
