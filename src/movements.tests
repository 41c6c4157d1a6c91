import json
import keys
import server/scenarios
import ./scenes { admin, kit, open_depot, staff_van, test_keys, with_catalog }

with scenarios
with Keys, keys.KeyChecks = test_keys()

test "a van's stock is what was loaded, less what was unloaded" {
  with_catalog(() => {
    (ann, depot_id) = (staff_van("ann"), open_depot(0.0, []))
    expect ann.load([("pump", 2), ("seal", 5)]).status() == 201
    returned = json.object().put("depot_id", depot_id).put("parts", kit([("pump", 2)])).finish()
    expect ann.client.post("{ann.path()}/unloads", returned).status() == 201
    expect ann.stock() == `{"seal":{"on_hand":5,"held":0,"free":5,"short":0}}`

    listed = ann.client.get("{ann.path()}/movements")
    expect listed.int_at("items.size") == 3 and listed.text_at("items.0.kind") == "unload"
    expect listed.int_at("items.0.depot_id") == depot_id
  })
}

test "nothing is unloaded unless all of it is there" {
  with_catalog(() => {
    ann = staff_van("ann")
    _ = ann.load([("pump", 2), ("seal", 5)])
    refused = ann.client.post("{ann.path()}/unloads", `{"parts":{"seal":1,"pump":3}}`)
    expect refused.status() == 409 and refused.text_at("field") == "parts.pump"
    expect ann.on_hand("seal") == 5 and ann.on_hand("pump") == 2
  })
}

test "a load needs known parts, in whole and positive amounts" {
  with_catalog(() => {
    ann = staff_van("ann")
    bodies = [
      `{"parts":{}}`,
      `{"parts":{"pump":0}}`,
      `{"parts":{"pump":-1}}`,
      `{"parts":{"pump":1.5}}`,
      `{"parts":{"pump":1000001}}`,
      `{"parts":{"pump":1,"pump":2}}`,
      `{"parts":{"pmup":1}}`,
      `{"parts":{"\u0000":1}}`,
      `{"parts":{"pump":1},"depot_id":9}`,
    ]
    for body in bodies {
      expect ann.client.post("{ann.path()}/loads", body).status() == 400
    }

    expect ann.stock() == `{}`
  })
}

test "the office can record for any van, and a technician for their own" {
  with_catalog(() => {
    (ann, bo, body) = (staff_van("ann"), staff_van("bo"), `{"parts":{"pump":1}}`)
    expect admin().post("{ann.path()}/loads", body).int_at("movements.0.recorded_by") == 1
    expect admin().post("/vans/99/loads", body).status() == 404
    for route in ["loads", "unloads"] {
      expect bo.client.post("{ann.path()}/{route}", body).status() == 404
    }

    for route in ["stock", "movements"] {
      expect bo.client.get("{ann.path()}/{route}").status() == 404
    }
  })
}
