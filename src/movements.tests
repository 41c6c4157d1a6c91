import json
import keys
import tasks
import server/scenarios { becomes_true }
import ./scenes { TestVan, admin, is_refusal, kit, open_depot, staff_van, test_keys, with_catalog }

with scenarios
with Keys, keys.KeyChecks = test_keys()

test "a van's stock is what was loaded, less what was unloaded" {
  with_catalog(() => {
    (ann, depot_id) = (staff_van("ann"), open_depot(0.0, []))
    expect ann.load([("pump", 2), ("seal", 5)]).status() == 201
    returned = json.object().put("depot_id", depot_id).put("parts", kit([("pump", 2)])).finish()
    expect ann.client.post("{ann.path()}/unloads", returned).status() == 201
    expect ann.stock() == `{"seal":{"on_hand":5,"held":0,"free":5,"short":0}}`

    listed = ann.client.get("{ann.path()}/movements")
    expect listed.int_at("items.size") == 3 and listed.text_at("items.0.kind") == "unload"
    expect listed.int_at("items.0.depot_id") == depot_id
  })
}

test "nothing is unloaded unless all of it is there" {
  with_catalog(() => {
    ann = staff_van("ann")
    _ = ann.load([("pump", 2), ("seal", 5)])
    refused = ann.unload([("seal", 1), ("pump", 3)])
    expect is_refusal(refused, 409, field: "parts.pump")
    expect ann.on_hand("seal") == 5 and ann.on_hand("pump") == 2
  })
}

test "a load needs known parts, in whole and positive amounts" {
  with_catalog(() => {
    ann = staff_van("ann")
    bodies = [
      `{"parts":{}}`,
      `{"parts":{"pump":0}}`,
      `{"parts":{"pump":-1}}`,
      `{"parts":{"pump":1.5}}`,
      `{"parts":{"pump":1000001}}`,
      `{"parts":{"pump":1,"pump":2}}`,
      `{"parts":{"pmup":1}}`,
      `{"parts":{"\u0000":1}}`,
      `{"parts":{"pump":1},"depot_id":9}`,
    ]
    for body in bodies {
      expect ann.client.post("{ann.path()}/loads", body).status() == 400
    }

    expect ann.stock() == `{}`
  })
}

test "a movement is refused for its caller, then its van, then its other end, and then its parts" {
  with_catalog(() => {
    (ann, missing, hose) = (staff_van("ann"), TestVan { id: 99, client: admin() }, [("hose", 1)])
    from_nowhere = `{"depot_id":99,"parts":{"hose":1}}`
    expect is_refusal(missing.by(ann.client).count(hose), 403)
    expect is_refusal(admin().post("{missing.path()}/loads", from_nowhere), 404)
    for route in ["loads", "unloads"] {
      expect is_refusal(admin().post("{ann.path()}/{route}", from_nowhere), 400, field: "depot_id")
    }

    expect is_refusal(ann.hand(ann.id, hose), 400, field: "to_van_id")
    expect is_refusal(ann.unload([("pump", 1), ("hose", 1)]), 400, "unknown_part", "parts.hose")
  })
}

test "the office can record for any van, and a technician for their own" {
  with_catalog(() => {
    (ann, bo, body) = (staff_van("ann"), staff_van("bo"), `{"parts":{"pump":1}}`)
    expect admin().post("{ann.path()}/loads", body).int_at("movements.0.recorded_by") == 1
    expect admin().post("/vans/99/loads", body).status() == 404
    for route in ["loads", "unloads"] {
      expect bo.client.post("{ann.path()}/{route}", body).status() == 404
    }

    for route in ["stock", "movements"] {
      expect bo.client.get("{ann.path()}/{route}").status() == 404
    }
  })
}

test "a handoff adds to one van what it takes from the other" {
  with_catalog(() => {
    (ann, bo) = (staff_van("ann"), staff_van("bo"))
    _ = ann.load([("pump", 3), ("seal", 1)])
    expect ann.hand(bo.id, [("pump", 2)]).status() == 201
    expect is_refusal(ann.hand(bo.id, [("seal", 1), ("pump", 2)]), 409, "not_free")
    expect ann.hand(ann.id, [("pump", 1)]).status() == 400
    expect ann.hand(99, [("pump", 1)]).status() == 400
    expect ann.by(bo.client).hand(bo.id, [("pump", 1)]).status() == 404

    expect ann.on_hand("pump") == 1 and bo.on_hand("pump") == 2
    expect ann.on_hand("seal") == 1 and bo.on_hand("seal") == 0
    expect bo.client.get("{bo.path()}/movements").int_at("items.0.from_van_id") == ann.id
  })
}

test "when the last part is handed to two vans at once, only one gets it" {
  with_catalog(() => {
    (ann, takers) = (staff_van("ann"), [staff_van("bo"), staff_van("cy")])
    _ = ann.load([("pump", 1)])
    statuses = tasks.map_index(2, i => ann.hand(takers[i].id, [("pump", 1)]).status())
    expect statuses.sorted() == [201, 409]
    expect ann.on_hand("pump") == 0 and takers.sum(van => van.on_hand("pump")) == 1
  })
}

test "two vans can hand parts to each other at once" {
  with_catalog(() => {
    pair = [staff_van("ann"), staff_van("bo")]
    for van in pair { _ = van.load([("pump", 5)]) }
    statuses = tasks.map_index(2, i => pair[i].hand(pair[1 - i].id, [("pump", i + 1)]).status())
    expect statuses == [201, 201] and pair.map(van => van.on_hand("pump")) == [6, 4]
  })
}

test "a handoff that's retried under one key happens once, whatever fails" {
  set_time_limit(5m)
  with_catalog(() => {
    (ann, bo) = (staff_van("ann"), staff_van("bo"))
    _ = ann.load([("pump", 5)])
    keyed = ann.with_key()
    _ = simulate(() => keyed.hand(bo.id, [("pump", 2)]))
    expect becomes_true(1m, () => keyed.hand(bo.id, [("pump", 2)]).end is :status(201))
    expect ann.on_hand("pump") == 3 and bo.on_hand("pump") == 2
  })
}

test "a count records the differences, and only the office makes one" {
  with_catalog(() => {
    ann = staff_van("ann")
    _ = ann.load([("pump", 3), ("seal", 1)])
    parts = [("pump", 0), ("seal", 1), ("belt", 2)]
    expect ann.count(parts).status() == 403

    counted = ann.by(admin()).count(parts)
    expect counted.int_at("movements.size") == 2
    expect counted.text_at("movements.0.kind") == "found"
    expect counted.text_at("movements.1.kind") == "lost"
    expect ["pump", "seal", "belt"].map(part => ann.on_hand(part)) == [0, 1, 2]

    expect ann.by(admin()).count(parts).int_at("movements.size") == 0
    expect ann.by(admin()).count([("pump", -1)]).status() == 400
  })
}
