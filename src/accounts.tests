import keys
import tasks
import server/scenarios { Reply, anonymous }
import ./scenes {
  Person, admin, hire, is_refusal, parts_body, pumps, send_late, staff_van, test_keys, with_catalog,
  with_key, with_server, with_token,
}

with scenarios
with Keys, keys.KeyChecks = test_keys()

test "only a manager adds accounts and hands out tokens" {
  with_server(() => {
    for role in ["technician", "dispatcher"] {
      client = hire(role, role).client
      expect client.post("/accounts", `{"name":"eve","role":"manager"}`).status() == 403
      expect client.post("/accounts/1/token", "").status() == 403
      expect client.delete("/accounts/1/token").status() == 403
    }

    manager = hire("max", "manager").client
    expect manager.post("/accounts", `{"name":"eve","role":"manager"}`).status() == 201
    expect manager.post("/accounts/99/token", "").status() == 404
  })
}

test "the office sees the accounts, without their tokens" {
  with_server(() => {
    expect hire("dee", "dispatcher").client.get("/accounts").json_at("items.1")
      == `{"id":2,"name":"dee","role":"dispatcher"}`
    expect hire("ann", "technician").client.get("/accounts").status() == 403
    expect anonymous().get("/accounts").status() == 401
  })
}

test "a token stops working once it's replaced or ended" {
  with_server(() => {
    (dee, di) = (hire("dee", "dispatcher"), hire("di", "dispatcher"))
    expect admin().post("/accounts/{dee.id}/token", "").status() == 201
    expect dee.client.get("/accounts").status() == 401
    expect di.client.get("/accounts").status() == 200
    expect admin().delete("/accounts/{di.id}/token").status() == 204
    expect di.client.get("/accounts").status() == 401
  })
}

test "a manager isn't told that the admin's token has been replaced or ended" {
  with_server(() => {
    manager = hire("max", "manager").client
    for reply in [manager.delete("/accounts/1/token"), manager.post("/accounts/1/token", "")] {
      expect is_refusal(reply, 409, "admin_token")
    }

    expect admin().get("/accounts").status() == 200
  })
}

test "whoever's token it is, it stops working exactly when a manager is told that it has" {
  method = each("POST", "DELETE")
  with_server(() => {
    manager = hire("max", "manager").client
    var people: List<Person> = [Person { id: 1, client: admin() }]
    for role in Role.all { people.push(hire(role.name, role.name)) }

    for person in people {
      is_done = manager.call(method, "/accounts/{person.id}/token", "").status() < 300
      expect person.client.get("/vans").status() == if is_done { 401 } else { 200 }
    }
  })
}

test "a manager whose token is ended can't renew it with a request that they had begun" {
  with_server(() => {
    max = hire("max", "manager")
    path = "/accounts/{max.id}/token"
    late = send_late(max.client, "POST", path, `{}`, () => {
      expect admin().delete(path).status() == 204
    })

    expect late.status() == 401 and not has_token(late)
  })
}

test "a manager whose token is replaced can't end the new one with a request that they had begun" {
  with_server(() => {
    max = hire("max", "manager")
    path = "/accounts/{max.id}/token"
    var token = ""
    late = send_late(max.client, "POST", path, `{}`, () => {
      token = admin().post(path, "").text_at("token")
    })

    expect late.status() == 401 and with_token("max", token).get("/accounts").status() == 200
  })
}

test "an unload isn't saved if its token is ended before its body arrives" {
  with_catalog(() => {
    ann = staff_van("ann")
    _ = ann.load([("pump", 1)])
    late = send_late(ann.client, "POST", "/vans/1/unloads", parts_body([("pump", 1)]), () => {
      expect admin().delete("/accounts/2/token").status() == 204
    })

    expect late.status() == 401
    expect admin().get("/vans/1/stock").int_at("parts.pump.on_hand") == 1
    expect admin().get("/vans/1/movements").int_at("items.size") == 1
  })
}

test "a token isn't replaced twice under one key, and an account's keys outlast its token" {
  with_catalog(() => {
    (van, path) = (staff_van("ann"), "/accounts/2/token")
    keyed = with_key(admin())
    first = keyed.post(path, "")
    expect first.status() == 201
    again = keyed.post(path, "")
    expect is_refusal(again, 409, "already_done") and not has_token(again)
    with_first = van.by(with_token("ann", first.text_at("token"))).with_key()
    expect with_first.load(pumps(1)).status() == 201

    expect admin().delete(path).status() == 204
    after_end = keyed.post(path, "")
    expect is_refusal(after_end, 409, "already_done") and not has_token(after_end)
    expect with_first.load(pumps(1)).status() == 401

    second = with_key(admin(), "new").post(path, "")
    with_second = van.by(with_token("ann", second.text_at("token"))).with_key()
    expect second.status() == 201 and with_second.load(pumps(1)).status() == 201
    expect admin().get("/vans/1/stock").int_at("parts.pump.on_hand") == 1
  })
}

test "a manager who replaces their own token can only repeat that with the new one" {
  with_server(() => {
    max = hire("max", "manager")
    path = "/accounts/{max.id}/token"
    first = with_key(max.client).post(path, "")
    expect first.status() == 201
    renewed = with_token("max", first.text_at("token"))

    expect is_refusal(with_key(max.client).post(path, ""), 401)
    expect is_refusal(with_key(renewed).post(path, ""), 409, "already_done")
    expect renewed.get("/accounts").status() == 200
  })
}

test "a request for a token that races its own repeat makes just one" {
  with_server(() => {
    (max, path) = (hire("max", "manager"), "/accounts/{hire("ann", "technician").id}/token")
    keyed = with_key(max.client)
    replies = simulate(only: [], () => tasks.map_index(2, _ => keyed.post(path, "")))
      .sorted_by(reply => reply.status())
    expect is_refusal(replies[1], 409, "already_done") and not has_token(replies[1])
    expect with_token("ann", replies[0].text_at("token")).get("/vans").status() == 200
  })
}

fn has_token(reply: Reply) -> Bool { json.parse(reply.body).at("token").opt_text() is not none }
