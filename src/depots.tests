import keys
import server/scenarios
import ./scenes { admin, hire, is_refusal, test_keys, with_catalog }

with scenarios
with Keys, keys.KeyChecks = test_keys()

fn north(parts: Str) -> Text {
  `{"name":"North","latitude":1,"longitude":2,"parts":` + parts + "}"
}

test "a manager says which of the catalog's parts a depot carries" {
  with_catalog(() => {
    ann = hire("ann", "technician").client
    id = admin().post("/depots", north(`["pump","belt","pump"]`)).int_at("id")
    expect ann.get("/depots/{id}").json_at("parts") == `["belt","pump"]`

    refused = admin().put("/depots/{id}", north(`["pump","pmup"]`))
    expect is_refusal(refused, 400, field: "parts.pmup")
    expect hire("dee", "dispatcher").client.put("/depots/{id}", north("[]")).status() == 403
    expect admin().put("/depots/99", north("[]")).status() == 404

    expect admin().put("/depots/{id}", north(`["seal"]`)).status() == 204
    expect ann.get("/depots/{id}").json_at("parts") == `["seal"]`
    expect ann.get("/depots").text_at("items.0.name") == "North"
  })
}
