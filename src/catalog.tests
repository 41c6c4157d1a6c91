import keys
import server/scenarios { anonymous }
import ./scenes { admin, hire, test_keys, with_server }

with scenarios
with Keys, keys.KeyChecks = test_keys()

test "an entry is added or renamed by its code, which has one spelling" {
  list = each("/parts", "/symptoms")
  with_server(() => {
    expect admin().put("{list}/pump", `{"name":"Pump"}`).status() == 204
    expect admin().put("{list}/pump", `{"name":"Drain pump"}`).status() == 204
    expect admin().put("{list}/PUMP", `{"name":"Pump"}`).status() == 409
    expect admin().put("{list}/belt", `{"name":""}`).status() == 400
    expect anonymous().put("{list}/belt", `{"name":"Belt"}`).status() == 401
    expect hire("dee", "dispatcher").client.put("{list}/belt", `{"name":"Belt"}`).status() == 403
    expect hire("ann", "technician").client.get(list).json_at("items")
      == `[{"code":"pump","name":"Drain pump"}]`
  })
}
