import keys
import server/scenarios { anonymous }
import server/test_db
import ./scenes { admin, test_keys, with_server }

with scenarios
with Keys, keys.KeyChecks = test_keys()

test "a part is added or renamed by its code, which has one spelling" {
  with_server(() => {
    expect admin().put("/parts/pump", `{"name":"Pump"}`).status() == 204
    expect admin().put("/parts/pump", `{"name":"Drain pump"}`).status() == 204
    expect admin().put("/parts/PUMP", `{"name":"Pump"}`).status() == 409
    expect admin().put("/parts/belt", `{"name":""}`).status() == 400
    expect anonymous().put("/parts/belt", `{"name":"Belt"}`).status() == 401
    expect test_db.rows("select code, name from part") == [["pump", "Drain pump"]]
  })
}
