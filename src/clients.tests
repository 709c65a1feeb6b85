import keys
import server/scenarios { anonymous }
import ./helpers { add_client, consultant, fake_keys, with_server }

with scenarios
with Keys, keys.KeyChecks = fake_keys()

test "a client needs a name of its own" {
  with_server(() => {
    expect add_client("Acme") == 1
    expect consultant().post("/clients", `{"name":"Acme"}`).status() == 409
    expect consultant().post("/clients", `{"name":" "}`).status() == 400
    expect anonymous().post("/clients", `{"name":"Bolt"}`).status() == 401
  })
}
