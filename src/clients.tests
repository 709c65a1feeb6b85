import keys
import server/scenarios { anonymous }
import ./helpers { add_bookkeeper, add_client, add_contact, consultant, fake_keys, with_server }

with scenarios
with Keys, keys.KeyChecks = fake_keys()

test "a client needs a name of its own" {
  with_server(() => {
    expect add_client("Acme") == 1
    expect consultant().post("/clients", `{"name":"Acme"}`).status() == 409
    expect consultant().post("/clients", `{"name":" "}`).status() == 400
    expect anonymous().post("/clients", `{"name":"Bolt"}`).status() == 401
  })
}

test "staff list and change clients, and a client can't" {
  with_server(() => {
    (bookkeeper, ann) = (add_bookkeeper(), add_contact("ann", add_client("Acme")))
    expect bookkeeper.patch("/clients/1", `{"notes":"Pays late"}`).status() == 200
    expect bookkeeper.get("/clients/1").body == `{"id":1,"name":"Acme","notes":"Pays late"}`
    expect bookkeeper.get("/clients").int_at("items.size") == 1
    expect bookkeeper.patch("/clients/2", `{"name":"Bolt"}`).status() == 404
    expect ann.get("/clients").status() == 403 and ann.get("/clients/1").status() == 403
  })
}
