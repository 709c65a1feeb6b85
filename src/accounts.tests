import keys
import server/scenarios
import ./helpers { add_bookkeeper, add_client, consultant, fake_keys, with_server, with_token }

with scenarios
with Keys, keys.KeyChecks = fake_keys()

test "only the consultant hands out tokens, and she can replace or end one" {
  with_server(() => {
    bookkeeper = add_bookkeeper()
    expect bookkeeper.get("/clients").status() == 200
    expect bookkeeper.post("/accounts/1/token", "").status() == 403
    expect bookkeeper.post("/accounts", `{"name":"Me","role":"consultant"}`).status() == 403

    renewed = with_token("renewed", consultant().post("/accounts/2/token", "").text_at("token"))
    expect bookkeeper.get("/clients").status() == 401 and renewed.get("/clients").status() == 200
    expect consultant().delete("/accounts/2/token").status() == 204
    expect renewed.get("/clients").status() == 401
  })
}

test "a client's account belongs to a client, and no other does" {
  with_server(() => {
    _ = add_client("Acme")
    for (account, status) in [
      (`{"name":"Ann","role":"client"}`, 400),
      (`{"name":"Ann","role":"bookkeeper","client_id":1}`, 400),
      (`{"name":"Ann","role":"client","client_id":2}`, 404),
      (`{"name":"Ann","role":"client","client_id":1}`, 201),
    ] {
      expect consultant().post("/accounts", account).status() == status
    }

    expect consultant().get("/accounts").int_at("items.1.client_id") == 1
  })
}
