import keys
import tasks
import server/scenarios
import ./helpers {
  acme_audit, add_bookkeeper, add_client, add_entry, consultant, every_write, fake_keys,
  keep_the_turn, prepare_every_write, with_server, with_token,
}

with scenarios
with Keys, keys.KeyChecks = fake_keys()

test "only the consultant hands out tokens, and she can replace or end one" {
  with_server(() => {
    bookkeeper = add_bookkeeper()
    expect bookkeeper.get("/clients").status() == 200
    expect bookkeeper.post("/accounts/1/token", "").status() == 403
    expect bookkeeper.post("/accounts", `{"name":"Me","role":"consultant"}`).status() == 403

    renewed = with_token("renewed", consultant().post("/accounts/2/token", "").text_at("token"))
    expect bookkeeper.get("/clients").status() == 401 and renewed.get("/clients").status() == 200
    expect consultant().delete("/accounts/2/token").status() == 204
    expect renewed.get("/clients").status() == 401
  })
}

test "a client's account belongs to a client, and no other does" {
  with_server(() => {
    _ = add_client("Acme")
    for (account, status) in [
      (`{"name":"Ann","role":"client"}`, 400),
      (`{"name":"Ann","role":"bookkeeper","client_id":1}`, 400),
      (`{"name":"Ann","role":"client","client_id":2}`, 404),
      (`{"name":"Ann","role":"client","client_id":1}`, 201),
    ] {
      expect consultant().post("/accounts", account).status() == status
    }

    expect consultant().get("/accounts").int_at("items.1.client_id") == 1
  })
}

test "an invoice that's waiting its turn isn't issued once its sender's token has ended" {
  with_server(() => {
    (bookkeeper, audit) = (add_bookkeeper(), acme_audit())
    _ = add_entry(audit, 50)
    (_, issued, ended) = tasks.all(
      () => keep_the_turn(1s),
      () => {
        scenarios.wait(200ms)
        bookkeeper.post("/invoices", `{"client_id":1}`)
      },
      () => {
        scenarios.wait(400ms)
        consultant().delete("/accounts/2/token")
      },
    )

    expect ended.status() == 204 and issued.status() == 401
    expect consultant().get("/invoices").int_at("items.size") == 0
  })
}

test "no write that's under way is saved once its token has been ended or replaced" {
  set_time_limit(5m)
  (method, path, body) = each(every_write())
  fate = each("DELETE", "POST", "kept")
  with_server(() => {
    partner = prepare_every_write()
    (reply, _) = tasks.all(
      () => partner.with_slow_body(400ms).call(method, path, body),
      () => {
        scenarios.wait(100ms)
        if fate != "kept" {
          expect consultant().call(fate, "/accounts/2/token", "").status() < 300
        }
      },
    )

    expect if fate == "kept" { reply.status() < 300 } else { reply.status() == 401 }
  })
}
