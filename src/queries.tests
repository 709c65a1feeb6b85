// What's put after the ? in an address.
import keys
import server/scenarios
import server/test_db
import ./helpers {
  acme_audit, add_contact, add_entry, bolt_launch, consultant, every_write, fake_keys,
  issue_invoice, move_json, prepare_every_write, rate_json, with_invoiced_audit, with_server,
}

with scenarios
with Keys, keys.KeyChecks = fake_keys()

test "a preview or a last day in the address isn't ignored" {
  with_server(() => {
    (staff, audit, launch) = (consultant(), acme_audit(), bolt_launch())
    _ = (add_entry(audit, 50, day: "2026-06-04"), issue_invoice(audit.client))
    _ = add_entry(audit, 20, day: "2026-07-02")
    earlier = staff.get("/statement?client_id=1").body

    expect staff.post("/moves?preview=true", move_json([1], launch.project)).status() == 400
    expect staff.post("/rate-changes?preview=true", rate_json(audit, 100)).status() == 400
    expect staff.post("/invoices?through=2026-06-30", `{"client_id":1}`).status() == 400
    expect staff.delete("/entries/2?preview=true").status() == 400
    expect staff.get("/statement?client_id=1").body == earlier
  })
}

test "a misspelled or empty filter doesn't list every client's rows" {
  with_server(() => {
    _ = add_entry(acme_audit(), 50)
    for path in ["/entries?client=1", "/entries?client_id=", "/invoices?client=1"] {
      expect consultant().get(path).status() == 400
    }

    expect consultant().get("/entries?client_id=1&limit=1").int_at("items.size") == 1
  })
}

test "a read of one row ignores its query string" {
  with_invoiced_audit((_, _, _) => {
    for path in ["/entries/1", "/invoices/1"] {
      reply = consultant().get("{path}?client=9")
      expect reply.status() == 200 and reply.body == consultant().get(path).body
    }
  })
}

test "each route that writes refuses any parameter, and saves nothing" {
  with_server(() => {
    partner = prepare_every_write()
    routes = scenarios.served_routes()
    expect every_write().size == routes.count(((method, _)) => method != "GET")

    earlier = test_db.read_rows()
    for (method, path, body) in every_write() {
      for query in ["preview=true", "preview", "client_id=", "limit=1", "=1", "&%ff"] {
        expect partner.call(method, "{path}?{query}", body).status() == 400
      }
    }

    expect test_db.read_rows() == earlier
  })
}

test "a write's parameter is refused after its caller is, and whatever its key has done" {
  with_server(() => {
    (ann, cove) = (add_contact("ann", acme_audit().client), `{"name":"Cove"}`)
    expect scenarios.anonymous().post("/clients?preview=true", cove).status() == 401
    expect ann.post("/clients?preview=true", cove).status() == 403
    expect ann.delete("/accounts/1/token?preview=true").status() == 403

    staff = consultant().with_header("idempotency-key", "k")
    statuses = ["?preview=true", "?", "?preview=true"].map(
      query => staff.post("/clients{query}", cove).status()
    )
    expect statuses == [400, 201, 400]
  })
}

// README.md's table. Any other list takes just a page.
table parameters_of(route: Str) -> Str {
  "/statement"               => "client_id"
  "/entries"                 => "after limit client_id project_id refiling_id status since through"
  "/corrections"             => "after limit client_id invoice_id refiling_id"
  "/invoices" or "/projects" => "after limit client_id"
  "/refilings"               => "after limit entry_id"
  else                       => "after limit"
}

test "each list and the statement takes just its own parameters, and no empty filter" {
  good = "client_id=1 project_id=1 refiling_id=1 invoice_id=1 entry_id=1 status=open limit=1 "
    + "since=2026-01-01 through=2026-01-01 after= client=1 Client_id=1 id=1 preview=true =1"
  with_server(() => {
    staff = prepare_every_write()
    for (method, route) in scenarios.served_routes() {
      if method != "GET" or route.ends_with(":id") or route == "/healthz" { continue }

      for parameter in good.words() {
        (name, _) = parameter.cut('=')
        whose = if route == "/statement" and name != "client_id" { "client_id=1&" } else { "" }
        start = "{route.replace(":id", "1")}?{whose}"
        is_taken = parameters_of(route).words().has(name)
        expect staff.get("{start}{parameter}").status() == if is_taken { 200 } else { 400 }
        if name is "after" | "limit" | "" { continue }

        for empty in ["", "=", "=%20", "=&{parameter}"] {
          expect staff.get("{start}{name}{empty}").status() == 400
        }
      }
    }
  })
}
