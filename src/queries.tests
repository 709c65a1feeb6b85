// What's put after the ? in an address.
import keys
import server/scenarios
import ./helpers {
  acme_audit, add_entry, bolt_launch, consultant, fake_keys, issue_invoice, move_json, rate_json,
  with_server,
}

with scenarios
with Keys, keys.KeyChecks = fake_keys()

test "a preview or a last day in the address isn't ignored" {
  with_server(() => {
    (staff, audit, launch) = (consultant(), acme_audit(), bolt_launch())
    _ = (add_entry(audit, 50, day: "2026-06-04"), issue_invoice(audit.client))
    _ = add_entry(audit, 20, day: "2026-07-02")
    earlier = staff.get("/statement?client_id=1").body

    expect staff.post("/moves?preview=true", move_json([1], launch.project)).status() == 400
    expect staff.post("/rate-changes?preview=true", rate_json(audit, 100)).status() == 400
    expect staff.post("/invoices?through=2026-06-30", `{"client_id":1}`).status() == 400
    expect staff.delete("/entries/2?preview=true").status() == 400
    expect staff.get("/statement?client_id=1").body == earlier
  })
}

test "a misspelled or empty filter doesn't list every client's rows" {
  with_server(() => {
    _ = add_entry(acme_audit(), 50)
    for path in ["/entries?client=1", "/entries?client_id=", "/invoices?client=1"] {
      expect consultant().get(path).status() == 400
    }

    expect consultant().get("/entries?client_id=1&limit=1").int_at("items.size") == 1
  })
}
