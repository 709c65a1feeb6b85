import keys
import server/scenarios
import ./helpers {
  acme_audit, add_contact, add_entry, bolt_launch, consultant, fake_keys, issue_invoice, move_entry,
  with_server,
}

with scenarios
with Keys, keys.KeyChecks = fake_keys()

test "a statement has a client's entries, invoices and corrections, and what they come to" {
  with_server(() => {
    (audit, launch) = (acme_audit(), bolt_launch())
    (misfiled, _, from_bolt) = (add_entry(audit, 50), add_entry(audit, 30), add_entry(launch, 12))
    _ = (issue_invoice(audit.client), issue_invoice(launch.client), add_entry(audit, 40))
    _ = (move_entry(misfiled, launch.project), move_entry(from_bolt, audit.project))

    ann = add_contact("ann", audit.client)
    statement = ann.get("/statement")
    expect statement.text_at("client_name") == "Acme"
    expect statement.json_at("totals")
      == `{"minutes":82,"open_cents":9000,"invoiced_cents":18000,"credited_cents":-12000,`
        + `"charged_cents":3000,"billed_cents":9000}`
    expect statement.int_at("entries.items.size") == 3
    expect statement.int_at("invoices.items.size") == 1
    expect statement.int_at("corrections.items.size") == 2

    expect consultant().get("/statement?client_id={audit.client}").body == statement.body
    expect consultant().get("/statement").status() == 400
    expect ann.get("/statement?client_id={launch.client}").status() == 404
  })
}
