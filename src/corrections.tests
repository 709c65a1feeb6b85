import keys
import server/scenarios
import ./helpers {
  acme_audit, add_contact, add_entry, bolt_launch, consultant, fake_keys, issue_invoice, move_entry,
  set_rate, with_server,
}

with scenarios
with Keys, keys.KeyChecks = fake_keys()

test "each client sees their own half of a pair, and a credit repeats the invoice's line" {
  with_server(() => {
    (audit, launch) = (acme_audit(), bolt_launch())
    id = add_entry(audit, 50)
    invoice = issue_invoice(audit.client)
    _ = consultant().patch("/projects/{audit.project}", `{"name":"Review","rounding":"down"}`)
    _ = move_entry(id, launch.project)

    credits = add_contact("ann", audit.client).get("/corrections?invoice_id={invoice}")
    expect credits.int_at("items.size") == 1 and credits.text_at("items.0.kind") == "credit"
    expect credits.text_at("items.0.project_name") == "Audit"
    expect credits.int_at("items.0.billed_minutes") == -60
    expect credits.int_at("items.0.amount_cents") == -12_000

    charges = add_contact("bo", launch.client).get("/corrections")
    expect charges.int_at("items.size") == 1 and charges.text_at("items.0.kind") == "charge"
    expect charges.int_at("items.0.amount_cents") == 7200
    expect charges.int_at("items.0.replacement_id") == credits.int_at("items.0.replacement_id")
  })
}

test "moving work back credits the correction, and staff can follow each step" {
  with_server(() => {
    (staff, audit, launch) = (consultant(), acme_audit(), bolt_launch())
    id = add_entry(audit, 50)
    _ = issue_invoice(audit.client)
    between = move_entry(id, launch.project)
    _ = set_rate(launch, 1, "2027-02-02")
    back = move_entry(between, audit.project)

    pair = staff.get("/corrections?refiling_id=3")
    expect pair.int_at("items.size") == 2 and not pair.contains("corrects_invoice_id")
    expect pair.int_at("items.0.amount_cents") == 12_000
    expect pair.int_at("items.1.amount_cents") == -7200
    expect staff.get("/entries?refiling_id=3").int_at("items.0.id") == back
    expect staff.get("/refilings?entry_id={id}").int_at("items.size") == 1
    expect staff.get("/refilings?entry_id={between}").int_at("items.size") == 2
    expect staff.get("/refilings/3").json_at("replacements.0.old_entry_ids") == "[{between}]"

    ann = add_contact("ann", audit.client)
    for path in [
      "/refilings", "/refilings/1", "/corrections?refiling_id=1", "/entries?refiling_id=1",
    ] {
      expect ann.get(path).status() == 403
    }
  })
}
