import keys
import tasks
import server/scenarios
import ./helpers {
  acme_audit, add_contact, add_entry, bolt_launch, consultant, fake_keys, issue_invoice, set_rate,
  with_server,
}

with scenarios
with Keys, keys.KeyChecks = fake_keys()

test "an invoice bills one client's open work through a day, once" {
  with_server(() => {
    (staff, audit) = (consultant(), acme_audit())
    billed = add_entry(audit, 50, day: "2027-01-31")
    _ = add_entry(audit, 10, day: "2027-02-01")
    _ = add_entry(bolt_launch(), 60, day: "2027-01-15")
    _ = staff.delete("/entries/{add_entry(audit, 5, day: "2027-01-02")}")

    january = `{"client_id":1,"through":"2027-01-31"}`
    invoice = staff.post("/invoices", january)
    expect invoice.int_at("id") == 1 and invoice.int_at("total_cents") == 12_000
    expect invoice.json_at("lines")
      == `[{"id":1,"entry_id":1,"worked_on":"2027-01-31","project_name":"Audit",`
        + `"category_name":"Advice",`
        + `"minutes":50,"billed_minutes":60,"rate_cents":12000,"amount_cents":12000}]`
    expect staff.post("/invoices", january).text_at("code") == "nothing_to_bill"
    expect staff.delete("/entries/{billed}").text_at("code") == "not_open"
    expect staff.get("/invoices/{issue_invoice(audit.client)}").int_at("total_cents") == 3000
  })
}

test "an invoice stays the same when names, rates and notes change" {
  with_server(() => {
    (staff, audit) = (consultant(), acme_audit())
    entry = add_entry(audit, 50, "Call")
    path = "/invoices/{issue_invoice(audit.client)}"
    issued = staff.get(path).body
    for (target, changes) in [
      ("/clients/{audit.client}", `{"name":"Apex"}`),
      ("/projects/{audit.project}", `{"name":"Review","rounding":"down"}`),
      ("/categories/{audit.advice}", `{"name":"Help"}`),
      ("/entries/{entry}", `{"notes":"Visit"}`),
    ] {
      expect staff.patch(target, changes).status() == 200
    }

    expect set_rate(audit, 1).int_at("credited_cents") == -12_000
    expect staff.get(path).body == issued
  })
}

test "a client sees only their own invoices" {
  with_server(() => {
    (audit, launch) = (acme_audit(), bolt_launch())
    _ = (add_entry(audit, 10), add_entry(launch, 10))
    (own, other) = (issue_invoice(audit.client), issue_invoice(launch.client))
    ann = add_contact("ann", audit.client)
    expect ann.get("/invoices").int_at("items.size") == 1
    expect ann.get("/invoices/{own}").int_at("lines.size") == 1
    expect ann.get("/invoices/{other}").status() == 404
  })
}

test "invoices that are issued at once bill each entry once, and skip no number" {
  with_server(() => {
    _ = (add_entry(acme_audit(), 10), add_entry(bolt_launch(), 10))
    bodies = [`{"client_id":1}`, `{"client_id":1}`, `{"client_id":2}`]
    statuses = tasks.map_index(3, i => consultant().post("/invoices", bodies[i]).status())
    expect statuses.sorted() == [201, 201, 409]
    expect consultant().get("/invoices").int_at("items.0.id") == 2
  })
}
