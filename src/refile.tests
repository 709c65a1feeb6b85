import keys
import server/scenarios
import ./helpers {
  acme_audit, add_bookkeeper, add_category, add_entry, add_project, bolt_launch, consultant,
  fake_keys, issue_invoice, move_entry, move_json, with_server,
}

with scenarios
with Keys, keys.KeyChecks = fake_keys()

test "moved open work takes its new project's category, rate and rounding" {
  with_server(() => {
    (staff, audit, launch) = (add_bookkeeper(), acme_audit(), bolt_launch())
    id = add_entry(audit, 50)
    moved = staff.post("/moves", move_json([id], launch.project))
    expect moved.int_at("credited_cents") == 0 and moved.int_at("charged_cents") == 0

    new = staff.get("/entries/{moved.int_at("replacements.0.new_entry_ids.0")}")
    expect new.int_at("category_id") == launch.advice and new.text_at("status") == "open"
    expect new.int_at("minutes") == 50 and new.int_at("billed_minutes") == 48
    expect new.int_at("amount_cents") == 7200
    expect staff.get("/entries/{id}").text_at("status") == "replaced"
    expect staff.post("/moves", move_json([id], launch.project)).text_at("code") == "not_current"
  })
}

test "moved invoiced work is credited as it was charged, and isn't invoiced again" {
  with_server(() => {
    (staff, audit, launch) = (consultant(), acme_audit(), bolt_launch())
    id = add_entry(audit, 50)
    path = "/invoices/{issue_invoice(audit.client)}"
    issued = staff.get(path).body
    _ = staff.patch("/categories/{audit.advice}", `{"rate_cents":50000}`)

    moved = staff.post("/moves", move_json([id], launch.project))
    expect moved.int_at("credited_cents") == -12_000 and moved.int_at("charged_cents") == 7200
    expect staff.get(path).body == issued
    expect staff.post("/invoices", `{"client_id":2}`).text_at("code") == "nothing_to_bill"
  })
}

test "a category with no namesake has to be chosen, or nothing moves" {
  with_server(() => {
    (staff, audit) = (consultant(), acme_audit())
    tax = add_project(audit.client, "Tax")
    _ = (add_category(tax, "Filing", 100), add_category(tax, "TRAVEL", 200))
    _ = (move_entry(add_entry(audit, 5), bolt_launch().project), add_entry(audit, 60))
    to_travel = `{"entries":[{"id":3,"category_id":2}],"project_id":1}`
    expect staff.post("/moves", to_travel).int_at("replacements.0.new_entry_ids.0") == 4

    expect staff.post("/moves", move_json([4, 2], tax)).text_at("code") == "unmapped_category"
    expect staff.get("/entries?project_id={tax}").int_at("items.size") == 0

    chosen = `{"entries":[{"id":4},{"id":2,"category_id":3}],"project_id":2}`
    expect staff.post("/moves", chosen).int_at("minutes") == 65
    expect staff.get("/entries/5").text_at("category_name") == "TRAVEL"
    expect staff.get("/entries/6").text_at("category_name") == "Filing"
  })
}

test "a move that makes no sense is refused" {
  with_server(() => {
    (staff, audit, launch) = (consultant(), acme_audit(), bolt_launch())
    id = add_entry(audit, 50)
    expect staff.post("/moves", move_json([], launch.project)).status() == 400
    expect staff.post("/moves", move_json([id, id], launch.project)).status() == 400
    expect staff.post("/moves", move_json([id, 9], launch.project)).status() == 404
    expect staff.post("/moves", move_json([id], 9)).status() == 404
    expect staff.post("/moves", move_json([id], audit.project)).text_at("code") == "already_there"
  })
}
