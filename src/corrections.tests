import keys
import server/scenarios { TestClient }
import ./helpers {
  acme_audit, add_contact, add_entry, as_preview, bolt_launch, combination_json, consultant,
  explained, fake_keys, issue_invoice, merge_json, move_entry, move_json, rate_json, refile,
  removal_json, set_rate, split_json, with_invoiced_audit, with_reason, with_server,
}

with scenarios
with Keys, keys.KeyChecks = fake_keys()

test "each client sees their own half of a pair, and a credit repeats the invoice's line" {
  with_server(() => {
    (audit, launch) = (acme_audit(), bolt_launch())
    id = add_entry(audit, 50)
    invoice = issue_invoice(audit.client)
    _ = consultant().patch("/projects/{audit.project}", `{"name":"Review","rounding":"down"}`)
    _ = move_entry(id, launch.project)

    credits = add_contact("ann", audit.client).get("/corrections?invoice_id={invoice}")
    expect credits.int_at("items.size") == 1 and credits.text_at("items.0.kind") == "credit"
    expect credits.text_at("items.0.project_name") == "Audit"
    expect credits.int_at("items.0.billed_minutes") == -60
    expect credits.int_at("items.0.amount_cents") == -12_000

    charges = add_contact("bo", launch.client).get("/corrections")
    expect charges.int_at("items.size") == 1 and charges.text_at("items.0.kind") == "charge"
    expect charges.int_at("items.0.amount_cents") == 7200
    expect charges.int_at("items.0.replacement_id") == credits.int_at("items.0.replacement_id")
  })
}

test "moving work back credits the correction, and staff can follow each step" {
  with_server(() => {
    (staff, audit, launch) = (consultant(), acme_audit(), bolt_launch())
    id = add_entry(audit, 50)
    _ = issue_invoice(audit.client)
    between = move_entry(id, launch.project)
    _ = set_rate(launch, 1, "2027-02-02")
    back = move_entry(between, audit.project)

    pair = staff.get("/corrections?refiling_id=3")
    expect pair.int_at("items.size") == 2 and not pair.contains("corrects_invoice_id")
    expect pair.int_at("items.0.amount_cents") == 12_000
    expect pair.int_at("items.1.amount_cents") == -7200
    expect staff.get("/entries?refiling_id=3").int_at("items.0.id") == back
    expect staff.get("/refilings?entry_id={id}").int_at("items.size") == 1
    expect staff.get("/refilings?entry_id={between}").int_at("items.size") == 2
    expect staff.get("/refilings/3").json_at("replacements.0.old_entry_ids") == "[{between}]"

    ann = add_contact("ann", audit.client)
    for path in [
      "/refilings", "/refilings/1", "/corrections?refiling_id=1", "/entries?refiling_id=1",
    ] {
      expect ann.get(path).status() == 403
    }
  })
}

// ## Reasons

fn expect_shown(readers: [TestClient], corrections: [(Int, Text?)]) {
  for reader in readers { expect explained(reader, 1) == corrections }
}

test "a move's corrections have its reason, and keep it when the work is moved again" {
  with_invoiced_audit((audit, tax, readers) => {
    (first, second) = ("This was tax work", "Audit work after all")
    _ = refile("/moves", move_json([1], tax.project), first)
    expect_shown(readers, [(-12_000, first), (7200, first)])
    expect readers[0].get("/refilings").status() == 403

    _ = refile("/moves", move_json([2], audit.project), second)
    expect_shown(readers, [(-12_000, first), (7200, first), (-7200, second), (12_000, second)])
  })
}

test "a change of rate gives its reason, and a removal that has none gives none" {
  with_invoiced_audit((audit, _, readers) => {
    (agreed, removal) = ("Rate agreed on 3 July", removal_json(audit, "2026-06-01"))
    _ = refile("/rate-changes", rate_json(audit, 15_000, "2026-06-01"), agreed)
    expect consultant().post("/rate-removals", removal).status() == 201
    expect_shown(readers, [(-12_000, agreed), (15_000, agreed), (-15_000, none), (12_000, none)])
  })
}

test "a split gives its reason to each part, and an empty reason is left out" {
  with_invoiced_audit((audit, _, readers) => {
    why = "Two meetings"
    _ = refile("/splits", split_json(1), why)
    _ = refile("/combinations", combination_json([2, 3], audit, ""), "")
    expect_shown(readers, [
      (-12_000, why),
      (6000, why),
      (6000, why),
      (-6000, none),
      (-6000, none),
      (12_000, none),
    ])
  })
}

test "a merge's reason is on its corrections, and on no entry, invoice or preview" {
  with_invoiced_audit((audit, tax, readers) => {
    (why, merge) = ("One engagement now", merge_json(audit.project, tax.project))
    (_, invoice) = (add_entry(audit, 20), consultant().get("/invoices/1").body)
    expect consultant().post("/merges", as_preview(with_reason(merge, why))).body
      == consultant().post("/merges", as_preview(merge)).body

    _ = refile("/merges", merge, why)
    expect_shown(readers, [(-12_000, why), (7200, why)])
    for reader in readers {
      entries = reader.get("/entries")
      expect entries.int_at("items.size") == 2 and not entries.contains("reason")
      expect reader.get("/invoices/1").body == invoice
    }
  })
}

test "a reason is shown as it was typed, up to 4,000 characters" {
  typed = each(" ", " \"Tax\",\n<b>not</b> audit\\ ", "監".repeat(4000))
  with_invoiced_audit((_, tax, readers) => {
    move = move_json([1], tax.project)
    expect consultant().post("/moves", with_reason(move, "x".repeat(4001))).status() == 400
    _ = refile("/moves", move, typed)
    expect_shown(readers, [(-12_000, typed), (7200, typed)])
  })
}
