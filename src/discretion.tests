import keys
import server/scenarios
import ./helpers {
  acme_audit, add_client, add_contact, add_entry, add_job, bolt_launch, consultant, fake_keys,
  issue_invoice, move_entry, move_json, with_invoiced_audit, with_server,
}

with scenarios
with Keys, keys.KeyChecks = fake_keys()

test "a no-break space doesn't get a name past a move" {
  with_server(() => {
    audit = add_job(add_client("Acme Holdings Ltd"), "Audit", 12_000, 15, "up")
    _ = (add_entry(audit, 50), bolt_launch())
    request = `{"entries":[{"id":1,"notes":"Acme\u00a0Holdings Ltd"}],"project_id":2}`
    expect consultant().post("/moves", request).text_at("code") == "names_other_client"
  })
}

test "a client's whole name doesn't get past a move by how it's typed" {
  (name, notes) = each(
    ("O'Brien", "From O\u{2019}Brien"),
    ("Acme, Inc.", "From Acme Inc"),
    ("東芝", "Q1東芝の監査"),
    ("Sony", "Ｓｏｎｙの監査"),
    ("Işık", "IŞIK"),
    ("Ørsted", "From Orsted"),
    ("Łódź", "From Lodz"),
    ("Maersk", "From Mærsk"),
    ("O2", "From O₂"),
    ("O₂", "From O2"),
    ("أرامكو", "ارامكو"),
  )
  with_server(() => {
    _ = (add_entry(add_job(add_client(name), "Audit", 12_000, 15, "up"), 50), bolt_launch())
    request = `{"entries":[{"id":1,"notes":"NOTES"}],"project_id":2}`.replace("NOTES", notes)
    reply = consultant().post("/moves", request)
    expect reply.status() == 422 and reply.text_at("code") == "names_other_client"
  })
}

test "a name doesn't get past a move by being joined to a word or a number" {
  (notes, status) = each(
    ("See BoltLaunch.xlsx", 422),
    ("fromBolt", 422),
    ("Bolt2026", 422),
    ("Trip to Bolton", 201),
    ("A thunderbolt", 201),
  )
  with_server(() => {
    _ = (acme_audit(), add_entry(bolt_launch(), 50))
    request = `{"entries":[{"id":1,"notes":"NOTES"}],"project_id":1}`.replace("NOTES", notes)
    reply = consultant().post("/moves", request)
    expect reply.status() == status and reply.contains("names_other_client") == (status == 422)
  })
}

test "a misfiled entry's notes are shown to neither client, and staff still have them" {
  with_server(() => {
    (audit, launch) = (acme_audit(), bolt_launch())
    (ann, bo) = (add_contact("ann", audit.client), add_contact("bo", launch.client))
    id = add_entry(audit, 50, "Secret merger")
    invoice = issue_invoice(audit.client)
    _ = move_entry(id, launch.project)
    for path in ["/statement", "/entries/{id}", "/entries?status=replaced", "/invoices/{invoice}"] {
      expect not ann.get(path).contains("Secret") and not bo.get(path).contains("Secret")
      expect not ann.get(path).contains("Bolt") and not bo.get(path).contains("Acme")
    }

    expect consultant().get("/entries/{id}").text_at("notes") == "Secret merger"
  })
}

test "notes can't name the client on the other side, then or later" {
  with_server(() => {
    (staff, audit, launch) = (consultant(), acme_audit(), bolt_launch())
    _ = add_entry(audit, 50)
    request = `{"entry_id":1,"reason":"Acme and Bolt","parts":[{"minutes":20,"notes":"KEPT"},`
      + `{"minutes":30,"notes":"MOVED","project_id":2}]}`
    for indiscreet in [
      request.replace("KEPT", "Rest to Bolt"),
      request.replace("MOVED", "Ex acme"),
    ] {
      expect staff.post("/splits", indiscreet).text_at("code") == "names_other_client"
    }

    expect staff.post("/splits", request.replace("KEPT", "For Acme")).status() == 201
    expect staff.patch("/entries/2", `{"notes":"Bolt"}`).text_at("code") == "names_other_client"

    later = move_entry(3, add_job(launch.client, "Support", 100, 1, "up").project)
    expect staff.patch("/entries/{later}", `{"notes":"Acme"}`).status() == 422
    expect staff.patch("/entries/{later}", `{"notes":"Bolt"}`).status() == 200
  })
}

test "notes can't name a client whose entry is elsewhere in the same move" {
  with_server(() => {
    (staff, audit, launch) = (consultant(), acme_audit(), bolt_launch())
    support = add_job(launch.client, "Support", 100, 1, "up")
    _ = (add_entry(audit, 50), add_entry(support, 10))
    request = `{"entries":[{"id":1},{"id":2,"notes":"Goes with NAME's hours"}],"project_id":2}`
    refused = staff.post("/moves", request.replace("NAME", "Acme"))
    expect refused.text_at("code") == "names_other_client"

    expect staff.post("/moves", request.replace("NAME", "Bolt")).status() == 201
    expect staff.patch("/entries/4", `{"notes":"Acme"}`).text_at("code") == "names_other_client"
  })
}

test "a move within one client checks notes against all its other sides, and passes none along" {
  with_invoiced_audit((audit, tax, _) => {
    (staff, notes) = (consultant(), `"notes":"Like Bolt"`)
    crossed = move_entry(add_entry(bolt_launch(), 10, day: "2026-06-04"), audit.project)
    request = move_json([crossed, 1], tax.project)
    refused = staff.post("/moves", request.replace(`"id":1`, `"id":1,` + notes))
    expect refused.status() == 422 and refused.text_at("code") == "names_other_client"

    moved = staff.post("/moves", request)
    expect moved.status() == 201
    for at, status in [422, 200] {
      id = moved.int_at("replacements.{at}.new_entry_ids.0")
      expect staff.patch("/entries/{id}", "\{{notes}}").status() == status
    }
  })
}
