import keys
import server/scenarios
import ./helpers {
  acme_audit, add_contact, add_entry, add_job, bolt_launch, consultant, fake_keys, issue_invoice,
  move_entry, with_server,
}

with scenarios
with Keys, keys.KeyChecks = fake_keys()

test mentions {
  "Moved from Acme", "Acme"      => true
  "ACME's audit", "Acme"         => true
  "for acme\n  ltd.", "Acme Ltd" => true
  "Bolted on, for Bolt", "Bolt"  => true
  "Bolted on a deadbolt", "Bolt" => false
  "Für MÜLLER", "Müller"         => true
  "東芝の監査", "東芝"           => true
  "", "Acme"                     => false
}

test "a misfiled entry's notes are shown to neither client, and staff still have them" {
  with_server(() => {
    (audit, launch) = (acme_audit(), bolt_launch())
    (ann, bo) = (add_contact("ann", audit.client), add_contact("bo", launch.client))
    id = add_entry(audit, 50, "Secret merger")
    invoice = issue_invoice(audit.client)
    _ = move_entry(id, launch.project)
    for path in ["/statement", "/entries/{id}", "/entries?status=replaced", "/invoices/{invoice}"] {
      expect not ann.get(path).contains("Secret") and not bo.get(path).contains("Secret")
      expect not ann.get(path).contains("Bolt") and not bo.get(path).contains("Acme")
    }

    expect consultant().get("/entries/{id}").text_at("notes") == "Secret merger"
  })
}

test "notes can't name the client on the other side, then or later" {
  with_server(() => {
    (staff, audit, launch) = (consultant(), acme_audit(), bolt_launch())
    _ = add_entry(audit, 50)
    request = `{"entry_id":1,"reason":"Acme and Bolt","parts":[{"minutes":20,"notes":"KEPT"},`
      + `{"minutes":30,"notes":"MOVED","project_id":2}]}`
    for indiscreet in [
      request.replace("KEPT", "Rest to Bolt"),
      request.replace("MOVED", "Ex acme"),
    ] {
      expect staff.post("/splits", indiscreet).text_at("code") == "names_other_client"
    }

    expect staff.post("/splits", request.replace("KEPT", "For Acme")).status() == 201
    expect staff.patch("/entries/2", `{"notes":"Bolt"}`).text_at("code") == "names_other_client"

    later = move_entry(3, add_job(launch.client, "Support", 100, 1, "up").project)
    expect staff.patch("/entries/{later}", `{"notes":"Acme"}`).status() == 422
    expect staff.patch("/entries/{later}", `{"notes":"Bolt"}`).status() == 200
  })
}
