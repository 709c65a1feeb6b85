import keys
import server/scenarios
import ./helpers {
  Job, acme_audit, add_contact, add_entry, bolt_launch, consultant, entry_json, fake_keys, set_rate,
  with_server,
}

with scenarios
with Keys, keys.KeyChecks = fake_keys()

test "an entry is priced on the rate of the day that it was worked" {
  with_server(() => {
    (staff, audit) = (consultant(), acme_audit())
    earlier = add_entry(audit, 50)
    _ = set_rate(audit, 15_000, "2027-02-02")
    later = add_entry(audit, 50, day: "2027-02-02")
    expect staff.get("/entries/{earlier}").int_at("billed_minutes") == 60
    expect staff.get("/entries/{earlier}").int_at("amount_cents") == 12_000
    expect staff.get("/entries/{later}").int_at("amount_cents") == 15_000
  })
}

test "an entry needs minutes, a real day and one of its project's categories" {
  with_server(() => {
    (staff, audit, launch) = (consultant(), acme_audit(), bolt_launch())
    expect staff.post("/entries", entry_json(audit, 0)).status() == 400
    expect staff.post("/entries", entry_json(audit, 5, day: "2027-02-30")).status() == 400
    expect staff.post("/entries", entry_json(audit, 5, day: "0000-01-01")).status() == 400
    expect staff.post("/entries", entry_json(Job { ..audit, project: 9 }, 5)).status() == 404
    misplaced = entry_json(Job { ..audit, advice: launch.advice }, 5)
    expect staff.post("/entries", misplaced).text_at("code") == "unknown_category"
  })
}

test "a client reads their own entries, and changes none" {
  with_server(() => {
    (audit, launch) = (acme_audit(), bolt_launch())
    (own, other) = (add_entry(audit, 10), add_entry(launch, 20))
    ann = add_contact("ann", audit.client)
    expect ann.get("/entries").int_at("items.size") == 1
    expect ann.get("/entries?client_id={launch.client}").int_at("items.size") == 0
    expect ann.get("/entries/{own}").text_at("project_name") == "Audit"
    expect ann.get("/entries/{other}").status() == 404
    expect ann.post("/entries", entry_json(audit, 5)).status() == 403
    expect ann.delete("/entries/{own}").status() == 403
  })
}

test "entries are filtered by day, and paged from the latest" {
  with_server(() => {
    (staff, audit) = (consultant(), acme_audit())
    for day in ["2027-02-02", "2027-02-04", "2027-02-01", "2027-02-03"] {
      _ = add_entry(audit, 10, day: day)
    }

    path = "/entries?since=2027-02-02&through=2027-02-03&limit=1"
    expect staff.get(path).text_at("items.0.worked_on") == "2027-02-03"
    last = staff.get("{path}&after={staff.get(path).text_at("next")}")
    expect last.text_at("items.0.worked_on") == "2027-02-02" and not last.contains(`"next":"`)
  })
}

test "a withdrawn entry is history, which only staff see and nobody edits" {
  with_server(() => {
    (staff, audit) = (consultant(), acme_audit())
    (ann, id) = (add_contact("ann", audit.client), add_entry(audit, 10))
    expect staff.patch("/entries/{id}", `{"notes":"Call"}`).status() == 200
    expect ann.get("/entries/{id}").text_at("notes") == "Call"

    expect staff.delete("/entries/{id}").status() == 204
    expect staff.get("/entries").int_at("items.size") == 0
    expect staff.get("/entries?status=withdrawn").int_at("items.size") == 1
    expect ann.get("/entries?status=withdrawn").int_at("items.size") == 0
    expect staff.patch("/entries/{id}", `{"notes":""}`).text_at("code") == "not_current"
    expect staff.delete("/entries/{id}").text_at("code") == "not_open"
  })
}
