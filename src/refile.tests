import keys
import server/scenarios { Reply }
import ./helpers {
  Job, acme_audit, add_bookkeeper, add_category, add_entry, add_project, bolt_launch, consultant,
  entry_json, explained, fake_keys, issue_invoice, merge_json, move_entry, move_json, set_rate,
  split_json, with_invoiced_audit, with_server,
}

with scenarios
with Keys, keys.KeyChecks = fake_keys()

test "moved open work takes its new project's category, rate and rounding" {
  with_server(() => {
    (staff, audit, launch) = (add_bookkeeper(), acme_audit(), bolt_launch())
    id = add_entry(audit, 50)
    moved = staff.post("/moves", move_json([id], launch.project))
    expect moved.int_at("credited_cents") == 0 and moved.int_at("charged_cents") == 0

    new = staff.get("/entries/{moved.int_at("replacements.0.new_entry_ids.0")}")
    expect new.int_at("category_id") == launch.advice and new.text_at("status") == "open"
    expect new.int_at("minutes") == 50 and new.int_at("billed_minutes") == 48
    expect new.int_at("amount_cents") == 7200
    expect staff.get("/entries/{id}").text_at("status") == "replaced"
    expect staff.post("/moves", move_json([id], launch.project)).text_at("code") == "not_current"
  })
}

test "moved invoiced work is credited as it was charged, and isn't invoiced again" {
  with_server(() => {
    (staff, audit, launch) = (consultant(), acme_audit(), bolt_launch())
    id = add_entry(audit, 50)
    path = "/invoices/{issue_invoice(audit.client)}"
    issued = staff.get(path).body
    _ = set_rate(audit, 50_000, "2027-02-02")
    expect staff.patch("/projects/1", `{"increment_minutes":1}`).status() == 200

    moved = staff.post("/moves", move_json([id], launch.project))
    expect moved.int_at("credited_cents") == -12_000 and moved.int_at("charged_cents") == 7200
    expect staff.get(path).body == issued
    expect staff.post("/invoices", `{"client_id":2}`).text_at("code") == "nothing_to_bill"
  })
}

test "work that was invoiced at nothing is credited nothing, and charged where it's moved" {
  with_invoiced_audit((audit, _, _) => {
    (staff, launch) = (consultant(), bolt_launch())
    id = add_entry(launch, 2, day: "2026-06-04")
    expect staff.get("/invoices/{issue_invoice(launch.client)}").int_at("total_cents") == 0
    _ = move_entry(id, audit.project)
    expect explained(staff, launch.client) == [(0, none)]
    expect explained(staff, audit.client) == [(3000, none)]
  })
}

test "a category with no namesake has to be chosen, or nothing moves" {
  with_server(() => {
    (staff, audit) = (consultant(), acme_audit())
    tax = add_project(audit.client, "Tax")
    _ = (add_category(tax, "Filing", 100), add_category(tax, "TRAVEL", 200))
    _ = (move_entry(add_entry(audit, 5), bolt_launch().project), add_entry(audit, 60))
    to_travel = `{"entries":[{"id":3,"category_id":2}],"project_id":1}`
    expect staff.post("/moves", to_travel).int_at("replacements.0.new_entry_ids.0") == 4

    expect staff.post("/moves", move_json([4, 2], tax)).text_at("code") == "unmapped_category"
    expect staff.get("/entries?project_id={tax}").int_at("items.size") == 0

    chosen = `{"entries":[{"id":4},{"id":2,"category_id":3}],"project_id":2}`
    expect staff.post("/moves", chosen).int_at("minutes") == 65
    expect staff.get("/entries/5").text_at("category_name") == "TRAVEL"
    expect staff.get("/entries/6").text_at("category_name") == "Filing"
  })
}

test "a move that makes no sense is refused" {
  with_server(() => {
    (staff, audit, launch) = (consultant(), acme_audit(), bolt_launch())
    id = add_entry(audit, 50)
    expect staff.post("/moves", move_json([], launch.project)).status() == 400
    expect staff.post("/moves", move_json([id, id], launch.project)).status() == 400
    expect staff.post("/moves", move_json([id, 9], launch.project)).status() == 404
    expect staff.post("/moves", move_json([id], 9)).status() == 404
    expect staff.post("/moves", move_json([id], audit.project)).text_at("code") == "already_there"
  })
}

// Only an entry from before rates had dates can have a rate of its own to keep. See rates.tests.
test "a split keeps the minutes, and a new rounding or a later rate misses the part that stays" {
  with_server(() => {
    (staff, audit, _) = (consultant(), acme_audit(), bolt_launch())
    _ = (add_entry(audit, 90), issue_invoice(audit.client))
    _ = set_rate(audit, 50_000, "2027-02-02")
    expect staff.patch("/projects/1", `{"increment_minutes":45}`).status() == 200

    request = `{"entry_id":1,"parts":[{"minutes":60,"notes":"Ledger"},`
      + `{"minutes":30,"notes":"Plan","project_id":2}]}`
    expect staff.post("/splits", request.replace("30", "29")).text_at("code") == "minutes_differ"
    expect staff.post("/splits", request.replace("30", "31")).text_at("code") == "minutes_differ"
    expect staff.post("/splits", request.replace("30", "0")).status() == 400

    split = staff.post("/splits", request)
    expect split.json_at("replacements") == `[{"id":1,"old_entry_ids":[1],"new_entry_ids":[2,3]}]`
    expect split.int_at("credited_cents") == -18_000
    expect staff.get("/entries/2").int_at("amount_cents") == 12_000
    expect staff.get("/entries/3").int_at("amount_cents") == 4500
    expect staff.get("/entries/3").text_at("notes") == "Plan"
    expect staff.get("/corrections").int_at("items.size") == 3
  })
}

fn combine(entry_ids: [Int], project_id: Int) -> Reply {
  request = json.object().put("entry_ids", entry_ids).put("project_id", project_id).put("notes", "")
  consultant().post("/combinations", request.finish())
}

test "combined entries are rounded once, and each is credited" {
  with_server(() => {
    (audit, launch) = (acme_audit(), bolt_launch())
    ids = [add_entry(audit, 5), add_entry(audit, 5), add_entry(launch, 5)]
    _ = issue_invoice(audit.client)
    expect combine(ids, audit.project).text_at("code") == "partly_billed"

    _ = issue_invoice(launch.client)
    combined = combine(ids, audit.project)
    expect combined.int_at("minutes") == 15 and combined.int_at("charged_cents") == 3000
    expect combined.int_at("credited_cents") == -(3000 + 3000 + 900)
  })
}

test "entries that were rounded differently are combined on their project's rounding" {
  with_invoiced_audit((audit, _, _) => {
    staff = consultant()
    expect staff.patch("/projects/{audit.project}", `{"increment_minutes":1}`).status() == 200
    expect staff.post("/splits", split_json(1)).status() == 201
    later = add_entry(audit, 20, day: "2026-06-04")
    expect [2, 3, later].map(id => staff.get("/entries/{id}").int_at("amount_cents"))
      == [6000, 6000, 4000]

    _ = issue_invoice(audit.client)
    combined = combine([later, 2], audit.project)
    expect combined.int_at("credited_cents") == -10_000 and combined.int_at("charged_cents") == 8000
  })
}

test "only one day's entries of one category are combined, up to the longest entry" {
  with_server(() => {
    audit = acme_audit()
    id = add_entry(audit, 5)
    for (other, code) in [
      (add_entry(audit, 5, day: "2027-02-02"), "days_differ"),
      (add_entry(Job { ..audit, advice: audit.travel }, 5), "unmapped_category"),
      (add_entry(audit, 100_000), "too_long"),
      (id, "repeated_entry"),
    ] {
      expect combine([id, other], audit.project).text_at("code") == code
    }
  })
}

test "a merge reprices open work, corrects invoiced work, and closes the project" {
  with_server(() => {
    (staff, audit, launch) = (consultant(), acme_audit(), bolt_launch())
    _ = (add_entry(audit, 50), issue_invoice(audit.client))
    _ = add_entry(Job { ..audit, advice: audit.travel }, 20)
    _ = staff.delete("/entries/{add_entry(audit, 5)}")

    merged = staff.post("/merges", merge_json(audit.project, launch.project))
    expect merged.int_at("minutes") == 70 and merged.int_at("replacements.size") == 2
    expect merged.int_at("credited_cents") == -12_000 and merged.int_at("charged_cents") == 7200
    expect staff.get("/invoices/{issue_invoice(launch.client)}").int_at("total_cents") == 1350
    expect staff.get("/entries?project_id={audit.project}").int_at("items.size") == 0

    expect staff.get("/projects/{audit.project}").int_at("merged_into_id") == launch.project
    expect staff.post("/entries", entry_json(audit, 5)).text_at("code") == "merged"
    expect staff.post("/merges", merge_json(launch.project, audit.project)).status() == 409
    expect staff.post("/merges", merge_json(launch.project, launch.project)).status() == 400
  })
}

test "a merge needs a place for each category that has work, and checks its map" {
  with_server(() => {
    (staff, audit) = (consultant(), acme_audit())
    tax = add_project(audit.client, "Tax")
    _ = (add_category(tax, "Filing", 6000), add_entry(audit, 50, "Call"))
    request = `{"project_id":1,"into_project_id":2,"category_map":MAP}`
    for (map, code) in [
      (`[]`, "unmapped_category"),
      (`[{"from_id":1,"to_id":2}]`, "unknown_category"),
      (`[{"from_id":3,"to_id":3}]`, "unknown_category"),
      (`[{"from_id":1,"to_id":3},{"from_id":1,"to_id":3}]`, "repeated_category"),
    ] {
      expect staff.post("/merges", request.replace("MAP", map)).text_at("code") == code
    }

    expect staff.post("/merges", request.replace("MAP", `[{"from_id":1,"to_id":3}]`)).status()
      == 201
    entry = staff.get("/entries/2")
    expect entry.text_at("category_name") == "Filing" and entry.text_at("notes") == "Call"
  })
}

test "a project with no work can be merged" {
  with_server(() => {
    merged = consultant().post("/merges", merge_json(acme_audit().project, bolt_launch().project))
    expect merged.int_at("minutes") == 0 and merged.int_at("replacements.size") == 0
  })
}
