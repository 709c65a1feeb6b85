// Dated rates, and what a change to one does to the work on its days.
import keys
import server/scenarios { Reply }
import ./helpers {
  Job, acme_audit, add_bookkeeper, add_contact, add_entry, as_preview, audit_job, bolt_launch,
  combination_json, consultant, fake_keys, halves_json, issue_invoice, launch_job, merge_json,
  move_entry, move_json, preview, rate_json, removal_json, set_rate, total, with_server,
}
import ./old_books { OldBooks, OldEntry, OldProject, with_old_books }

with scenarios
with Keys, keys.KeyChecks = fake_keys()

// What each of a job's open and billed entries costs, from the earliest.
fn prices(job: Job) -> List<Int> {
  listed = consultant().get("/entries?project_id={job.project}")
  List
    .filled_by(listed.int_at("items.size"), at => listed.int_at("items.{at}.amount_cents"))
    .reversed()
}

test "work is recorded at the rate for its day" {
  with_server(() => {
    audit = acme_audit()
    _ = (set_rate(audit, 18_000, "2099-01-01"), set_rate(audit, 15_000, "2026-07-01"))
    for day in ["1900-01-01", "2026-06-30", "2026-07-01", "2098-12-31", "9999-12-31"] {
      _ = add_entry(audit, 60, day: day)
    }

    expect prices(audit) == [12_000, 12_000, 15_000, 15_000, 18_000]
  })
}

test "work that's moved, split, combined or merged takes the destination's rate for its day" {
  cases: List<(Text, Text, List<Int>)> = [
    ("/moves", move_json([1, 3], 2), [10_000, 11_000]),
    ("/splits", halves_json(1, 60, [(launch_job, ""), (launch_job, "")]), [5000, 5000]),
    ("/combinations", combination_json([1, 2], launch_job, ""), [20_000]),
    ("/merges", merge_json(1, 2), [10_000, 10_000, 11_000]),
  ]
  (path, request, expected) = each(cases)
  with_server(() => {
    (audit, _) = (acme_audit(), bolt_launch())
    _ = (set_rate(launch_job, 10_000, "2026-06-01"), set_rate(launch_job, 11_000, "2026-07-01"))
    for day in ["2026-06-30", "2026-06-30", "2026-07-01"] { _ = add_entry(audit, 60, day: day) }
    expect consultant().post(path, request).status() == 201
    expect prices(launch_job) == expected
  })
}

test "entries of two days aren't combined, and it's the days that are blamed if their rates differ" {
  with_server(() => {
    audit = acme_audit()
    _ = set_rate(audit, 15_000, "2026-07-01")
    ids = [add_entry(audit, 5, day: "2026-06-30"), add_entry(audit, 5, day: "2026-07-01")]
    expect consultant().post("/combinations", combination_json(ids, audit, "")).text_at("code")
      == "days_differ"
  })
}

test "billed work that's moved after rates have risen, and moved back, costs what was agreed" {
  with_server(() => {
    (staff, audit, launch) = (consultant(), acme_audit(), bolt_launch())
    _ = (add_entry(audit, 50, day: "2026-06-04"), issue_invoice(audit.client))
    expect set_rate(audit, 15_000, "2026-07-01").json_at("replacements") == "[]"
    expect set_rate(launch, 11_000, "2026-07-01").json_at("replacements") == "[]"

    moved = staff.post("/moves", move_json([1], launch.project))
    expect moved.int_at("credited_cents") == -12_000 and moved.int_at("charged_cents") == 7200
    back = staff.post("/moves", move_json([2], audit.project))
    expect back.int_at("credited_cents") == -7200 and back.int_at("charged_cents") == 12_000
  })
}

test "a category's rates are listed from the earliest, a page at a time" {
  with_server(() => {
    (staff, audit) = (consultant(), acme_audit())
    _ = (set_rate(audit, 18_000, "2099-01-01"), set_rate(audit, 15_000, "2026-07-01"))
    path = "/categories/{audit.advice}/rates"
    rates = [
      `{"rate_cents":12000}`,
      `{"rate_cents":15000,"starts_on":"2026-07-01"}`,
      `{"rate_cents":18000,"starts_on":"2099-01-01"}`,
    ]
    expect staff.get(path).json_at("items") == "[{rates.join(",")}]"

    var page = staff.get("{path}?limit=1")
    for at, rate in rates {
      if at > 0 {
        page = staff.get("{path}?limit=1&after={page.text_at("next")}")
      }

      expect page.json_at("items") == "[{rate}]"
    }

    expect not page.contains(`"next":"`)
    expect staff.get("/categories/{audit.travel}/rates").json_at("items") == `[{"rate_cents":6000}]`
    expect staff.get("/categories/9/rates").status() == 404
  })
}

test "a category shows today's rate, which changes at midnight UTC" {
  with_server(() => {
    (staff, audit) = (consultant(), acme_audit())
    path = "/projects/{audit.project}/categories"
    _ = (set_rate(audit, 18_000, "2027-03-02"), set_rate(audit, 15_000, "2026-07-01"))

    // A scene begins on 2027-03-01, just after 09:00.
    scenarios.move_clock(14h + 55m)
    expect staff.get(path).int_at("items.0.rate_cents") == 15_000
    expect staff.get(path).int_at("items.1.rate_cents") == 6000
    scenarios.move_clock(5m)
    expect staff.get(path).int_at("items.0.rate_cents") == 18_000
    expect staff.patch("/categories/{audit.advice}", `{"name":"Counsel"}`).body
      == `{"id":1,"project_id":1,"name":"Counsel","rate_cents":18000}`
    expect staff.patch("/categories/9", `{"name":"Counsel"}`).status() == 404
  })
}

// Entries 1 and 2 are on invoice 1, and entry 3 is open. The project's rounding has since changed.
fn summer_audit() -> Job {
  audit = acme_audit()
  _ = (add_entry(audit, 50, "June", "2026-06-30"), add_entry(audit, 50, "First", "2026-07-01"))
  _ = (issue_invoice(audit.client), add_entry(audit, 20, "Second", "2026-07-02"))
  rounding = `{"increment_minutes":1,"rounding":"down"}`
  expect consultant().patch("/projects/{audit.project}", rounding).status() == 200
  audit
}

test "a change reprices the work on its days, which keeps its notes and its rounding" {
  with_server(() => {
    (staff, audit) = (add_bookkeeper(), summer_audit())
    issued = staff.get("/invoices/1").body
    request = `{"category_id":1,"rate_cents":15000,"starts_on":"2026-07-01","reason":"Agreed"}`
    paths = ["/categories/1/rates", "/refilings", "/statement?client_id=1"]
    earlier = paths.map(path => staff.get(path).body)
    expect preview("/rate-changes", request) == [(audit.client, -12_000, 15_000, 1500)]
    expect paths.map(path => staff.get(path).body) == earlier

    changed = staff.post("/rate-changes", request)
    expect changed.text_at("kind") == "rate_change" and changed.text_at("reason") == "Agreed"
    expect changed.status() == 201 and changed.int_at("minutes") == 70
    expect changed.int_at("credited_cents") == -12_000 and changed.int_at("charged_cents") == 15_000
    expect staff.get("/refilings/1").body == changed.body

    expect staff.get("/entries/1").text_at("status") == "billed"
    for (id, notes, billed_minutes) in [(4, "First", 60), (5, "Second", 30)] {
      entry = staff.get("/entries/{id}")
      expect entry.text_at("notes") == notes and entry.int_at("billed_minutes") == billed_minutes
      expect entry.int_at("increment_minutes") == 15 and entry.text_at("rounding") == "up"
    }

    expect staff.get("/invoices/1").body == issued
    expect total(audit.client, "billed_cents") == 27_000
      and total(audit.client, "open_cents") == 7500
    expect staff.post("/rate-changes", request).json_at("replacements") == "[]"
  })
}

// Sixty minutes on a day of each of three rates, as entries 1 to 3.
fn three_rates() -> Job {
  audit = acme_audit()
  _ = (set_rate(audit, 15_000, "2026-07-01"), set_rate(audit, 18_000, "2026-09-01"))
  for day in ["2026-06-30", "2026-08-31", "2026-09-01"] { _ = add_entry(audit, 60, day: day) }
  audit
}

fn old_ids(refiling: Reply) -> List<Int> {
  List.filled_by(refiling.int_at("replacements.size"), at => {
    refiling.int_at("replacements.{at}.old_entry_ids.0")
  })
}

test "a change leaves other days, other categories and withdrawn work alone" {
  with_server(() => {
    audit = three_rates()
    _ = consultant().delete("/entries/{add_entry(audit, 60, day: "2026-08-01")}")
    _ = add_entry(Job { ..audit, advice: audit.travel }, 60, day: "2026-08-01")
    expect old_ids(set_rate(audit, 16_000, "2026-07-01")) == [2]
    expect old_ids(set_rate(audit, 10_000)) == [1]
    expect prices(audit) == [10_000, 6000, 16_000, 18_000]
  })
}

test "a merge is previewed and made at the rates of each entry's day, and then they're fixed" {
  with_server(() => {
    (staff, audit, launch) = (consultant(), three_rates(), bolt_launch())
    _ = (set_rate(audit, 16_000, "2026-07-01"), set_rate(audit, 10_000))
    _ = set_rate(launch, 11_000, "2026-08-31")
    request = merge_json(audit.project, launch.project)
    expect preview("/merges", request) == [(1, 0, 0, -44_000), (2, 0, 0, 31_000)]
    expect not staff.get("/projects/{audit.project}").contains("merged_into_id")

    expect staff.post("/merges", request).status() == 201
    expect prices(launch) == [9000, 11_000, 11_000]
    for change in [rate_json(audit, 1), as_preview(rate_json(audit, 1))] {
      refused = staff.post("/rate-changes", change)
      expect refused.status() == 409 and refused.text_at("code") == "merged"
    }
  })
}

test "a change needs staff, a category that isn't merged, and a rate and a day within the limits" {
  with_server(() => {
    (staff, audit, launch) = (consultant(), acme_audit(), bolt_launch())
    for (request, status) in [
      (rate_json(audit, -1), 400),
      (rate_json(audit, 100_000_001), 400),
      (rate_json(audit, 1, "1899-12-31"), 400),
      (rate_json(audit, 1, "2026-02-30"), 400),
      (rate_json(audit, 1, ""), 400),
      (rate_json(Job { ..audit, advice: 9 }, 1), 404),
      (rate_json(audit, 0, "1900-01-01"), 201),
      (rate_json(audit, 100_000_000, "9999-12-31"), 201),
    ] {
      expect staff.post("/rate-changes", request).status() == status
    }

    bo = add_contact("bo", launch.client)
    expect bo.post("/rate-changes", rate_json(launch, 1)).status() == 403
    expect bo.get("/categories/{launch.advice}/rates").status() == 403

    _ = staff.post("/merges", merge_json(audit.project, launch.project))
    refused = staff.post("/rate-changes", rate_json(audit, 1))
    expect refused.status() == 409 and refused.text_at("code") == "merged"
    expect staff.get("/categories/{audit.advice}/rates").int_at("items.0.rate_cents") == 12_000
  })
}

test "removing a rate gives its days to the one before, and credits the correction" {
  with_server(() => {
    (staff, audit) = (consultant(), summer_audit())
    _ = set_rate(audit, 15_000, "2026-07-01")
    removed = staff.post("/rate-removals", removal_json(audit, "2026-07-01"))
    expect removed.status() == 201 and removed.text_at("kind") == "rate_change"
    expect removed.int_at("credited_cents") == -15_000 and removed.int_at("charged_cents") == 12_000
    pair = staff.get("/corrections?refiling_id={removed.int_at("id")}")
    expect pair.int_at("items.size") == 2 and not pair.contains("corrects_invoice_id")
    expect total(audit.client, "billed_cents") == 24_000
      and total(audit.client, "open_cents") == 6000
    expect staff.post("/rate-removals", removal_json(audit, "2026-07-01")).status() == 404
  })
}

test "a removal needs staff, a category that isn't merged, and one of its own rates" {
  with_server(() => {
    (staff, audit, launch) = (consultant(), three_rates(), bolt_launch())
    for (request, status) in [
      (removal_json(audit, "2026-07-02"), 404),
      (removal_json(launch, "2026-07-01"), 404),
      (removal_json(Job { ..audit, advice: 9 }, "2026-07-01"), 404),
      (removal_json(audit, "1899-12-31"), 400),
      (`{"category_id":1}`, 400),
    ] {
      expect staff.post("/rate-removals", request).status() == status
    }

    request = removal_json(audit, "2026-07-01")
    expect add_contact("ann", audit.client).post("/rate-removals", request).status() == 403
    expect prices(audit) == [12_000, 15_000, 18_000]

    _ = staff.post("/merges", merge_json(audit.project, launch.project))
    refused = staff.post("/rate-removals", request)
    expect refused.status() == 409 and refused.text_at("code") == "merged"
  })
}

test "a repriced entry remembers the other side of its own move, and of no other entry's" {
  with_server(() => {
    (staff, audit, launch) = (consultant(), acme_audit(), bolt_launch())
    _ = move_entry(add_entry(audit, 60, day: "2026-06-04"), launch.project)
    _ = add_entry(launch, 60, "Compared with Acme", "2026-06-05")
    expect old_ids(set_rate(launch, 9500)) == [2, 3] and prices(launch) == [9500, 9500]

    refused = staff.patch("/entries/4", `{"notes":"from Acme"}`)
    expect refused.status() == 422 and refused.text_at("code") == "names_other_client"
    expect staff.get("/entries/5").text_at("notes") == "Compared with Acme"
    expect staff.patch("/entries/5", `{"notes":"Compared with Acme's prices"}`).status() == 200
  })
}

// Books from before rates had dates. Acme was invoiced 120.00 for an hour on 4 June. Advice was
// then edited to 150.00, and an hour on 2 July was invoiced at that.
const undated = OldBooks {
  release: :stricter_rules,
  projects: [OldProject { client: 1, name: "Audit", increment: 15, rate_cents: 15_000 }],
  entries: [
    OldEntry { project: 1, minutes: 60, rate_cents: 12_000 },
    OldEntry { project: 1, minutes: 60, day: "2026-07-02" },
  ],
}

test "old books open as they were, and their rates can be dated with no correction" {
  with_old_books(undated, () => {
    staff = consultant()
    expect staff.get("/categories/{audit_job.advice}/rates").json_at("items")
      == `[{"rate_cents":15000}]`
    expect prices(audit_job) == [12_000, 15_000]
      and staff.get("/refilings").json_at("items") == "[]"

    expect old_ids(set_rate(audit_job, 15_000, "2026-07-01")).is_empty()
    expect old_ids(set_rate(audit_job, 12_000)).is_empty()
    expect prices(audit_job) == [12_000, 15_000]
      and staff.get("/corrections").json_at("items") == "[]"
  })
}

test "an older entry keeps its rate until a change covers its day, even with the rate that's set" {
  with_old_books(undated, () => {
    expect old_ids(set_rate(audit_job, 16_000, "2026-06-05")) == [2]
    expect old_ids(set_rate(audit_job, 15_000, "2026-06-04")) == [1]
    expect prices(audit_job) == [15_000, 16_000]
      and total(audit_job.client, "billed_cents") == 31_000
  })
}

test "a removal covers only the days of the rate that it removes" {
  with_old_books(undated, () => {
    _ = set_rate(audit_job, 16_000, "2026-07-01")
    expect old_ids(consultant().post("/rate-removals", removal_json(audit_job, "2026-07-01")))
      == [3]
    expect prices(audit_job) == [12_000, 15_000]
  })
}

test "an older entry keeps its rate when it's split or combined in place, but not when it's moved" {
  with_old_books(undated, () => {
    staff = consultant()
    _ = staff.post("/splits", halves_json(1, 60, [(audit_job, ""), (audit_job, "")]))
    expect prices(audit_job) == [6000, 6000, 15_000]
    _ = staff.post("/combinations", combination_json([3, 4], audit_job, ""))
    expect prices(audit_job) == [12_000, 15_000]
      and total(audit_job.client, "billed_cents") == 27_000

    for (id, category) in [(5, audit_job.travel), (6, audit_job.advice)] {
      moved = "\{\"entries\":[\{\"id\":{id},\"category_id\":{category}}],\"project_id\":1}"
      expect staff.post("/moves", moved).status() == 201
    }

    expect prices(audit_job) == [15_000, 15_000]
  })
}
