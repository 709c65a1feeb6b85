import keys
import server/scenarios
import server/test_db
import ./helpers {
  acme_audit, add_contact, add_entry, as_preview, audit_job, bolt_launch, combination_json,
  consultant, fake_keys, halves_json, issue_invoice, launch_job, merge_json, move_json, preview,
  rate_json, removal_json, set_rate, with_server,
}

with scenarios
with Keys, keys.KeyChecks = fake_keys()

// Every row that a refiling could write, and the ids that it could use up.
fn books() -> List<List<Text?>> {
  test_db.rows("""
    select project::text from project union all select category::text from category
    union all select rate::text from rate union all select entry::text from entry
    union all select line::text from line union all select refiling::text from refiling
    union all select replacement::text from replacement
    union all select sequencename || last_value from pg_sequences
    order by 1
    """)
}

// Acme's entries 1 and 2 are billed, at 120.00 and 30.00, and entry 3 is open, at 75.00.
fn with_books(scene: fn()) {
  with_server(() => {
    _ = (acme_audit(), bolt_launch(), set_rate(audit_job, 15_000, "2027-02-02"))
    _ = (add_entry(audit_job, 50), add_entry(audit_job, 10), issue_invoice(audit_job.client))
    _ = add_entry(audit_job, 20, day: "2027-02-02")
    scene()
  })
}

test "each kind of refiling can be previewed by staff, which changes nothing" {
  cases: List<(Text, Text, List<(Int, Int, Int, Int)>)> = [
    ("/moves", move_json([3, 1], 2), [(1, -12_000, 0, -7500), (2, 0, 7200, 2700)]),
    (
      "/splits",
      halves_json(3, 20, [(launch_job, ""), (audit_job, "")]),
      [(1, 0, 0, -3750), (2, 0, 0, 1800)],
    ),
    ("/combinations", combination_json([1, 2], audit_job, ""), [(1, -15_000, 12_000, 0)]),
    ("/merges", merge_json(1, 2), [(1, -15_000, 0, -7500), (2, 0, 9000, 2700)]),
    ("/merges", merge_json(2, 1), []),
    ("/rate-changes", rate_json(audit_job, 0), [(1, -15_000, 0, 0)]),
    ("/rate-changes", rate_json(audit_job, 1, "2099-01-01"), []),
    ("/rate-removals", removal_json(audit_job, "2027-02-02"), [(1, 0, 0, -1500)]),
  ]
  (path, request, expected) = each(cases)
  with_books(() => {
    ann = add_contact("ann", audit_job.client)
    earlier = books()
    expect preview(path, request) == expected
    expect ann.post(path, as_preview(request)).status() == 403
    expect books() == earlier
    expect consultant().post(path, as_preview(request).replace("true", "false")).status() == 201
  })
}

test "a preview lists clients by id, even those whose figures don't change" {
  with_server(() => {
    _ = (acme_audit(), bolt_launch(), set_rate(audit_job, 0), set_rate(launch_job, 0))
    expect preview("/moves", move_json([add_entry(launch_job, 5)], 1))
      == [(1, 0, 0, 0), (2, 0, 0, 0)]
  })
}

test "a preview is refused just as the real request is" {
  cases: List<(Text, Text, Int)> = [
    ("/moves", move_json([9], 2), 404),
    ("/moves", move_json([1], 1), 409),
    ("/moves", move_json([1, 1], 2), 400),
    ("/splits", halves_json(1, 40, [(audit_job, ""), (audit_job, "")]), 422),
    ("/splits", halves_json(1, 50, [(audit_job, ""), (launch_job, "from Acme")]), 422),
    ("/splits", halves_json(1, 50, [(audit_job, ""), (audit_job, "a\0b")]), 400),
    ("/combinations", combination_json([1, 3], audit_job, ""), 422),
    ("/merges", merge_json(1, 1), 400),
    ("/rate-changes", `{"category_id":1,"rate_cents":1,"reason":"\u0000"}`, 400),
    ("/rate-changes", rate_json(audit_job, -1), 400),
    ("/rate-removals", removal_json(audit_job, "2027-02-03"), 404),
  ]
  with_books(() => {
    for (path, request, status) in cases {
      refused = consultant().post(path, as_preview(request))
      expect refused.status() == status and refused.body == consultant().post(path, request).body
    }
  })
}

test "a preview doesn't use up an idempotency key, and the real request is still made once" {
  with_books(() => {
    (staff, request) = (consultant().with_header("idempotency-key", "k"), move_json([1], 2))
    expect staff.post("/moves", as_preview(request)).status() == 200
    moved = staff.post("/moves", request)
    repeated = staff.post("/moves", request)
    expect moved.status() == 201 and repeated.status() == 201 and repeated.body == moved.body
  })
}

test "a preview shows that each part of a split is rounded by itself" {
  with_server(() => {
    _ = (add_entry(acme_audit(), 30, day: "2026-06-04"), issue_invoice(audit_job.client))
    part = `{"minutes":10,"notes":""}`
    expect preview("/splits", "\{\"entry_id\":1,\"parts\":[{part},{part},{part}]}")
      == [(1, -6000, 9000, 0)]
    short = consultant().post("/splits", as_preview("\{\"entry_id\":1,\"parts\":[{part},{part}]}"))
    expect short.status() == 422 and short.text_at("code") == "minutes_differ"
    expect consultant().get("/corrections").json_at("items") == "[]"
  })
}
