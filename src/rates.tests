// Dated rates, and what a change to one does to the work on its days.
import keys
import server/db { Db }
import server/scenarios
import server/test_db
import ./helpers {
  Job, acme_audit, add_entry, bolt_launch, combination_json, consultant, fake_keys, halves_json,
  issue_invoice, merge_json, move_json, with_server,
}

with scenarios
with Keys, keys.KeyChecks = fake_keys()

// Sets the job's rate for advice.
fn set_rate(job: Job, rate_cents: Int, day: Str) {
  with db.Pool = db.new_pool(), Db = test_db.of_scene() {
    _ = db.execute(
      db.unchecked("insert into rate values ({job.advice}, {day}::text::date, {rate_cents})")
    )
  }
}

// What each of a job's open and billed entries costs, from the earliest.
fn prices(job: Job) -> List<Int> {
  listed = consultant().get("/entries?project_id={job.project}")
  List
    .filled_by(listed.int_at("items.size"), at => listed.int_at("items.{at}.amount_cents"))
    .reversed()
}

test "work is recorded at the rate for its day" {
  with_server(() => {
    audit = acme_audit()
    _ = (set_rate(audit, 18_000, "2099-01-01"), set_rate(audit, 15_000, "2026-07-01"))
    for day in ["1900-01-01", "2026-06-30", "2026-07-01", "2098-12-31", "9999-12-31"] {
      _ = add_entry(audit, 60, day: day)
    }

    expect prices(audit) == [12_000, 12_000, 15_000, 15_000, 18_000]
  })
}

test "work that's moved, split, combined or merged takes the destination's rate for its day" {
  launch = Job { client: 2, project: 2, advice: 3, travel: 4 }
  cases: List<(Text, Text, List<Int>)> = [
    ("/moves", move_json([1, 3], 2), [10_000, 11_000]),
    ("/splits", halves_json(1, 60, [(launch, ""), (launch, "")]), [5000, 5000]),
    ("/combinations", combination_json([1, 2], launch, ""), [20_000]),
    ("/merges", merge_json(1, 2), [10_000, 10_000, 11_000]),
  ]
  (path, request, expected) = each(cases)
  with_server(() => {
    (audit, _) = (acme_audit(), bolt_launch())
    _ = (set_rate(launch, 10_000, "2026-06-01"), set_rate(launch, 11_000, "2026-07-01"))
    for day in ["2026-06-30", "2026-06-30", "2026-07-01"] { _ = add_entry(audit, 60, day: day) }
    expect consultant().post(path, request).status() == 201
    expect prices(launch) == expected
  })
}

test "entries of two days aren't combined, and it's the days that are blamed if their rates differ" {
  with_server(() => {
    audit = acme_audit()
    _ = set_rate(audit, 15_000, "2026-07-01")
    ids = [add_entry(audit, 5, day: "2026-06-30"), add_entry(audit, 5, day: "2026-07-01")]
    expect consultant().post("/combinations", combination_json(ids, audit, "")).text_at("code")
      == "days_differ"
  })
}

test "billed work that's moved after rates have risen, and moved back, costs what was agreed" {
  with_server(() => {
    (staff, audit, launch) = (consultant(), acme_audit(), bolt_launch())
    _ = (add_entry(audit, 50, day: "2026-06-04"), issue_invoice(audit.client))
    _ = (set_rate(audit, 15_000, "2026-07-01"), set_rate(launch, 11_000, "2026-07-01"))

    moved = staff.post("/moves", move_json([1], launch.project))
    expect moved.int_at("credited_cents") == -12_000 and moved.int_at("charged_cents") == 7200
    back = staff.post("/moves", move_json([2], audit.project))
    expect back.int_at("credited_cents") == -7200 and back.int_at("charged_cents") == 12_000
  })
}

test "a category's rates are listed from the earliest, a page at a time" {
  with_server(() => {
    (staff, audit) = (consultant(), acme_audit())
    _ = (set_rate(audit, 18_000, "2099-01-01"), set_rate(audit, 15_000, "2026-07-01"))
    path = "/categories/{audit.advice}/rates"
    rates = [
      `{"rate_cents":12000}`,
      `{"rate_cents":15000,"starts_on":"2026-07-01"}`,
      `{"rate_cents":18000,"starts_on":"2099-01-01"}`,
    ]
    expect staff.get(path).json_at("items") == "[{rates.join(",")}]"

    var page = staff.get("{path}?limit=1")
    for at, rate in rates {
      if at > 0 {
        page = staff.get("{path}?limit=1&after={page.text_at("next")}")
      }

      expect page.json_at("items") == "[{rate}]"
    }

    expect not page.contains(`"next":"`)
    expect staff.get("/categories/{audit.travel}/rates").json_at("items") == `[{"rate_cents":6000}]`
    expect staff.get("/categories/9/rates").status() == 404
  })
}

test "a category shows today's rate, which changes at midnight UTC" {
  with_server(() => {
    (staff, audit) = (consultant(), acme_audit())
    path = "/projects/{audit.project}/categories"
    _ = (set_rate(audit, 18_000, "2027-03-02"), set_rate(audit, 15_000, "2026-07-01"))

    // A scene begins on 2027-03-01, just after 09:00.
    scenarios.move_clock(14h + 55m)
    expect staff.get(path).int_at("items.0.rate_cents") == 15_000
    expect staff.get(path).int_at("items.1.rate_cents") == 6000
    scenarios.move_clock(5m)
    expect staff.get(path).int_at("items.0.rate_cents") == 18_000
    expect staff.patch("/categories/{audit.advice}", `{"name":"Counsel"}`).body
      == `{"id":1,"project_id":1,"name":"Counsel","rate_cents":18000}`
    expect staff.patch("/categories/9", `{"name":"Counsel"}`).status() == 404
  })
}
