// What the scenes share. A scene runs the real server beside an empty database, on a simulated
// network and clock.
import json
import keys { FakeKeys }
import sql
import server/db { Db, Schema }
import server/scenarios { Reply, TestClient, as_user }
import server/test_db
import ./database
import ./main

const admin_token: Str = "the consultant's token for tests"

// The test database accepts any client, so its password is empty.
pub fn fake_keys() -> FakeKeys {
  FakeKeys.with_keys([("DATABASE_URL", "".bytes), ("ADMIN_TOKEN", admin_token.bytes)])
}

pub fn with_server(scene: fn()) { test_db.run(main.main, database.Migrations.steps, scene) }

// Each table's ids start in a range of their own, so an id can only be of one thing.
pub fn with_distinct_ids(scene: fn()) {
  inserts: List<Sql> = [
    """
      select setval('client_id_seq', 10000), setval('account_id_seq', 20000),
        setval('project_id_seq', 30000), setval('category_id_seq', 40000),
        setval('entry_id_seq', 50000), setval('line_id_seq', 60000),
        setval('refiling_id_seq', 70000), setval('replacement_id_seq', 80000)
      """,
  ]
  test_db.run(main.main, database.Migrations.steps, inserts: inserts, scene)
}

// Takes the turn to change the books, as a large merge would, and keeps it for this long. A
// transaction can't sleep, so it passes the time in round trips.
pub fn keep_the_turn(time: Duration) {
  until = Clock.now() + time
  with db.Pool = db.new_pool(), Db = test_db.of_scene() {
    db.transaction(tx => {
      while Clock.now() < until {
        _ = tx.one<Int>(db.unchecked("select id from turn for update"))
      }
    })
  }
}

pub fn with_token(name: Str, token: Str) -> TestClient {
  as_user(name).with_header("authorization", "Bearer {token}")
}

pub fn consultant() -> TestClient { with_token("consultant", admin_token) }

pub fn created_id(reply: Reply) -> Int {
  expect reply.status() == 201
  reply.int_at("id")
}

pub fn add_client(name: Str) -> Int {
  created_id(consultant().post("/clients", json.object().put("name", name).finish()))
}

fn signed_in(name: Str, account: Str) -> TestClient {
  id = created_id(consultant().post("/accounts", account))
  with_token(name, consultant().post("/accounts/{id}/token", "").text_at("token"))
}

pub fn add_bookkeeper() -> TestClient {
  signed_in("bookkeeper", `{"name":"Bookkeeper","role":"bookkeeper"}`)
}

// Someone who works for this client.
pub fn add_contact(name: Str, client_id: Int) -> TestClient {
  account = json.object().put("name", name).put("role", "client").put("client_id", client_id)
  signed_in(name, account.finish())
}

pub fn add_project(client_id: Int, name: Str, increment: Int = 1, rounding: Str = "up") -> Int {
  project = json.object()
    .put("client_id", client_id)
    .put("name", name)
    .put("increment_minutes", increment)
    .put("rounding", rounding)
  created_id(consultant().post("/projects", project.finish()))
}

pub fn add_category(project_id: Int, name: Str, rate_cents: Int) -> Int {
  category = json.object().put("name", name).put("rate_cents", rate_cents)
  created_id(consultant().post("/projects/{project_id}/categories", category.finish()))
}

// A client's project, and two of its categories.
pub data Job { client: Int, project: Int, advice: Int, travel: Int }

// Travel costs half as much as advice.
pub fn add_job(client: Int, name: Str, rate_cents: Int, increment: Int, rounding: Str) -> Job {
  project = add_project(client, name, increment, rounding)
  advice = add_category(project, "Advice", rate_cents)
  Job { client, project, advice, travel: add_category(project, "Travel", rate_cents / 2) }
}

// Asks for a rate for the job's advice. With no day, that's its first rate.
pub fn rate_json(job: Job, rate_cents: Int, day: Str? = none) -> Text {
  change = json.object().put("category_id", job.advice).put("rate_cents", rate_cents)
  if day is some(start) { change.put("starts_on", start).finish() } else { change.finish() }
}

// Returns the refiling.
pub fn set_rate(job: Job, rate_cents: Int, day: Str? = none) -> Reply {
  changed = consultant().post("/rate-changes", rate_json(job, rate_cents, day))
  expect changed.status() == 201
  changed
}

pub fn removal_json(job: Job, day: Str) -> Text {
  json.object().put("category_id", job.advice).put("starts_on", day).finish()
}

pub fn as_preview(request: Str) -> Text { "\{\"preview\":true,{request[1..]}" }

pub fn with_reason(request: Str, reason: Str) -> Text {
  "\{\"reason\":{json.quote(reason)},{request[1..]}"
}

// Returns the refiling.
pub fn refile(path: Str, request: Str, reason: Str) -> Reply {
  refiled = consultant().post(path, with_reason(request, reason))
  expect refiled.status() == 201
  refiled
}

// The amount and reason of each correction that the reader is shown for a client, from the
// earliest. The list and the statement have to agree.
pub fn explained(reader: TestClient, client_id: Int) -> List<(Int, Text?)> {
  items = reader.get("/corrections?client_id={client_id}").json_at("items")
  expect reader.get("/statement?client_id={client_id}").json_at("corrections.items") == items
  expect not items.contains(`"reason":null`)
  json.decode<List<Explained>>(items).reversed().map(item => (item.amount_cents, item.reason))
}

data Explained is json.Json { amount_cents: Int, reason: Text? }

// Each client's id, credit, charge and change in open work.
pub fn preview(path: Str, request: Str) -> List<(Int, Int, Int, Int)> {
  reply = consultant().post(path, as_preview(request))
  expect reply.status() == 200
  List.filled_by(reply.int_at("clients.size"), at => {
    (
      reply.int_at("clients.{at}.client_id"),
      reply.int_at("clients.{at}.credited_cents"),
      reply.int_at("clients.{at}.charged_cents"),
      reply.int_at("clients.{at}.open_change_cents"),
    )
  })
}

// Acme pays 120.00 an hour, rounded up to 15 minutes.
pub fn acme_audit() -> Job { add_job(add_client("Acme"), "Audit", 12_000, 15, "up") }

// Bolt pays 90.00 an hour, to the nearest 6 minutes.
pub fn bolt_launch() -> Job { add_job(add_client("Bolt"), "Launch", 9000, 6, "nearest") }

// What those two return if they're the first jobs to be added, in that order. They're for requests
// that are written before the server starts.
pub const audit_job = Job { client: 1, project: 1, advice: 1, travel: 2 }
pub const launch_job = Job { client: 2, project: 2, advice: 3, travel: 4 }

pub fn entry_json(job: Job, minutes: Int, notes: Str = "", day: Str = "2027-02-01") -> Text {
  json.object()
    .put("project_id", job.project)
    .put("category_id", job.advice)
    .put("worked_on", day)
    .put("minutes", minutes)
    .put("notes", notes)
    .finish()
}

// Records time spent on advice.
pub fn add_entry(job: Job, minutes: Int, notes: Str = "", day: Str = "2027-02-01") -> Int {
  created_id(consultant().post("/entries", entry_json(job, minutes, notes, day)))
}

pub fn issue_invoice(client_id: Int) -> Int {
  created_id(consultant().post("/invoices", json.object().put("client_id", client_id).finish()))
}

// One of the totals on a client's statement.
pub fn total(client_id: Int, name: Str) -> Int {
  consultant().get("/statement?client_id={client_id}").int_at("totals.{name}")
}

// Acme has been invoiced 120.00 for entry 1, which is 50 minutes in Audit. The scene gets Audit,
// Tax, and those who read Acme's corrections: Acme first, and then staff.
pub fn with_invoiced_audit(scene: fn(Job, Job, List<TestClient>)) {
  with_server(() => {
    audit = acme_audit()
    tax = add_job(audit.client, "Tax", 9000, 6, "nearest")
    notes = "Drafted the redundancy plan for the Leeds warehouse staff"
    _ = (add_entry(audit, 50, notes, "2026-06-04"), issue_invoice(audit.client))
    scene(audit, tax, [add_contact("ann", audit.client), consultant(), add_bookkeeper()])
  })
}

pub fn move_json(entry_ids: [Int], project_id: Int) -> Text {
  entries = entry_ids.map(id => "\{\"id\":{id}}").join(",")
  "\{\"entries\":[{entries}],\"project_id\":{project_id}}"
}

// Returns the id of the entry that takes its place.
pub fn move_entry(entry_id: Int, project_id: Int) -> Int {
  moved = consultant().post("/moves", move_json([entry_id], project_id))
  expect moved.status() == 201
  moved.int_at("replacements.0.new_entry_ids.0")
}

pub fn merge_json(project_id: Int, into_project_id: Int) -> Text {
  json.object().put("project_id", project_id).put("into_project_id", into_project_id).finish()
}

// Splits an entry in half, into each job's advice, with those notes.
pub fn halves_json(entry_id: Int, minutes: Int, halves: [(Job, Str)]) -> Text {
  parts = halves.map(((job, notes)) => {
    json.object()
      .put("minutes", minutes / 2)
      .put("notes", notes)
      .put("project_id", job.project)
      .put("category_id", job.advice)
      .finish()
  })

  "\{\"entry_id\":{entry_id},\"parts\":[{parts.join(",")}]}"
}

// Splits an entry of 50 minutes in place, into 20 and 30.
pub fn split_json(entry_id: Int) -> Text {
  parts = `[{"minutes":20,"notes":""},{"minutes":30,"notes":""}]`
  "\{\"entry_id\":{entry_id},\"parts\":{parts}}"
}

// Combines entries into a job's advice.
pub fn combination_json(entry_ids: [Int], job: Job, notes: Str) -> Text {
  json.object()
    .put("entry_ids", entry_ids)
    .put("project_id", job.project)
    .put("category_id", job.advice)
    .put("notes", notes)
    .finish()
}

// Returns a second consultant, whose account is 2.
pub fn prepare_every_write() -> TestClient {
  _ = created_id(consultant().post("/accounts", `{"name":"Partner","role":"consultant"}`))
  partner = with_token("partner", consultant().post("/accounts/2/token", "").text_at("token"))
  (audit, _, _) = (acme_audit(), bolt_launch(), add_bookkeeper())
  _ = (set_rate(audit, 15_000, "2026-07-01"), add_entry(audit, 50), add_entry(audit, 10))
  partner
}

// A valid request for each route that writes, after `prepare_every_write`.
pub fn every_write() -> List<(Text, Text, Text)> {
  [
    ("POST", "/accounts", `{"name":"Me again","role":"consultant"}`),
    ("POST", "/accounts/2/token", "\{}"),
    ("DELETE", "/accounts/3/token", "\{}"),
    ("POST", "/clients", `{"name":"Cove"}`),
    ("PATCH", "/clients/1", `{"name":"Apex"}`),
    ("POST", "/projects", `{"client_id":1,"name":"Tax"}`),
    ("PATCH", "/projects/1", `{"name":"Tax"}`),
    ("POST", "/projects/1/categories", `{"name":"Filing","rate_cents":1}`),
    ("PATCH", "/categories/1", `{"name":"Counsel"}`),
    ("POST", "/rate-changes", rate_json(audit_job, 1, "2027-01-01")),
    ("POST", "/rate-removals", removal_json(audit_job, "2026-07-01")),
    ("POST", "/entries", entry_json(audit_job, 5)),
    ("PATCH", "/entries/1", `{"notes":"Call"}`),
    ("DELETE", "/entries/1", "\{}"),
    ("POST", "/invoices", `{"client_id":1}`),
    ("POST", "/moves", move_json([1], 2)),
    ("POST", "/splits", halves_json(1, 50, [(audit_job, ""), (audit_job, "")])),
    ("POST", "/combinations", combination_json([1, 2], audit_job, "")),
    ("POST", "/merges", merge_json(1, 2)),
  ]
}
