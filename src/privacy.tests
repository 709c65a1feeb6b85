// Tries every route, including any that are added later, as a client who shouldn't get through.
import json
import keys
import server/access_test { Customer }
import server/request_search
import server/scenarios { Reply, TestClient }
import server/two_worlds
import ./helpers {
  Job, acme_audit, add_bookkeeper, add_client, add_contact, add_entry, add_job, combination_json,
  consultant, created_id, fake_keys, halves_json, issue_invoice, merge_json, move_entry, move_json,
  rate_json, removal_json, set_rate, with_distinct_ids, with_server,
}

with scenarios
with Keys, keys.KeyChecks = fake_keys()

// Gives a client open and invoiced work, and each kind of refiling between their own projects.
fn set_up_client(name: Str) -> Customer {
  (staff, client) = (consultant(), add_client(name))
  contact = add_contact(name, client)
  first = add_job(client, "{name} first", 12_000, 15, "up")
  second = add_job(client, "{name} second", 9000, 6, "nearest")
  ids = [10, 20, 30, 40].map(minutes => add_entry(first, minutes, "{name} {minutes}"))
  _ = issue_invoice(client)
  _ = move_entry(ids[0], second.project)
  halves = `[{"minutes":10,"notes":""},{"minutes":10,"notes":""}]`
  _ = staff.post("/splits", "\{\"entry_id\":{ids[1]},\"parts\":{halves}}")
  combination = json.object().put("entry_ids", ids[2..]).put("project_id", first.project)
  _ = staff.post("/combinations", combination.put("notes", name).finish())
  mapping = "\{\"from_id\":{first.travel},\"to_id\":{second.advice}}"
  merge = merge_json(first.project, second.project).replace("}", ",\"category_map\":[{mapping}]}")
  _ = created_id(staff.post("/merges", merge))
  _ = staff.post("/accounts", json.object().put("name", name).put("role", "consultant").finish())
  _ = staff.delete("/entries/{add_entry(second, 4, name)}")
  _ = add_entry(second, 5, name)
  _ = staff.post("/invoices", "\{\"client_id\":{client},\"through\":\"2027-02-28\"}")
  _ = (set_rate(second, 9500, "2027-01-01"), set_rate(second, 9900, "2027-02-01"))
  _ = created_id(staff.post("/rate-removals", removal_json(second, "2027-02-01")))
  _ = staff.patch("/entries/{add_entry(second, 6)}", json.object().put("notes", name).finish())
  for list in ["/entries", "/invoices", "/corrections"] {
    _ = contact.get("{list}?after={contact.get("{list}?limit=1").text_at("next")}")
  }

  Customer {
    people: [contact],
    staff: [staff, add_bookkeeper()],
    staff_only: [
      "/accounts/*",
      "/clients/*",
      "/projects/*",
      "/categories/*",
      "/refilings/*",
      "POST /entries",
      "PATCH /entries/:id",
      "DELETE /entries/:id",
      "POST /invoices",
      "/moves",
      "/splits",
      "/combinations",
      "/merges",
      "/rate-changes",
      "/rate-removals",
    ],
    refused: [(contact, "POST PUT PATCH DELETE /*")],
  }
}

test "each route keeps clients apart" {
  set_time_limit(5m)
  access_test.run(with_server, set_up_client)
}

// A search takes about 30 seconds, so only a few of the 128 seeds are tried. It needs distinct ids
// to tell which reply each came from, or it can't repeat a refiling on new entries.
type Seed = u8 where it < 6

test "no request gets a 500, or breaks one of the database's rules" (seed: Seed) {
  set_time_limit(5m)
  request_search.run(with_distinct_ids, seed, set_up_client, requests: 150)
}

// Gives the other side all of its names and notes. Invoiced work then moves both ways, and its
// project is folded into Acme's, where it's all repriced.
fn trade_work_with(name: Str, audit: Job) -> Reply {
  staff = consultant()
  other = add_job(add_client(name), "{name} project", 9000, 6, "nearest")
  _ = staff.patch("/clients/{other.client}", json.object().put("notes", name).finish())
  (theirs, misfiled) = (add_entry(other, 20, name), add_entry(audit, 30, name))
  _ = (add_entry(other, 40, name), issue_invoice(other.client), issue_invoice(audit.client))
  _ = (add_entry(other, 50, name), move_entry(theirs, audit.project))
  moved = move_entry(misfiled, other.project)
  expect staff.patch("/entries/{moved}", json.object().put("notes", name).finish()).status() == 200
  _ = staff.patch("/categories/{other.advice}", json.object().put("name", name).finish())

  merged = staff.post(
    "/merges",
    """
      \{"project_id":{other.project},"into_project_id":{audit.project},"reason":"{name}",
        "category_map":[\{"from_id":{other.advice},"to_id":{audit.advice}}]}
      """,
  )
  expect merged.status() == 201
  repriced = rate_json(audit, 15_000).replace("}", ",\"reason\":\"{name}\"}")
  expect staff.post("/rate-changes", repriced).int_at("replacements.size") == 4
  merged
}

test "a client is sent the same bytes whatever the other side's names and notes are" {
  set_time_limit(5m)
  two_worlds.run(with_server, worlds => {
    audit = acme_audit()
    ann = add_contact("ann", audit.client)
    _ = worlds.secretly_either(
      owner: consultant(),
      outsiders: [ann],
      () => trade_work_with("Bolt", audit),
      () => trade_work_with("Cove Holdings", audit),
    )
    try_staff_writes(ann, audit)
    worlds.also_get(["/entries?status=replaced"])
  })
}

// Entries of each client are split between the two, and then one of each client's is combined into
// each. All of the other side's names and notes are `name`, as are the notes of what's replaced.
fn share_work_with(name: Str, audit: Job, is_billed: Bool) -> Reply {
  staff = consultant()
  other = add_job(add_client(name), "{name} project", 9000, 6, "nearest")
  _ = staff.patch("/categories/{other.advice}", json.object().put("name", name).finish())
  ids = [audit, other, audit, other, audit, other].map(job => add_entry(job, 40, name))
  if is_billed {
    _ = (issue_invoice(other.client), issue_invoice(audit.client))
  }

  _ = created_id(staff.post("/splits", halves_json(ids[0], 40, [(audit, "Kept"), (other, name)])))
  _ = created_id(staff.post("/splits", halves_json(ids[1], 40, [(other, name), (audit, "")])))
  _ = created_id(staff.post("/combinations", combination_json([ids[2], ids[3]], other, name)))
  combined = staff.post("/combinations", combination_json([ids[5], ids[4]], audit, ""))
  expect combined.status() == 201
  combined
}

test "a client is sent the same bytes after splits and combinations that cross clients" {
  set_time_limit(5m)
  is_billed = each(false, true)
  two_worlds.run(with_server, worlds => {
    audit = acme_audit()
    ann = add_contact("ann", audit.client)
    _ = worlds.secretly_either(
      owner: consultant(),
      outsiders: [ann],
      () => share_work_with("Bolt", audit, is_billed),
      () => share_work_with("Cove Holdings", audit, is_billed),
    )
    try_staff_writes(ann, audit)
    worlds.also_get(["/entries?status=replaced"])
  })
}

// two_worlds can't make these requests up. In each scene, entry 1 or 2 is the other side's.
fn try_staff_writes(contact: TestClient, job: Job) {
  for id in [1, 2] {
    expect contact.post("/splits", halves_json(id, 40, [(job, ""), (job, "")])).status() == 403
    expect contact.post("/moves", move_json([id], job.project)).status() == 403
    expect contact.patch("/entries/{id}", `{"notes":""}`).status() == 403
    expect contact.delete("/entries/{id}").status() == 403
  }

  expect contact.post("/combinations", combination_json([1, 2], job, "")).status() == 403
  expect contact.post("/rate-removals", removal_json(job, "2027-02-01")).status() == 403
}
