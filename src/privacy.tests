// Tries every route, including any that are added later, as a client who shouldn't get through.
import json
import keys
import server/access_test { Customer }
import server/request_search
import server/scenarios { Reply }
import server/two_worlds
import ./helpers {
  Job, acme_audit, add_bookkeeper, add_client, add_contact, add_entry, add_job, bolt_launch,
  consultant, fake_keys, issue_invoice, merge_json, move_entry, move_json, with_server,
}

with scenarios
with Keys, keys.KeyChecks = fake_keys()

// Gives a client open and invoiced work, and each kind of refiling between their own projects.
fn set_up_client(name: Str) -> Customer {
  (staff, client) = (consultant(), add_client(name))
  contact = add_contact(name, client)
  first = add_job(client, "{name} first", 12_000, 15, "up")
  second = add_job(client, "{name} second", 9000, 6, "nearest")
  ids = [10, 20, 30, 40].map(minutes => add_entry(first, minutes, "{name} {minutes}"))
  _ = issue_invoice(client)
  _ = move_entry(ids[0], second.project)
  halves = `[{"minutes":10,"notes":""},{"minutes":10,"notes":""}]`
  _ = staff.post("/splits", "\{\"entry_id\":{ids[1]},\"parts\":{halves}}")
  combination = json.object().put("entry_ids", ids[2..]).put("project_id", first.project)
  _ = staff.post("/combinations", combination.put("notes", name).finish())
  _ = staff.post("/merges", merge_json(first.project, second.project))
  _ = add_entry(second, 5, name)
  _ = staff.post("/invoices", "\{\"client_id\":{client},\"through\":\"2027-02-28\"}")
  _ = add_entry(second, 6, name)
  for list in ["/entries", "/invoices", "/corrections"] {
    _ = contact.get("{list}?after={contact.get("{list}?limit=1").text_at("next")}")
  }

  Customer {
    people: [contact],
    staff: [staff, add_bookkeeper()],
    staff_only: [
      "/accounts/*",
      "/clients/*",
      "/projects/*",
      "/categories/*",
      "/refilings/*",
      "POST /entries",
      "PATCH /entries/:id",
      "DELETE /entries/:id",
      "POST /invoices",
      "/moves",
      "/splits",
      "/combinations",
      "/merges",
    ],
    refused: [(contact, "POST PUT PATCH DELETE /*")],
  }
}

test "each route keeps clients apart" {
  set_time_limit(5m)
  access_test.run(with_server, set_up_client)
}

// A search takes about 40 seconds, so only a few of the 128 seeds are tried.
type Seed = u8 where it < 6

test "no request gets a 500, or breaks one of the database's rules" (seed: Seed) {
  set_time_limit(5m)
  request_search.run(with_server, seed, set_up_client, requests: 150)
}

// Gives the other side all of its names and notes. Invoiced work then moves both ways, and its
// project is folded into Acme's.
fn trade_work_with(name: Str, audit: Job) -> Reply {
  staff = consultant()
  other = add_job(add_client(name), "{name} project", 9000, 6, "nearest")
  _ = staff.patch("/clients/{other.client}", json.object().put("notes", name).finish())
  (theirs, misfiled) = (add_entry(other, 20, name), add_entry(audit, 30, name))
  _ = (add_entry(other, 40, name), issue_invoice(other.client), issue_invoice(audit.client))
  _ = (add_entry(other, 50, name), move_entry(theirs, audit.project))
  moved = move_entry(misfiled, other.project)
  expect staff.patch("/entries/{moved}", json.object().put("notes", name).finish()).status() == 200
  _ = staff.patch("/categories/{other.advice}", json.object().put("name", name).finish())

  merged = staff.post(
    "/merges",
    """
      \{"project_id":{other.project},"into_project_id":{audit.project},"reason":"{name}",
        "category_map":[\{"from_id":{other.advice},"to_id":{audit.advice}}]}
      """,
  )
  expect merged.status() == 201
  merged
}

test "a client is sent the same bytes whatever the other side's names and notes are" {
  set_time_limit(5m)
  two_worlds.run(with_server, worlds => {
    audit = acme_audit()
    _ = worlds.secretly_either(
      owner: consultant(),
      outsiders: [add_contact("ann", audit.client)],
      () => trade_work_with("Bolt", audit),
      () => trade_work_with("Cove Holdings", audit),
    )
    worlds.also_get(["/entries?status=replaced"])
  })
}
