import keys
import server/scenarios
import ./helpers { add_category, add_client, add_project, consultant, fake_keys, with_server }

with scenarios
with Keys, keys.KeyChecks = fake_keys()

test "a project belongs to a client, and has its own rounding" {
  with_server(() => {
    (staff, acme, bolt) = (consultant(), add_client("Acme"), add_client("Bolt"))
    (audit, _) = (add_project(acme, "Audit", 15), add_project(bolt, "Audit"))
    expect staff.get("/projects?client_id={acme}").int_at("items.size") == 1
    expect staff.patch("/projects/{audit}", `{"rounding":"down"}`).status() == 200
    expect staff.get("/projects/{audit}").body
      == `{"id":1,"client_id":1,"name":"Audit","increment_minutes":15,"rounding":"down"}`

    expect staff.post("/projects", `{"client_id":1,"name":"Audit"}`).status() == 409
    expect staff.post("/projects", `{"client_id":3,"name":"Tax"}`).status() == 404
    expect staff.patch("/projects/{audit}", `{"increment_minutes":0}`).status() == 400
  })
}

test "a project's categories differ by more than their case" {
  with_server(() => {
    (staff, audit) = (consultant(), add_project(add_client("Acme"), "Audit"))
    path = "/projects/{audit}/categories"
    (_, travel) = (add_category(audit, "Advice", 12_000), add_category(audit, "Travel", 6000))
    expect staff.post(path, `{"name":"ADVICE ","rate_cents":1}`).status() == 409
    expect staff.patch("/categories/{travel}", `{"name":"advice"}`).status() == 409
    expect staff.patch("/categories/{travel}", `{"rate_cents":-1}`).status() == 400
    expect staff.patch("/categories/{travel}", `{"rate_cents":7000}`).status() == 400
    expect staff.patch("/categories/{travel}", `{"name":"Trips"}`).status() == 200
    expect staff.get(path).json_at("items.1")
      == `{"id":2,"project_id":1,"name":"Trips","rate_cents":6000}`
  })
}
