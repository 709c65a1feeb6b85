// Reasons that might give away the other side of a move.
import json
import keys
import server/scenarios { TestClient }
import ./helpers {
  Job, acme_audit, add_client, add_contact, add_entry, add_job, combination_json, consultant,
  explained, fake_keys, halves_json, issue_invoice, merge_json, move_entry, move_json, rate_json,
  refile, removal_json, set_rate, with_server,
}

with scenarios
with Keys, keys.KeyChecks = fake_keys()

data Pair { audit: Job, launch: Job, ann: TestClient, bo: TestClient }

// Entries 1 and 2 are Acme's, and 3 is Bolt's. Each is 40 minutes, and has been invoiced.
fn with_pair(scene: fn(Pair)) {
  with_server(() => {
    audit = acme_audit()
    launch = add_job(add_client("Bolt Holdings Ltd"), "Launch", 9000, 6, "nearest")
    change_client(launch, "notes", "Slow to pay")
    _ = (add_entry(audit, 40, "Secret merger"), add_entry(audit, 40, "Year end"))
    _ = add_entry(launch, 40, "New factory")
    _ = (issue_invoice(audit.client), issue_invoice(launch.client))
    (ann, bo) = (add_contact("ann", audit.client), add_contact("bo", launch.client))
    scene(Pair { audit, launch, ann, bo })
  })
}

fn change_client(job: Job, field: Str, value: Str) {
  change = json.object().put(field, value).finish()
  expect consultant().patch("/clients/{job.client}", change).status() == 200
}

// Whether the contact is shown the reason on their latest correction, where staff always are.
fn reads(contact: TestClient, job: Job, reason: Str) -> Bool {
  (amount, kept) = explained(consultant(), job.client).last() else panic("it has no correction")
  shown = explained(contact, job.client).last()
  expect kept == reason and (shown == (amount, kept) or shown == (amount, none))
  shown == (amount, kept)
}

fn Pair.readers(self, reason: Str) -> (Bool, Bool) {
  (reads(@ann, @audit, reason), reads(@bo, @launch, reason))
}

test "a reason for crossing clients is kept from just those to whom it gives something away" {
  (reason, at_acme, at_bolt) = each(
    ("Filed under the wrong client", true, true),
    ("This was BOLT's work", false, true),
    ("Not Acme's", true, false),
    ("From Acme to Bolt Holdings Ltd", false, false),
    ("They're slow to pay", false, true),
    ("It was about the secret merger", false, false),
  )
  kind = each(0..4)
  with_pair(pair => {
    Pair { audit, launch, .. } = pair
    (path, request) = [
      ("/moves", move_json([1], launch.project)),
      ("/splits", halves_json(1, 40, [(audit, ""), (launch, "")])),
      ("/combinations", combination_json([3, 1], audit, "")),
      ("/merges", merge_json(audit.project, launch.project)),
    ][kind]
    _ = refile(path, request, reason)
    expect pair.readers(reason) == (at_acme, at_bolt)
  })
}

test "only their own client reads a reason that quotes notes which didn't cross" {
  (reason, at_acme, at_bolt) =
    each(("Not for the year end", true, false), ("Goes with the new factory", false, true))
  with_pair(pair => {
    _ = refile("/moves", move_json([1], pair.launch.project), reason)
    expect pair.readers(reason) == (at_acme, at_bolt)
  })
}

test "a reason doesn't pass on the notes of the other side's new entry" {
  reason = "Part of the site visit"
  with_pair(pair => {
    request = `{"entries":[{"id":1,"notes":"Site visit"}],"project_id":2}`
    _ = refile("/moves", request, reason)
    expect pair.readers(reason) == (false, true)
  })
}

test "a later reason within one client doesn't give away an earlier move" {
  (reason, is_shown) =
    each(("Rate agreed", true), ("As for Acme", false), ("For the secret merger", false))
  kind = each(0..3)
  with_pair(pair => {
    launch = pair.launch
    _ = (move_entry(1, launch.project), set_rate(launch, 9900, "2027-01-01"))
    (path, request) = [
      ("/rate-changes", rate_json(launch, 100, "2027-01-02")),
      ("/rate-removals", removal_json(launch, "2027-01-01")),
      ("/splits", halves_json(6, 40, [(launch, ""), (launch, "")])),
    ][kind]
    _ = refile(path, request, reason)
    expect reads(pair.bo, launch, reason) == is_shown
  })
}

test "the client who lost the work isn't told where it went by a reason for their other work" {
  (reason, is_shown) =
    each(("Now that Bolt's hours are out", false), ("Acme's year end, as at Cove", true))
  with_pair(pair => {
    _ = (move_entry(1, pair.launch.project), add_client("Cove"))
    _ = refile("/rate-changes", rate_json(pair.audit, 100), reason)
    expect reads(pair.ann, pair.audit, reason) == is_shown
  })
}

test "work that's passed along doesn't give away its first client" {
  reason = each("First booked to Acme", "The secret merger")
  with_pair(pair => {
    review = add_job(add_client("Cove"), "Review", 100, 1, "up")
    _ = refile("/moves", move_json([move_entry(1, pair.launch.project)], review.project), reason)
    expect not reads(add_contact("cy", review.client), review, reason)
    expect not reads(pair.bo, pair.launch, reason)
  })
}

test "a change of name or notes doesn't bring a reason out, whether it's before the move or after" {
  (reason, is_renamed_first) = each(("To Bolt", true), ("To Bolt", false), ("Slow to pay", false))
  with_pair(pair => {
    if is_renamed_first { change_client(pair.launch, "name", "Zinc") }
    _ = refile("/moves", move_json([1], pair.launch.project), reason)
    change_client(pair.launch, "name", "Dune")
    change_client(pair.launch, "notes", "")
    expect pair.readers(reason) == (false, true)
  })
}

test "a reason that's kept back isn't replaced by an earlier or a later one" {
  with_pair(pair => {
    _ = refile("/rate-changes", rate_json(pair.audit, 6000), "Halved")
    _ = refile("/moves", move_json([4], pair.launch.project), "To Bolt")
    _ = refile("/moves", move_json([6], pair.audit.project), "Back")
    expect explained(pair.ann, pair.audit.client)[3..]
      == [(4500, some("Halved")), (-4500, none), (4500, some("Back"))]
  })
}
