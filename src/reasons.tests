// Reasons that might give away the other side of a move.
import json
import keys
import server/db { Db }
import server/scenarios { TestClient, kill, start }
import server/test_db
import ./helpers {
  Job, acme_audit, add_client, add_contact, add_entry, add_job, add_project, bolt_launch,
  combination_json, consultant, explained, fake_keys, halves_json, issue_invoice, merge_json,
  move_entry, move_json, preview, rate_json, refile, removal_json, set_rate, split_json,
  with_invoiced_audit, with_server,
}

with scenarios
with Keys, keys.KeyChecks = fake_keys()

data Pair { audit: Job, launch: Job, ann: TestClient, bo: TestClient }

// Entries 1 and 2 are Acme's, and 3 is Bolt's. Each is 40 minutes, and has been invoiced.
fn with_pair(scene: fn(Pair)) {
  with_server(() => {
    audit = acme_audit()
    launch = add_job(add_client("Bolt Holdings Ltd"), "Launch", 9000, 6, "nearest")
    change_client(launch, "notes", "Slow to pay")
    _ = (add_entry(audit, 40, "Secret merger"), add_entry(audit, 40, "Year end"))
    _ = add_entry(launch, 40, "New factory")
    _ = (issue_invoice(audit.client), issue_invoice(launch.client))
    (ann, bo) = (add_contact("ann", audit.client), add_contact("bo", launch.client))
    scene(Pair { audit, launch, ann, bo })
  })
}

fn change_client(job: Job, field: Str, value: Str) {
  change = json.object().put(field, value).finish()
  expect consultant().patch("/clients/{job.client}", change).status() == 200
}

// Whether the contact is shown the reason on their latest correction, where staff always are.
fn reads(contact: TestClient, job: Job, reason: Str) -> Bool {
  (amount, kept) = explained(consultant(), job.client).last() else panic("it has no correction")
  shown = explained(contact, job.client).last()
  expect kept == reason and (shown == (amount, kept) or shown == (amount, none))
  shown == (amount, kept)
}

fn Pair.readers(self, reason: Str) -> (Bool, Bool) {
  (reads(@ann, @audit, reason), reads(@bo, @launch, reason))
}

// ## Reasons that are searched, since their work never crossed

test "the client who lost the work isn't told where it went by a reason for their other work" {
  (reason, is_shown) = each(
    ("Now that Bolt's hours are out", false),
    ("They're slow to pay", false),
    ("Like the new factory", true),
    ("Acme's year end, as at Cove", true),
  )
  with_pair(pair => {
    _ = (move_entry(1, pair.launch.project), add_client("Cove"))
    _ = refile("/rate-changes", rate_json(pair.audit, 100), reason)
    expect reads(pair.ann, pair.audit, reason) == is_shown
  })
}

test "a client who gets work that was passed along isn't told of its first client" {
  (reason, is_shown) = each(("First booked to Acme", false), ("Rate agreed", true))
  with_pair(pair => {
    review = add_job(add_client("Cove"), "Review", 100, 1, "up")
    _ = (add_entry(review, 40, day: "2027-03-01"), issue_invoice(review.client))
    _ = move_entry(move_entry(1, pair.launch.project), review.project)

    // This reaches only Cove's own entry.
    _ = refile("/rate-changes", rate_json(review, 200, "2027-03-01"), reason)
    expect reads(add_contact("cy", review.client), review, reason) == is_shown
  })
}

test "a change of name or notes doesn't bring a reason out, whether it's before the move or after" {
  (reason, is_renamed_first) = each(("To Bolt", true), ("To Bolt", false), ("Slow to pay", false))
  with_pair(pair => {
    if is_renamed_first { change_client(pair.launch, "name", "Zinc") }
    _ = move_entry(1, pair.launch.project)
    _ = refile("/rate-changes", rate_json(pair.audit, 100), reason)
    change_client(pair.launch, "name", "Dune")
    change_client(pair.launch, "notes", "")
    expect not reads(pair.ann, pair.audit, reason)
  })
}

test "a reason that's kept back isn't replaced by an earlier or a later one" {
  with_pair(pair => {
    _ = move_entry(1, pair.launch.project)
    for (rate, reason) in [(6000, "Halved"), (9000, "As for Bolt"), (12_000, "Back")] {
      _ = refile("/rate-changes", rate_json(pair.audit, rate), reason)
    }

    expect explained(pair.ann, pair.audit.client)[2..6]
      == [(4500, some("Halved")), (-4500, none), (6750, none), (-6750, some("Back"))]
  })
}

test "two clients don't become each other's other side when a third refiles the work they lost" {
  kind = each(0..3)
  with_invoiced_audit((audit, tax, readers) => {
    (launch, why) = (bolt_launch(), "This was tax work")
    support = add_job(launch.client, "Support", 100, 1, "up")
    filing = add_job(add_client("Tax Partners"), "Filing", 100, 1, "up")
    lost = [audit, filing].map(job => move_entry(add_entry(job, 10), launch.project))
    (path, request) = [
      ("/merges", merge_json(launch.project, support.project)),
      ("/moves", move_json(lost, support.project)),
      ("/combinations", combination_json(lost, support, "")),
    ][kind]
    _ = refile(path, request, "")
    _ = refile("/moves", move_json([1], tax.project), why)
    expect explained(readers[0], 1) == [(-12_000, some(why)), (7200, some(why))]
  })
}

test "a reason for work that never crossed doesn't name the other side by how it's typed" {
  (name, naming) = each(
    ("AT&T Inc.", "As for AT&T"),
    ("McDonald's Corp", "As for McDonalds"),
    ("Ørsted", "As for Orsted"),
    ("Bolt", "See BoltLaunch.xlsx"),
  )
  shown: Text? = each(none, some("This was tax work"))
  with_invoiced_audit((audit, tax, readers) => {
    _ = move_entry(add_entry(add_job(add_client(name), "Work", 100, 1, "up"), 10), audit.project)
    _ = refile("/moves", move_json([1], tax.project), shown else naming)
    expect explained(readers[0], 1) == [(-12_000, shown), (7200, shown)]
  })
}

// ## Crossings

test "a reason for crossing clients is kept from both, whatever it says" {
  reason = each(
    "Filed under the wrong client",
    "This was BOLT's work",
    "Not Acme's",
    "From Acme to Bolt Holdings Ltd",
    "They're slow to pay",
    "It was about the secret merger",
    "Not for the year end",
    "Goes with the new factory",
  )
  kind = each(0..4)
  with_pair(pair => {
    Pair { audit, launch, .. } = pair
    (path, request) = [
      ("/moves", move_json([1], launch.project)),
      ("/splits", halves_json(1, 40, [(audit, ""), (launch, "")])),
      ("/combinations", combination_json([3, 1], audit, "")),
      ("/merges", merge_json(audit.project, launch.project)),
    ][kind]
    _ = refile(path, request, reason)
    expect pair.readers(reason) == (false, false)
  })
}

test "a crossing's reason is kept from both, whether or not it repeats the new notes" {
  reason = each("Part of the site visit", "Filed wrongly")
  with_pair(pair => {
    request = `{"entries":[{"id":1,"notes":"Site visit"}],"project_id":2}`
    _ = refile("/moves", request, reason)
    expect pair.readers(reason) == (false, false)
  })
}

test "a later reason on work that has crossed is kept back, whatever it says" {
  reason = each("Rate agreed", "As for Acme", "For the secret merger")
  kind = each(0..3)
  with_pair(pair => {
    launch = pair.launch
    _ = (move_entry(1, launch.project), set_rate(launch, 9900, "2027-01-01"))
    (path, request) = [
      ("/rate-changes", rate_json(launch, 100, "2027-01-02")),
      ("/rate-removals", removal_json(launch, "2027-01-01")),
      ("/splits", halves_json(6, 40, [(launch, ""), (launch, "")])),
    ][kind]
    _ = refile(path, request, reason)
    expect not reads(pair.bo, launch, reason)
  })
}

test "the reason for passing work on to a third client is kept from both, whatever it says" {
  reason = each("First booked to Acme", "The secret merger", "Filed wrongly")
  with_pair(pair => {
    review = add_job(add_client("Cove"), "Review", 100, 1, "up")
    _ = refile("/moves", move_json([move_entry(1, pair.launch.project)], review.project), reason)
    expect not reads(add_contact("cy", review.client), review, reason)
    expect not reads(pair.bo, pair.launch, reason)
  })
}

test "the reason of a crossing, and of what follows it, is for staff alone" {
  why = each("Drafted the redundancy plan", "Filed wrongly")
  with_invoiced_audit((_, _, readers) => {
    (launch, late) = (bolt_launch(), "Rate agreed late")
    _ = refile("/moves", move_json([1], launch.project), why)
    _ = refile("/rate-changes", rate_json(launch, 10_000), late)
    expect explained(readers[0], 1) == [(-12_000, none)]
    expect explained(add_contact("bo", 2), 2) == [(7200, none), (-7200, none), (8000, none)]
    for staff in readers[1..] {
      expect explained(staff, 1) == [(-12_000, some(why))]
      expect explained(staff, 2) == [(7200, some(why)), (-7200, some(late)), (8000, some(late))]
    }
  })
}

test "an earlier reason goes when a crossing is saved, and the part that stayed can have others" {
  with_invoiced_audit((_, tax, readers) => {
    (ann, why, later) = (readers[0], "30 minutes were Bolt's", "This was tax work")
    move = move_json([3], bolt_launch().project)
    _ = (refile("/splits", split_json(1), why), preview("/moves", move))
    expect consultant().post("/moves", move.replace("}]", `,"notes":"Acme"}]`)).status() == 422
    expect explained(ann, 1) == [(-12_000, some(why)), (6000, some(why)), (6000, some(why))]

    expect consultant().post("/moves", move).status() == 201
    expect explained(ann, 1) == [(-12_000, none), (6000, none), (6000, none), (-6000, none)]

    _ = refile("/moves", move_json([2], tax.project), later)
    expect explained(ann, 1)[4..] == [(-6000, some(later)), (2700, some(later))]
  })
}

test "one entry that crossed hides a merge's reason, but not later ones on its other entries" {
  with_invoiced_audit((audit, tax, readers) => {
    _ = move_entry(add_entry(bolt_launch(), 10), audit.project)
    _ = refile("/merges", merge_json(audit.project, tax.project), "One engagement now")
    why = "Two meetings"
    _ = refile("/splits", split_json(4), why)
    expect explained(readers[0], 1)
      == [(-12_000, none), (7200, none), (-7200, some(why)), (2700, some(why)), (4500, some(why))]
  })
}

test "an earlier reason stays when its work is combined with some that crossed, until that crosses" {
  with_invoiced_audit((_, tax, readers) => {
    (ann, launch, why) = (readers[0], bolt_launch(), "This was tax work")
    _ = refile("/moves", move_json([1], tax.project), why)
    (theirs, _) = (add_entry(launch, 50, day: "2026-06-04"), issue_invoice(launch.client))
    crossed = move_entry(theirs, tax.project)
    combined = refile("/combinations", combination_json([2, crossed], tax, ""), "One meeting")
    expect explained(ann, 1)[..2] == [(-12_000, some(why)), (7200, some(why))]
    expect explained(ann, 1)[2..] == [(7200, none), (-7200, none), (-7200, none), (15_300, none)]

    _ = move_entry(combined.int_at("replacements.0.new_entry_ids.0"), launch.project)
    expect explained(ann, 1).size == 7 and explained(ann, 1).all(((_, reason)) => reason is none)
  })
}

test "a client is the other side once work has crossed, even if it's then withdrawn" {
  with_invoiced_audit((audit, tax, readers) => {
    (launch, why) = (bolt_launch(), "As for Bolt")
    _ = refile("/merges", merge_json(add_project(launch.client, "Empty"), audit.project), "")
    _ = refile("/moves", move_json([1], tax.project), why)
    crossed = move_entry(add_entry(audit, 10, day: "2026-06-04"), launch.project)
    expect consultant().delete("/entries/{crossed}").status() == 204
    _ = refile("/moves", move_json([2], audit.project), why)
    expect explained(readers[0], 1)
      == [(-12_000, some(why)), (7200, some(why)), (-7200, none), (12_000, none)]
  })
}

// ## Restarts

// Leaves the refilings as an older build would have saved them.
fn forget_readers() {
  with db.Pool = db.new_pool(), Db = test_db.of_scene() {
    db.transaction(tx => tx.execute(db.unchecked("update refiling set reason_reader_ids = null")))
  }
}

test "older reasons reach no client until they've been screened, whatever cuts a start short" {
  set_time_limit(5m)
  with_pair(pair => {
    Pair { audit, launch, ann, bo } = pair
    _ = refile("/splits", halves_json(1, 40, [(audit, ""), (audit, "")]), "Two meetings")
    _ = refile("/moves", move_json([4], launch.project), "To Bolt")
    _ = refile("/moves", move_json([5], launch.project), "Wrong client")
    _ = refile("/rate-changes", rate_json(audit, 9000), "As for Bolt")
    _ = refile("/rate-changes", rate_json(audit, 6000), "Halved")
    change_client(launch, "name", "Zinc")
    forget_readers()
    expect (explained(ann, 1) + explained(bo, 2)).all(((_, reason)) => reason is none)

    kill()
    simulate(() => start([]))
    kill()
    start([])
    expect explained(ann, 1).map(((_, reason)) => copy reason)
      == [none, none, none, none, none, none, none, some("Halved"), some("Halved")]
    expect explained(bo, 2) == [(2700, none), (2700, none)]
  })
}

test "a restart doesn't decide again who reads a reason" {
  with_pair(pair => {
    _ = move_entry(1, pair.launch.project)
    _ = refile("/rate-changes", rate_json(pair.audit, 100), "Slow to pay")
    change_client(pair.launch, "notes", "")
    kill()
    start([])
    expect not reads(pair.ann, pair.audit, "Slow to pay")
  })
}
