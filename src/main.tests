// Scenes about the whole server: callers who act at once, and failures.
import keys
import tasks
import server/scenarios { Reply }
import server/test_db
import ./helpers {
  acme_audit, add_bookkeeper, add_contact, add_entry, as_preview, audit_job, bolt_launch,
  combination_json, consultant, entry_json, explained, fake_keys, halves_json, issue_invoice,
  keep_the_turn, merge_json, move_json, rate_json, total, with_invoiced_audit, with_reason,
  with_server,
}

with scenarios
with Keys, keys.KeyChecks = fake_keys()

// The consultant and her bookkeeper each send one of these, at the same time.
fn at_once(first: (Str, Str), second: (Str, Str)) -> List<Reply> {
  (staff, requests) = ([consultant(), add_bookkeeper()], [first, second])
  simulate(only: [], () => tasks.map_index(2, i => staff[i].post(requests[i].0, requests[i].1)))
}

test "when two people move an invoiced entry at once, it's credited once" {
  with_server(() => {
    (audit, launch) = (acme_audit(), bolt_launch())
    request = move_json([add_entry(audit, 50)], launch.project)
    _ = issue_invoice(audit.client)
    replies = at_once(("/moves", request), ("/moves", request))
    expect replies.map(reply => reply.status()).sorted() == [201, 409]
    expect total(audit.client, "billed_cents") == 0 and total(launch.client, "billed_cents") == 7200
  })
}

test "an entry that's invoiced while it's moved is paid for once, by its new client" {
  with_server(() => {
    (audit, launch) = (acme_audit(), bolt_launch())
    request = move_json([add_entry(audit, 50)], launch.project)
    replies = at_once(("/moves", request), ("/invoices", `{"client_id":1}`))
    expect replies[0].status() == 201 and total(audit.client, "billed_cents") == 0
    owed = if replies[1].status() == 201 { "billed_cents" } else { "open_cents" }
    expect total(launch.client, owed) == 7200
  })
}

test "a credit isn't dated before the invoice that it corrects" {
  with_server(() => {
    (audit, launch) = (acme_audit(), bolt_launch())
    request = move_json([add_entry(audit, 50)], launch.project)
    _ = at_once(("/moves", request), ("/invoices", `{"client_id":1}`))
    early = test_db.rows("""
      select line.id from line join invoice on invoice.id = line.corrects_invoice_id
      where line.issued_at < invoice.issued_at
      """)
    expect early.is_empty()
  })
}

test "whatever is issued is dated when its turn came, and not when it was asked for" {
  (path, request) = each(
    ("/invoices", `{"client_id":1}`),
    ("/moves", move_json([1], 2)),
    ("/splits", halves_json(1, 50, [(audit_job, ""), (audit_job, "")])),
    ("/combinations", combination_json([1, 2], audit_job, "")),
    ("/merges", merge_json(1, 2)),
    ("/rate-changes", rate_json(audit_job, 15_000)),
  )
  with_server(() => {
    _ = (acme_audit(), bolt_launch(), add_entry(audit_job, 50), add_entry(audit_job, 10))
    _ = (issue_invoice(audit_job.client), add_entry(audit_job, 5))
    earliest = Clock.now() + 1s
    (_, reply) = tasks.all(
      () => keep_the_turn(1s),
      () => {
        scenarios.wait(200ms)
        consultant().post(path, request)
      },
    )

    expect reply.status() == 201
    on_time = test_db.rows("""
      select bool_and(at between {earliest} and {Clock.now()})::text from (
        select issued_at as at from invoice where id > 1
        union all select issued_at from line where kind <> 'invoiced'
        union all select made_at from refiling) dates
      """)
    expect on_time == [[some("true")]]
  })
}

test "an entry that's recorded during a merge is moved or refused" {
  with_server(() => {
    (audit, launch) = (acme_audit(), bolt_launch())
    request = merge_json(audit.project, launch.project)
    replies = at_once(("/merges", request), ("/entries", entry_json(audit, 50)))
    expect replies[0].status() == 201 and replies[1].status() is 201 | 409
    expect total(audit.client, "minutes") == 0
    expect total(launch.client, "minutes") == if replies[1].status() == 201 { 50 } else { 0 }
  })
}

test "work that's recorded, invoiced or moved in while its rate changes ends up at the new rate" {
  cases: List<(Text, Text, Int, Int)> = [
    ("/entries", entry_json(audit_job, 60), 0, 30_000),
    ("/invoices", `{"client_id":1}`, 15_000, 0),
    ("/moves", move_json([2], audit_job.project), 0, 30_000),
  ]
  (path, request, billed, open) = each(cases)
  with_server(() => {
    _ = (add_entry(acme_audit(), 60), add_entry(bolt_launch(), 60))
    replies =
      at_once(("/rate-changes", rate_json(audit_job, 15_000, "2027-01-01")), (path, request))
    expect replies.map(reply => reply.status()) == [201, 201]
    expect total(1, "billed_cents") == billed and total(1, "open_cents") == open
  })
}

test "work that's recorded during a preview doesn't take the rate that's previewed" {
  with_server(() => {
    audit = acme_audit()
    request = as_preview(rate_json(audit, 15_000, "2027-01-01"))
    replies = at_once(("/rate-changes", request), ("/entries", entry_json(audit, 60)))
    expect replies[0].status() == 200 and replies[1].int_at("amount_cents") == 12_000
  })
}

test "a reason that's given while its work crosses reaches neither client, whichever is first" {
  with_server(() => {
    (audit, launch) = (acme_audit(), bolt_launch())
    _ = (add_entry(audit, 50), issue_invoice(audit.client))
    repriced = each(audit, launch)
    change = with_reason(rate_json(repriced, 100), "Rate agreed late")
    replies = at_once(("/rate-changes", change), ("/merges", merge_json(1, 2)))
    was_merged_first = repriced == audit and replies[1].int_at("id") == 1
    expect replies.map(reply => reply.status()) == [if was_merged_first { 409 } else { 201 }, 201]
    shown = explained(add_contact("ann", 1), 1) + explained(add_contact("bo", 2), 2)
    expect shown.size >= 2 and shown.all(((_, reason)) => reason is none)
  })
}

test "two projects can't be merged into each other at once" {
  with_server(() => {
    _ = (add_entry(acme_audit(), 10), add_entry(bolt_launch(), 20))
    replies = at_once(("/merges", merge_json(1, 2)), ("/merges", merge_json(2, 1)))
    expect replies.map(reply => reply.status()).sorted() == [201, 409]
    expect [total(1, "minutes"), total(2, "minutes")].sorted() == [0, 30]
  })
}

test "a slow upload doesn't hold up other changes" {
  with_server(() => {
    request = entry_json(acme_audit(), 5)
    staff = [consultant().with_slow_body(20s), add_bookkeeper().with_timeout(5s)]
    statuses = tasks.map_index(2, i => {
      if i == 1 { scenarios.wait(2s) }
      staff[i].post("/entries", request).status()
    })

    expect statuses == [201, 201]
  })
}

test "whatever fails, a move that's sent again is made once, and whole" {
  set_time_limit(5m)
  with_server(() => {
    (audit, launch) = (acme_audit(), bolt_launch())
    request = move_json([add_entry(audit, 50)], launch.project)
    _ = issue_invoice(audit.client)
    staff = consultant().with_header("idempotency-key", "k")
    _ = simulate(() => staff.post("/moves", request))

    expect staff.post("/moves", request).status() == 201
    expect staff.get("/corrections").int_at("items.size") == 2
    expect total(audit.client, "billed_cents") == 0 and total(launch.client, "billed_cents") == 7200
  })
}

test "a key is used up by the first request that's saved, and lasts for a day" {
  with_invoiced_audit((audit, tax, _) => {
    (staff, launch) = (consultant().with_header("idempotency-key", "k"), bolt_launch())
    refused = staff.post("/moves", move_json([1], audit.project))
    expect refused.status() == 409 and refused.text_at("code") == "already_there"
    expect staff.post("/moves", move_json([1], tax.project)).status() == 201

    onward = move_json([2], launch.project)
    for delay in [1s, 23h + 55m] {
      scenarios.move_clock(delay)
      reused = staff.post("/moves", onward)
      expect reused.status() == 409 and reused.text_at("code") == "key_reused"
      expect explained(consultant(), launch.client).is_empty()
    }

    scenarios.move_clock(10m)
    expect staff.post("/moves", onward).status() == 201
  })
}
