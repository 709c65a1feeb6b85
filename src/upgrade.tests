// What becomes of the other sides and the reasons in books that an earlier release wrote.
import keys
import server/scenarios
import ./helpers { add_contact, consultant, explained, fake_keys }
import ./old_books {
  OldBooks, OldEntry, OldProject, OldRefiling, Release, client_names, with_old_books,
}

with scenarios
with Keys, keys.KeyChecks = fake_keys()

test "corrections in older books get their reason, and are otherwise as they were" {
  // Acme was invoiced 120.00 for 50 minutes, and Audit's first rate was then changed to 150.00.
  books = OldBooks {
    release: :dated_rates,
    projects: [OldProject { client: 1, name: "Audit", increment: 15, rate_cents: 15_000 }],
    entries: [
      OldEntry { project: 1, rate_cents: 12_000, replaced_in: 1 },
      OldEntry { project: 1, made_in: 1, side_ids: [1] },
    ],
    replacements: [1],
    refilings: [OldRefiling { kind: "rate_change", reason: "Rate agreed late" }],
  }

  with_old_books(books, () => {
    issued = `"issued_at":"2026-07-03T00:00:00.000Z","worked_on":"2026-06-04",`
      + `"project_name":"Audit","category_name":"Advice"`
    charge = `{"id":3,"kind":"charge","client_id":1,"entry_id":2,"replacement_id":1,`
      + issued
      + `,"minutes":50,"billed_minutes":60,"rate_cents":15000,"amount_cents":15000`
    credit = `{"id":2,"kind":"credit","client_id":1,"entry_id":1,"replacement_id":1,`
      + `"corrects_invoice_id":1,`
      + issued
      + `,"minutes":-50,"billed_minutes":-60,"rate_cents":12000,"amount_cents":-12000`
    reason = `,"reason":"Rate agreed late"}`
    for reader in [add_contact("ann", 1), consultant()] {
      expect reader.get("/corrections").json_at("items") == "[{charge}{reason},{credit}{reason}]"
    }
  })
}

// The first release moved entries of Acme's and Cove's to Bolt, where they became entries 3 and 4.
fn moved_together(release: Release) -> OldBooks {
  OldBooks {
    release,
    entries: [
      OldEntry { project: 1, replaced_in: 1 },
      OldEntry { project: 5, replaced_in: 2 },
      OldEntry { project: 3, made_in: 1, side_ids: [2, 1] },
      OldEntry { project: 3, made_in: 2, side_ids: [2, 3] },
    ],
    replacements: [1, 1],
    refilings: [OldRefiling { reason: "Misfiled with Cove's hours", readers: [1, 3] }],
  }
}

test "notes can't name a client who was elsewhere in a move that the first release made" {
  with_old_books(moved_together(each(Release.first, :shown_reasons)), () => {
    refused = consultant().patch("/entries/3", `{"notes":"From Cove"}`)
    expect refused.status() == 422 and refused.text_at("code") == "names_other_client"
  })
}

// Acme's entry was split in place, and one part was then moved to Bolt.
fn split_and_moved(release: Release) -> OldBooks {
  OldBooks {
    release,
    entries: [
      OldEntry { project: 1, replaced_in: 1 },
      OldEntry { project: 1, minutes: 20, made_in: 1, side_ids: [1] },
      OldEntry { project: 1, minutes: 30, made_in: 1, replaced_in: 2, side_ids: [1] },
      OldEntry { project: 3, minutes: 30, made_in: 2, side_ids: [2, 1] },
    ],
    replacements: [1, 2],
    refilings: [
      OldRefiling { kind: "split", reason: "Two meetings", readers: [1] },
      OldRefiling { reason: "Filed wrongly", readers: [1, 2] },
    ],
  }
}

test "in older books, only staff read the reason of a crossing, or of what led to it" {
  release = each(Release.first, :shown_reasons)
  with_old_books(each(moved_together(release), split_and_moved(release)), () => {
    for at, name in client_names {
      typed = explained(consultant(), at + 1)
      expect typed.all(((_, reason)) => reason is not none) and (at > 1 or not typed.is_empty())
      bare: List<(Int, Text?)> = typed.map(((cents, _)) => (cents, none))
      expect explained(add_contact(name, at + 1), at + 1) == bare
    }
  })
}

test "in older books, a client still reads the reason for a move between their own projects" {
  why = "This was tax work"
  books = OldBooks {
    release: each(Release.first, :shown_reasons),
    entries: [
      OldEntry { project: 1, replaced_in: 1 },
      OldEntry { project: 2, made_in: 1, side_ids: [1] },
    ],
    replacements: [1],
    refilings: [OldRefiling { reason: why, readers: [1] }],
  }

  with_old_books(books, () => {
    expect explained(add_contact("ann", 1), 1) == [(-50, some(why)), (50, some(why))]
  })
}

test "a reason that an older build showed, though it named the other side, is taken back" {
  var books = moved_together(:shown_reasons)
  books.entries += [
    OldEntry { project: 1, replaced_in: 3 },
    OldEntry { project: 2, made_in: 3, side_ids: [1] },
  ]
  books.replacements.push(2)
  books.refilings.push(OldRefiling {
    reason: each("As for Cove", "See BoltLaunch.xlsx"),
    readers: [1],
  })

  with_old_books(books, () => {
    expect explained(add_contact("ann", 1), 1) == [(-50, none), (-50, none), (50, none)]
  })
}
