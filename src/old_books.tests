// Starts the server on books that an older build wrote.
import json { Json }
import keys
import sql
import server/db { Schema }
import server/scenarios
import server/test_db
import ./database
import ./helpers { add_contact, consultant, explained, fake_keys }
import ./main

with scenarios
with Keys, keys.KeyChecks = fake_keys()

// Acme has projects 1 and 2, Bolt 3 and 4, and so on. Each has one category, of the same id.
pub const client_names: List<Text> = ["Acme", "Bolt", "Cove", "Dune"]

// Every entry has been billed, at a cent a minute.
pub data OldEntry {
  project: Int,
  minutes: Int = 50,
  made_in: Int? = none,
  replaced_in: Int? = none,
  involved: List<Int> = [],
}

pub data OldRefiling { kind: Text = "move", reason: Text, readers: List<Int> }

// A row's id is its position, from 1. Books that aren't screened are as the first release left
// them. The others have been opened by the first build that showed reasons, which chose `readers`.
pub data OldBooks is Json {
  is_screened: Bool,
  entries: List<OldEntry>,
  replacements: List<Int> = [],  // The refiling that each is in.
  refilings: List<OldRefiling> = [],
}

pub fn with_old_books(books: OldBooks, scene: fn()) {
  (names, rows) = (json.encode(client_names), json.encode(books))
  var inserts: List<Sql> = [
    "insert into client (name, notes) select jsonb_array_elements_text({names}::text::jsonb), ''",
    """
      insert into project (client_id, name, increment_minutes, rounding)
      select (n + 1) / 2, 'Project ' || n, 1, 'up' from generate_series(1, 8) n;
      insert into category (project_id, name, name_key, rate_cents)
      select id, 'Advice', 'advice', 60 from project order by id
      """,
    """
      with books as (
        select {rows}::text::jsonb as all_rows
      ), refiled as (
        insert into refiling (kind, reason, account_id, made_at, minutes, credited_cents,
          charged_cents)
        select kind, reason, 1, now(), 0, 0, 0
        from books, jsonb_to_recordset(all_rows -> 'refilings') as given (kind text, reason text)
      ), replaced as (
        insert into replacement (refiling_id)
        select jsonb_array_elements_text(all_rows -> 'replacements')::bigint from books
      ), work as (
        insert into entry (client_id, project_id, category_id, worked_on, minutes, notes,
          rate_cents, increment_minutes, rounding, billed_minutes, amount_cents, status, made_in,
          replaced_in, involved_client_ids)
        select (project + 1) / 2, project, project, '2026-06-04', minutes, '', 60, 1, 'up', minutes,
          minutes, case when replaced_in is null then 'billed' else 'replaced' end, made_in,
          replaced_in, involved
        from books, jsonb_to_recordset(all_rows -> 'entries')
          as given (project int, minutes int, made_in int, replaced_in int, involved bigint[])
        returning *
      ), issued as (
        insert into invoice (id, client_id, client_name, issued_at, line_count, total_cents)
        select client.id, client.id, name, now(), count(*), sum(minutes)
        from work join client on client.id = client_id where made_in is null group by client.id
      )
      insert into line (kind, client_id, entry_id, invoice_id, worked_on, project_name,
        category_name, minutes, billed_minutes, rate_cents, amount_cents, replacement_id, issued_at,
        corrects_invoice_id)
      select kind, client_id, id, case when kind = 'invoiced' then client_id end, worked_on,
        'Project ' || project_id, 'Advice', signed, signed, 60, signed, step,
        case when kind <> 'invoiced' then now() end,
        case when kind = 'credit' and made_in is null then client_id end
      from work, lateral (values
        ('invoiced', minutes, null, made_in is null),
        ('charge', minutes, made_in, made_in is not null),
        ('credit', -minutes, replaced_in, replaced_in is not null)
      ) as lines (kind, signed, step, is_issued)
      where is_issued order by step nulls first, id
      """,
  ]
  if books.is_screened {
    inserts.push("""
      update refiling set reason_reader_ids = array(select jsonb_array_elements_text(
        {rows}::text::jsonb -> 'refilings' -> (id::int - 1) -> 'readers')::bigint)
      """)
  }

  // Those builds' last migrations were index_crossed_entries and create_turn.
  steps = database.Migrations.steps[..if books.is_screened { 29 } else { 22 }]
  test_db.run(main.main, steps, inserts: inserts, scene)
}

// The first release moved entries of Acme's and Cove's to Bolt, where they became entries 3 and 4.
fn moved_together(is_screened: Bool) -> OldBooks {
  OldBooks {
    is_screened,
    entries: [
      OldEntry { project: 1, replaced_in: 1 },
      OldEntry { project: 5, replaced_in: 2 },
      OldEntry { project: 3, made_in: 1, involved: [2, 1] },
      OldEntry { project: 3, made_in: 2, involved: [2, 3] },
    ],
    replacements: [1, 1],
    refilings: [OldRefiling { reason: "Misfiled with Cove's hours", readers: [1, 3] }],
  }
}

test "notes can't name a client who was elsewhere in a move that the first release made" {
  with_old_books(moved_together(each(false, true)), () => {
    refused = consultant().patch("/entries/3", `{"notes":"From Cove"}`)
    expect refused.status() == 422 and refused.text_at("code") == "names_other_client"
  })
}

// Acme's entry was split in place, and one part was then moved to Bolt.
fn split_and_moved(is_screened: Bool) -> OldBooks {
  OldBooks {
    is_screened,
    entries: [
      OldEntry { project: 1, replaced_in: 1 },
      OldEntry { project: 1, minutes: 20, made_in: 1, involved: [1] },
      OldEntry { project: 1, minutes: 30, made_in: 1, replaced_in: 2, involved: [1] },
      OldEntry { project: 3, minutes: 30, made_in: 2, involved: [2, 1] },
    ],
    replacements: [1, 2],
    refilings: [
      OldRefiling { kind: "split", reason: "Two meetings", readers: [1] },
      OldRefiling { reason: "Filed wrongly", readers: [1, 2] },
    ],
  }
}

test "in older books, only staff read the reason of a crossing, or of what led to it" {
  is_screened = each(false, true)
  with_old_books(each(moved_together(is_screened), split_and_moved(is_screened)), () => {
    for at, name in client_names {
      typed = explained(consultant(), at + 1)
      expect typed.all(((_, reason)) => reason is not none) and (at > 1 or not typed.is_empty())
      bare: List<(Int, Text?)> = typed.map(((cents, _)) => (cents, none))
      expect explained(add_contact(name, at + 1), at + 1) == bare
    }
  })
}

test "in older books, a client still reads the reason for a move between their own projects" {
  why = "This was tax work"
  books = OldBooks {
    is_screened: each(false, true),
    entries: [
      OldEntry { project: 1, replaced_in: 1 },
      OldEntry { project: 2, made_in: 1, involved: [1] },
    ],
    replacements: [1],
    refilings: [OldRefiling { reason: why, readers: [1] }],
  }

  with_old_books(books, () => {
    expect explained(add_contact("ann", 1), 1) == [(-50, some(why)), (50, some(why))]
  })
}

test "a reason that an older build showed, though it named the other side, is taken back" {
  var books = moved_together(true)
  books.entries += [
    OldEntry { project: 1, replaced_in: 3 },
    OldEntry { project: 2, made_in: 3, involved: [1] },
  ]
  books.replacements.push(2)
  books.refilings.push(OldRefiling {
    reason: each("As for Cove", "See BoltLaunch.xlsx"),
    readers: [1],
  })

  with_old_books(books, () => {
    expect explained(add_contact("ann", 1), 1) == [(-50, none), (-50, none), (50, none)]
  })
}
