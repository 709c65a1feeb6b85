// Starts the server on books that an earlier release wrote. This file has no tests of its own.
import json { Json }
import sql
import server/db { Schema }
import server/test_db
import ./database
import ./main

// Each release, and how many of the migrations it had.
pub table Release | migration_count: Int {
  first           | 22  // Its last was create_turn.
  stricter_rules  | 26  // It replaced two of the database's rules, and rates still had no dates.
  dated_rates     | 27  // It added create_rate, and corrections still had no reasons.
  shown_reasons   | 29  // It chose each reason's readers, and might show them a crossing's.
}

// The clients in all of these books. Here and below, a row's id is its position, from 1.
pub const client_names: List<Text> = ["Acme", "Bolt", "Cove", "Dune"]

// It rounds up. Its advice has the project's own id, and its travel costs half as much.
pub data OldProject { client: Int, name: Text, increment: Int = 1, rate_cents: Int = 60 }

// Acme has projects 1 and 2, Bolt 3 and 4, and so on. Advice costs a cent a minute in each.
const two_projects_each: List<OldProject> =
  List.filled_by(8, at => OldProject { client: at / 2 + 1, name: "Project {at + 1}" })

// Advice that has been billed. Unless it's given a rate, it has its project's.
pub data OldEntry {
  project: Int,
  minutes: Int = 50,
  day: Text = "2026-06-04",
  rate_cents: Int? = none,
  made_in: Int? = none,
  replaced_in: Int? = none,
  side_ids: List<Int> = [],
}

// Only the release that showed reasons saved `readers`.
pub data OldRefiling { kind: Text = "move", reason: Text, readers: List<Int> = [] }

// Each client has one invoice, with the client's own id. All was issued on 3 July 2026.
pub data OldBooks is Json {
  release: Release,
  projects: List<OldProject> = two_projects_each,
  entries: List<OldEntry>,
  replacements: List<Int> = [],  // The refiling that each is in.
  refilings: List<OldRefiling> = [],
}

pub fn with_old_books(books: OldBooks, scene: fn()) {
  (names, rows) = (json.encode(client_names), json.encode(books))
  var inserts: List<Sql> = [
    "insert into client (name, notes) select jsonb_array_elements_text({names}::text::jsonb), ''",
    """
      with given as (
        select * from rows from (jsonb_to_recordset({rows}::text::jsonb -> 'projects')
          as (client int, name text, increment int, rate_cents int)) with ordinality
      ), added as (
        insert into project (client_id, name, increment_minutes, rounding)
        select client, name, increment, 'up' from given
      )
      insert into category (project_id, name, name_key, rate_cents)
      select ordinality, title, lower(title), rate_cents / divisor
      from given, (values ('Advice', 1), ('Travel', 2)) as kinds (title, divisor)
      order by title, ordinality
      """,
    """
      with books as (
        select {rows}::text::jsonb as all_rows, '2026-07-03Z'::timestamptz as at
      ), refiled as (
        insert into refiling (kind, reason, account_id, made_at, minutes, credited_cents,
          charged_cents)
        select kind, reason, 1, at, 0, 0, 0
        from books, jsonb_to_recordset(all_rows -> 'refilings') as given (kind text, reason text)
      ), replaced as (
        insert into replacement (refiling_id)
        select jsonb_array_elements_text(all_rows -> 'replacements')::bigint from books
      ), work as (
        insert into entry (client_id, project_id, category_id, worked_on, minutes, notes,
          rate_cents, increment_minutes, rounding, billed_minutes, amount_cents, status, made_in,
          replaced_in, involved_client_ids)
        select client_id, project.id, category.id, day, minutes, '', rate, increment_minutes,
          rounding, billed, billed * rate / 60,
          case when replaced_in is null then 'billed' else 'replaced' end, made_in, replaced_in,
          side_ids
        from books, rows from (jsonb_to_recordset(all_rows -> 'entries') as (project int,
            minutes int, day date, rate_cents int, made_in int, replaced_in int, side_ids bigint[]))
            with ordinality as given
          join project on project.id = given.project
          join category on category.id = given.project,
          lateral (select coalesce(given.rate_cents, category.rate_cents) as rate,
            ceil(minutes::numeric / increment_minutes) * increment_minutes as billed) as price
        order by ordinality
        returning *
      ), issued as (
        insert into invoice (id, client_id, client_name, issued_at, line_count, total_cents)
        select client.id, client.id, name, at, count(*), sum(amount_cents)
        from books, work join client on client.id = client_id
        where made_in is null group by client.id, at
      )
      insert into line (kind, client_id, entry_id, invoice_id, worked_on, project_name,
        category_name, minutes, billed_minutes, rate_cents, amount_cents, replacement_id, issued_at,
        corrects_invoice_id)
      select kind, client_id, work.id, case when kind = 'invoiced' then client_id end, worked_on,
        (select name from project where id = project_id), 'Advice', sign * minutes,
        sign * billed_minutes, rate_cents, sign * amount_cents, step,
        case when kind <> 'invoiced' then at end,
        case when kind = 'credit' and made_in is null then client_id end
      from books, work, lateral (values
        ('invoiced', 1, null, made_in is null),
        ('charge', 1, made_in, made_in is not null),
        ('credit', -1, replaced_in, replaced_in is not null)
      ) as lines (kind, sign, step, is_issued)
      where is_issued order by step nulls first, work.id
      """,
  ]
  if books.release == :shown_reasons {
    inserts.push("""
      update refiling set reason_reader_ids = array(select jsonb_array_elements_text(
        {rows}::text::jsonb -> 'refilings' -> (id::int - 1) -> 'readers')::bigint)
      """)
  }

  steps = database.Migrations.steps[..books.release.migration_count]
  test_db.run(main.main, steps, inserts: inserts, scene)
}
