// No route should be able to break these rules, so this sends the database bad writes of its own.
import keys
import sql
import server/db { Db }
import server/scenarios
import server/test_db
import ./helpers {
  Job, acme_audit, add_entry, bolt_launch, consultant, fake_keys, issue_invoice, merge_json,
  with_server,
}

with scenarios
with Keys, keys.KeyChecks = fake_keys()

// Sends these in one transaction. Returns why it was refused, or "saved".
fn outcome(statements: [Sql]) -> Text {
  with db.Pool = db.new_pool(), Db = test_db.of_scene() {
    db.transaction(
      tx => for statement in statements { tx.execute(db.unchecked(statement)) }
    ) catch e {
      return e.operator_message()
    }
  }

  "saved"
}

// Entry 1 costs 120.00, is on invoice 1, and was replaced by entry 2, which was charged 72.00.
// Project 1 is merged, and entry 3 is open.
fn with_books(scene: fn()) {
  with_server(() => {
    (audit, launch) = (acme_audit(), bolt_launch())
    _ = (add_entry(audit, 50), issue_invoice(audit.client))
    _ = consultant().post("/merges", merge_json(audit.project, launch.project))
    _ = add_entry(launch, 10)
    scene()
  })
}

fn add_line(kind: Str, entry_id: Int, minutes: Int, cents: Int, invoice_id: Int? = none) -> Sql {
  """
    insert into line (kind, client_id, entry_id, worked_on, project_name, category_name, minutes,
      billed_minutes, rate_cents, amount_cents, invoice_id, replacement_id, issued_at)
    select {kind}, client_id, id, worked_on, '', '', {minutes}, 0, 0, {cents}, {invoice_id},
      case when {invoice_id is none} then 2 end, case when {invoice_id is none} then now() end
    from entry where id = {entry_id}
    """
}

// Replaces entry 2 by a new entry 4, as a move would.
fn replace_by_hand(credit_cents: Int, is_charged: Bool) -> List<Sql> {
  var statements: List<Sql> = [
    "insert into replacement (id, refiling_id) values (2, 1)",
    "update entry set status = 'replaced', replaced_in = 2 where id = 2",
    add_line("credit", 2, -50, credit_cents),
    """
      insert into entry (id, made_in, client_id, project_id, category_id, worked_on, minutes, notes,
        rate_cents, increment_minutes, rounding, billed_minutes, amount_cents, status)
      values (4, 2, 2, 2, 4, '2027-02-01', 50, '', 0, 1, 'up', 0, 0,
        case when {is_charged} then 'billed' else 'open' end)
      """,
  ]
  if is_charged { statements.push(add_line("charge", 4, 50, 0)) }
  statements
}

test "the database keeps an invoice as it was issued" {
  with_books(() => {
    expect outcome(["update invoice set client_name = 'Apex'"]).contains("invoice_is_final")
    expect outcome(["update line set project_name = 'Tax'"]).contains("line_is_final")
    expect outcome(["delete from line"]).contains("line_is_kept")
    expect outcome(["delete from invoice"]).contains("line_client_id_invoice_id_fkey")

    _ = (issue_invoice(2), add_entry(Job { client: 2, project: 2, advice: 3, travel: 4 }, 1))
    free_line = [
      add_line("invoiced", 4, 1, 0, 2),
      "update entry set status = 'billed' where id = 4",
    ]
    expect outcome(free_line).contains("invoice_adds_up")
  })
}

test "the database refuses a wrong credit, half a pair and a second charge" {
  with_books(() => {
    expect outcome(replace_by_hand(-7199, true)).contains("entry_agrees_with_ledger")
    expect outcome(replace_by_hand(-7200, false)).contains("corrections_are_paired")
    expect outcome([add_line("charge", 2, 50, 7200)]).contains("charged_once")
    expect outcome(replace_by_hand(-7200, true)) == "saved"
  })
}

test "the database keeps every minute" {
  with_books(() => {
    vanished: Sql = "update entry set status = 'replaced', replaced_in = 1 where id = 3"
    expect outcome([vanished]).contains("replacement_keeps_minutes")
    expect outcome(["update entry set minutes = 9 where id = 3"]).contains("entry_keeps_its_work")
    expect outcome(["delete from entry where id = 3"]).contains("entry_is_kept")
    stranded: Sql = "update project set merged_into_id = 1 where id = 2"
    expect outcome([stranded]).contains("merged_project_is_empty")
  })
}
