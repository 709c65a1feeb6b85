// No route should be able to break these rules, so this sends the database bad writes of its own.
import keys
import sql
import server/db { Db }
import server/scenarios
import server/test_db
import ./helpers {
  acme_audit, add_entry, bolt_launch, consultant, fake_keys, issue_invoice, launch_job, merge_json,
  with_server,
}

with scenarios
with Keys, keys.KeyChecks = fake_keys()

// Sends these in one transaction. Returns why it was refused, or "saved".
fn outcome(statements: [Sql]) -> Text {
  with db.Pool = db.new_pool(), Db = test_db.of_scene() {
    db.transaction(
      tx => for statement in statements { tx.execute(db.unchecked(statement)) }
    ) catch e {
      return e.operator_message()
    }
  }

  "saved"
}

// Entry 1 costs 120.00, is on invoice 1, and was replaced by entry 2, which was charged 72.00.
// Project 1 is merged, and entry 3 is like entry 2, but open.
fn with_books(scene: fn()) {
  with_server(() => {
    (audit, launch) = (acme_audit(), bolt_launch())
    _ = (add_entry(audit, 50), issue_invoice(audit.client))
    _ = consultant().post("/merges", merge_json(audit.project, launch.project))
    _ = add_entry(launch, 50)
    scene()
  })
}

// A line of the ledger. By default it's the right credit for entry 2, in replacement 2.
data Line {
  kind: Text = "credit",
  entry_id: Int = 2,
  replacement_id: Int? = 2,
  invoice_id: Int? = none,
  corrects_invoice_id: Int? = none,
  worked_on: Text = "2027-02-01",
  project_name: Text = "Launch",
  category_name: Text = "Advice",
  minutes: Int = -50,
  billed_minutes: Int = -48,
  rate_cents: Int = 9000,
  amount_cents: Int = -7200,
}

fn Line.insert(self) -> Sql {
  """
    insert into line (kind, client_id, entry_id, replacement_id, invoice_id, corrects_invoice_id,
      worked_on, project_name, category_name, minutes, billed_minutes, rate_cents, amount_cents,
      issued_at)
    values ({@kind}, 2, {@entry_id}, {@replacement_id}, {@invoice_id}, {@corrects_invoice_id},
      {@worked_on}::text::date, {@project_name}, {@category_name}, {@minutes}, {@billed_minutes},
      {@rate_cents}, {@amount_cents}, case when {@invoice_id is none} then now() end)
    """
}

// The line, with its day, its rate, its billed time and the invoice that it corrects wrong in turn.
fn Line.miscopied(self) -> List<Line> {
  [
    Line { ..self, worked_on: "2027-02-02" },
    Line { ..self, rate_cents: 1 },
    Line { ..self, billed_minutes: @billed_minutes + 6 },
    Line { ..self, corrects_invoice_id: 2 },
  ]
}

// The right charge for entry 4.
fn charge() -> Line {
  Line {
    kind: "charge",
    entry_id: 4,
    category_name: "Travel",
    minutes: 50,
    billed_minutes: 48,
    rate_cents: 4500,
    amount_cents: 3600,
  }
}

fn begin(replacement_id: Int) -> Sql {
  "insert into replacement (id, refiling_id) values ({replacement_id}, 1)"
}

fn retire(id: Int, replacement_id: Int) -> Sql {
  "update entry set status = 'replaced', replaced_in = {replacement_id} where id = {id}"
}

// By default it's entry 4, with 50 minutes of Bolt's travel, made in replacement 2.
data Entry {
  id: Int = 4,
  made_in: Int? = 2,
  status: Text = "open",
  rate_cents: Int = 4500,
  increment_minutes: Int = 6,
  rounding: Text = "nearest",
  billed_minutes: Int = 48,
  amount_cents: Int = 3600,
}

fn Entry.insert(self) -> Sql {
  """
    insert into entry (id, made_in, client_id, project_id, category_id, worked_on, minutes, notes,
      rate_cents, increment_minutes, rounding, billed_minutes, amount_cents, status)
    values ({@id}, {@made_in}, 2, 2, 4, '2027-02-01', 50, '', {@rate_cents}, {@increment_minutes},
      {@rounding}, {@billed_minutes}, {@amount_cents}, {@status})
    """
}

// Replaces entry 2 by entry 4, as a move would. That's billed if it's given a charge.
fn replace_by_hand(lines: [Line]) -> List<Sql> {
  status = if lines.any(line => line.kind == "charge") { "billed" } else { "open" }
  [begin(2), retire(2, 2), Entry { status }.insert()] + lines.map(line => line.insert())
}

test "the database keeps an invoice as it was issued" {
  with_books(() => {
    expect outcome(["update invoice set client_name = 'Apex'"]).contains("invoice_is_final")
    expect outcome(["update line set project_name = 'Tax'"]).contains("line_is_final")
    expect outcome(["delete from line"]).contains("line_is_kept")
    expect outcome(["delete from invoice"]).contains("line_client_id_invoice_id_fkey")

    _ = (issue_invoice(2), add_entry(launch_job, 1))
    free = Line { entry_id: 4, minutes: 1, billed_minutes: 0, amount_cents: 0 }
    free_line = [
      Line { ..free, kind: "invoiced", invoice_id: 2, replacement_id: none }.insert(),
      "update entry set status = 'billed' where id = 4",
    ]
    expect outcome(free_line).contains("invoice_adds_up")
  })
}

test "the database refuses a wrong credit, half a pair and a second charge" {
  with_books(() => {
    short = Line { amount_cents: -7199 }
    expect outcome(replace_by_hand([short, charge()])).contains("entry_matches_its_lines")
    expect outcome(replace_by_hand([Line {}])).contains("corrections_are_paired")
    expect outcome([Line { ..charge(), entry_id: 2 }.insert()]).contains("charged_once")
    expect outcome(replace_by_hand([Line {}, charge()])) == "saved"
  })
}

test "the database refuses a credit or a charge that says anything else" {
  with_books(() => {
    _ = issue_invoice(2)
    for credit in Line {}.miscopied()
        + [Line { project_name: "Audit" }, Line { category_name: "Tax" }] {
      expect outcome(replace_by_hand([credit, charge()])).contains("entry_matches_its_lines")
    }

    for wrong in charge().miscopied() + [Line { ..charge(), amount_cents: 3601 }] {
      expect outcome(replace_by_hand([Line {}, wrong])).contains("entry_matches_its_lines")
    }
  })
}

test "the database wants a line for a billed entry, and a credit when it's replaced" {
  with_books(() => {
    unbilled: Sql = "update entry set status = 'billed' where id = 3"
    expect outcome([unbilled]).contains("entry_matches_its_lines")
    expect outcome(replace_by_hand([])).contains("entry_matches_its_lines")

    // A credit for an invoice's line has to name that invoice.
    _ = issue_invoice(2)
    moved = [begin(2), retire(3, 2), Entry { status: "billed" }.insert(), charge().insert()]
    credit = Line { entry_id: 3, corrects_invoice_id: 2 }
    unnamed = Line { ..credit, corrects_invoice_id: none }
    expect outcome(moved[..] + [unnamed.insert()]).contains("entry_matches_its_lines")
    expect outcome(moved[..] + [credit.insert()]) == "saved"
  })
}

test "the database refuses a correction that's filed under another replacement" {
  with_books(() => {
    strays = [Line { replacement_id: 1 }, Line { ..charge(), replacement_id: 1 }]
    expect outcome(replace_by_hand(strays)).contains("entry_matches_its_lines")

    // The credit for the billed entry is paired with a charge for the open one.
    of_open = [begin(2), retire(3, 2), Entry { status: "billed" }.insert(), charge().insert()]
    of_billed = [begin(3), retire(2, 3), Entry { id: 5, made_in: 3 }.insert(), Line {}.insert()]
    expect outcome(of_open[..] + of_billed).contains("entry_matches_its_lines")
  })
}

test "the database lets only an entry's notes and status change" {
  with_books(() => {
    id = each(2, 3)

    // Each has the rule that refuses it first for entry 2, whose line repeats some of its figures.
    (kept, matched) = ("entry_keeps_work_and_terms", "entry_matches_its_lines")
    changes: List<(Sql, Text)> = [
      ("rate_cents = rate_cents + 1", matched),
      ("increment_minutes = 3", kept),
      ("rounding = case when id = 2 then 'down' else 'up' end", kept),
      ("billed_minutes = billed_minutes + 6", matched),
      ("involved_client_ids = array[2]", kept),
    ]
    for (change, if_billed) in changes {
      expect outcome(["update entry set {change} where id = {id}"])
        .contains(if id == 2 { if_billed } else { kept })
    }

    expect outcome(["update entry set notes = 'Call' where id = {id}"]) == "saved"
  })
}

test "the database refuses a replacement that lacks new entries, old ones or both" {
  with_books(() => {
    expect outcome([begin(2), retire(3, 2)]).contains("replacement_keeps_minutes")
    expect outcome([begin(2), Entry {}.insert()]).contains("replacement_keeps_minutes")
    expect outcome([begin(2)]).contains("replacement_keeps_minutes")

    // An entry can't stand in for its own successor either.
    circular: Sql = "update entry set made_in = 2 where id = 3"
    expect outcome([begin(2), circular, retire(3, 2)]).contains("entry_keeps_work_and_terms")
    expect outcome([begin(2), retire(3, 2), Entry {}.insert()]) == "saved"
  })
}

test "the database keeps every minute" {
  with_books(() => {
    vanished: Sql = "update entry set status = 'replaced', replaced_in = 1 where id = 3"
    expect outcome([vanished]).contains("replacement_keeps_minutes")
    expect outcome(["update entry set minutes = 9 where id = 3"])
      .contains("entry_keeps_work_and_terms")
    expect outcome(["delete from entry where id = 3"]).contains("entry_is_kept")
    stranded: Sql = "update project set merged_into_id = 1 where id = 2"
    expect outcome([stranded]).contains("merged_project_is_empty")
  })
}
