// Turns the outcome of each replacement into the rows that are saved for it.
import sql { Row }
import time { Date }
import ./access { CategoryId, ClientId, EntryId, InvoiceId, ProjectId }
import ./books { CorrectionKind, Item, Status }
import ./pricing { Price, Terms }
import ./replacing { Credit, New, Outcome, Step }

pub data EntryRow {
  id: EntryId,
  made_in: Int,
  status: Status,
  client_id: ClientId,
  project_id: ProjectId,
  category_id: CategoryId,
  worked_on: Date,
  minutes: Int,
  notes: Text,
  terms: Terms,
  price: Price,
  side_ids: List<ClientId>,
}

pub EntryRow is Row { side_ids as "involved_client_ids" }

pub data CorrectionRow is Row {
  kind: CorrectionKind,
  replacement_id: Int,
  issued_at: Moment,
  client_id: ClientId,
  entry_id: EntryId,
  corrects_invoice_id: InvoiceId?,
  item: Item,
}

// What all of one replacement's rows are marked with.
pub data Stamp { replacement_id: Int, issued_at: Moment, side_ids: List<ClientId> }

// One replacement's rows.
pub data Posting {
  entries: List<EntryRow>,
  credits: List<CorrectionRow>,
  charges: List<CorrectionRow>,
}

// ## What's promised

spec fn records_entry(row: EntryRow, new: New, stamp: Stamp) -> Bool {
  work = new.work
  (row.made_in, row.side_ids) == (stamp.replacement_id, stamp.side_ids)
    and (if new.charge is none { row.status is :open } else { row.status is :billed })
    and row.client_id == work.place.client_id
    and (row.project_id, row.category_id) == (work.place.project_id, work.place.category_id)
    and (row.worked_on, row.minutes, row.notes) == (work.worked_on, work.minutes, work.notes)
    and (row.terms, row.price) == (work.place.terms, work.price)
}

spec fn records_credit(row: CorrectionRow, credit: Credit, stamp: Stamp) -> Bool {
  row.kind is :credit
    and (row.replacement_id, row.issued_at) == (stamp.replacement_id, stamp.issued_at)
    and (row.client_id, row.entry_id) == (credit.client_id, credit.entry_id)
    and (row.corrects_invoice_id, row.item) == (credit.invoice_id, credit.item)
}

spec fn records_charge(row: CorrectionRow, new: New, entry: EntryRow, stamp: Stamp) -> Bool {
  row.kind is :charge
    and (row.replacement_id, row.issued_at) == (stamp.replacement_id, stamp.issued_at)
    and (row.client_id, row.entry_id) == (entry.client_id, entry.id)
    and row.corrects_invoice_id is none
    and new.charge == row.item
}

// There's one row for each thing in the outcome, and no other. Its new entries are always all open
// or all charged.
pub spec fn records(posting: Posting, outcome: Outcome, stamp: Stamp) -> Bool {
  posting.entries.size == outcome.new.size
    and (every at, row in posting.entries { records_entry(row, outcome.new[at], stamp) })
    and posting.credits.size == outcome.credits.size
    and (every at, row in posting.credits { records_credit(row, outcome.credits[at], stamp) })
    and (if outcome.new.all(new => new.charge is none) { posting.charges.is_empty() })
    and if outcome.new.all(new => new.charge is not none) {
      posting.charges.size == outcome.new.size and every at, row in posting.charges {
        records_charge(row, outcome.new[at], posting.entries[at], stamp)
      }
    }
}

// The rows lose no minute, give back all that was charged, and leave no billed work uncharged.
pub proof fn rows_balance(posting: Posting, outcome: Outcome, stamp: Stamp, step: Step) {
  require replacing.is_outcome_of(outcome, step.olds, step.parts), records(posting, outcome, stamp)
  claim posting.entries.sum(row => row.minutes) == step.olds.sum(entry => entry.work.minutes)
  claim posting.credits.sum(row => -row.item.amount_cents)
    == step.olds.sum(entry => entry.charged?.item.amount_cents else 0)
  claim if step.olds.any(entry => entry.charged is not none) {
    posting.charges.sum(row => row.item.amount_cents)
      == posting.entries.sum(row => row.price.amount_cents)
  }

  // Work that has been charged is never left open for an invoice to charge again.
  claim posting.charges.is_empty() or every row in posting.entries { row.status is :billed }
}

// ## Posting

// The new entries take `entry_ids` in order.
pub fn post_all(outcomes: [Outcome], stamps: [Stamp], entry_ids: [EntryId]) -> List<Posting> {
  require stamps.size == outcomes.size
  claim result.size == outcomes.size
  claim every at, posting in result { records(posting, outcomes[at], stamps[at]) }

  var postings = List<Posting>(), used = 0
  for at, outcome in outcomes {
    postings.push(post(outcome, stamps[at], entry_ids[used..used + outcome.new.size]))
    used += outcome.new.size
  }

  postings
}

pub fn post(outcome: Outcome, stamp: Stamp, entry_ids: [EntryId]) -> Posting {
  require entry_ids.size == outcome.new.size
  claim records(result, outcome, stamp)
  claim every at, row in result.entries { row.id == entry_ids[at] }

  (replacement_id, issued_at) = (stamp.replacement_id, stamp.issued_at)
  credits = outcome.credits.map(credit => CorrectionRow {
    kind: :credit,
    replacement_id,
    issued_at,
    client_id: credit.client_id,
    entry_id: credit.entry_id,
    corrects_invoice_id: credit.invoice_id,
    item: credit.item,
  })

  var entries = List<EntryRow>(), charges = List<CorrectionRow>()
  for at, new in outcome.new {
    entries.push(entry_row(entry_ids[at], new, stamp))
    item = new.charge else continue
    charges.push(CorrectionRow {
      kind: :charge,
      replacement_id,
      issued_at,
      client_id: new.work.place.client_id,
      entry_id: entry_ids[at],
      corrects_invoice_id: none,
      item,
    })
  }

  Posting { entries, credits, charges }
}

fn entry_row(id: EntryId, new: New, stamp: Stamp) -> EntryRow {
  work = new.work
  EntryRow {
    id,
    made_in: stamp.replacement_id,
    status: if new.charge is none { :open } else { :billed },
    client_id: work.place.client_id,
    project_id: work.place.project_id,
    category_id: work.place.category_id,
    worked_on: work.worked_on,
    minutes: work.minutes,
    notes: work.notes,
    terms: work.place.terms,
    price: work.price,
    side_ids: stamp.side_ids,
  }
}
