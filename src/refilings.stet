// Saves a refiling, and shows it to staff. A refiling is one request, which has a replacement for
// each group of entries that it changes. It names both sides of a move, so no client may see it.
import error
import format
import json { Json }
import sql { Row }
import time { Date }
import server/db { Page, Tx }
import server/http
import server/row
import server/verbs { Verbs }
import ./access {
  AccountId, CategoryId, ClientId, Editor, EntryId, InvoiceId, ProjectId, RefilingId, Staff, Viewer,
}
import ./books { CorrectionKind, Item, Status }
import ./discretion { Draft }
import ./fields { Paging }
import ./pricing { Price, Terms }
import ./replacing { New, Refusal, Step }

pub fn add_routes(edit router: http.Router<Text>) {
  router.read("GET /refilings", list)
  router.query("GET /refilings/:id", show)
}

pub type Kind = move | split | combination | merge
pub Kind is Json
pub Kind is Row

// ## Saving

fn drafts_in(step: Step) -> List<Draft> {
  step.parts.filter_map(part => Draft { notes: try part.notes, reader: part.place.client_id })
}

fn refusal_error(refusal: Refusal, id: Int) -> error.Error {
  match refusal {
    :minutes_differ =>
      error.new(422, "the parts must add up to the minutes of entry {id}", code: "minutes_differ")
    :days_differ => error.new(422, "the entries must be of one day", code: "days_differ")
    :partly_billed =>
      error.conflict("the entries must be all open or all billed", code: "partly_billed")
    :already_there => error.conflict("entry {id} is already there", code: "already_there")
  }
}

data EntryRow is Row {
  id: EntryId,
  made_in: Int,
  status: Status,
  client_id: ClientId,
  project_id: ProjectId,
  category_id: CategoryId,
  worked_on: Date,
  minutes: Int,
  notes: Text,
  terms: Terms,
  price: Price,
  involved_client_ids: List<ClientId>,
}

fn entry_row(id: EntryId, made_in: Int, new: New, involved: [ClientId]) -> EntryRow {
  work = new.work
  EntryRow {
    id,
    made_in,
    status: if new.charge is none { :open } else { :billed },
    client_id: work.place.client_id,
    project_id: work.place.project_id,
    category_id: work.place.category_id,
    worked_on: work.worked_on,
    minutes: work.minutes,
    notes: work.notes,
    terms: work.place.terms,
    price: work.price,
    involved_client_ids: involved,
  }
}

data CorrectionRow is Row {
  kind: CorrectionKind,
  replacement_id: Int,
  issued_at: Moment,
  client_id: ClientId,
  entry_id: EntryId,
  corrects_invoice_id: InvoiceId?,
  item: Item,
}

// `credited_cents` is negative, as each credit is.
pub data Summary is Json, Row {
  id: RefilingId,
  kind: Kind,
  reason: Text,
  account_id: AccountId,
  made_at: Moment,
  minutes: Int,
  credited_cents: Int,
  charged_cents: Int,
}

pub data Replacement is Json, Row {
  id: Int,
  old_entry_ids: List<EntryId>,
  new_entry_ids: List<EntryId>,
}

pub data Refiling is Json { summary: format.Flat<Summary>, replacements: List<Replacement> }

// Every refiling is saved here. If any step is refused, nothing is.
pub fn save(editor: Editor, edit tx: Tx, kind: Kind, reason: Str, steps: [Step]) -> Refiling {
  outcomes = steps.map(step => {
    replacing.replace_entries(step.olds, step.parts) catch refusal {
      fail refusal_error(refusal, step.olds[0].id.value)
    }
  })

  involved = replacing.involved_clients(steps)
  discretion.check_notes(editor, edit tx, steps.flat_map(drafts_in), involved)

  minutes = outcomes.sum(outcome => outcome.new.sum(new => Int(new.work.minutes)))
  credited = outcomes.sum(outcome => outcome.credits.sum(credit => credit.item.amount_cents))
  charged = outcomes.sum(outcome => outcome.new.sum(new => new.charge?.amount_cents else 0))
  summary = row.required(tx.execute_one<Summary>("""
    insert into {access.refilings(editor)}
      (kind, reason, account_id, made_at, minutes, credited_cents, charged_cents)
    values ({kind}, {reason}, {editor.account_id}::text::bigint, now(),
      {minutes}, {credited}, {charged})
    returning *
    """))

  replacement_ids = tx.execute_all<Int>("""
    insert into {access.replacements(editor)} (refiling_id)
    select {summary.id} from generate_series(1, {steps.size}) returning id
    """)
  new_count = outcomes.sum(outcome => outcome.new.size)
  entry_ids =
    tx.execute_all<EntryId>("select nextval('entry_id_seq') from generate_series(1, {new_count})")

  var new_entries = List<EntryRow>(), corrections = List<CorrectionRow>()
  for at, outcome in outcomes {
    (replacement_id, issued_at) = (replacement_ids[at], summary.made_at)
    for credit in outcome.credits {
      corrections.push(CorrectionRow {
        kind: :credit,
        replacement_id,
        issued_at,
        client_id: credit.client_id,
        entry_id: credit.entry_id,
        corrects_invoice_id: credit.invoice_id,
        item: credit.item,
      })
    }

    for new in outcome.new {
      entry_id = entry_ids[new_entries.size]
      new_entries.push(entry_row(entry_id, replacement_id, new, involved))
      item = new.charge else continue
      corrections.push(CorrectionRow {
        kind: :charge,
        replacement_id,
        issued_at,
        client_id: new.work.place.client_id,
        entry_id,
        corrects_invoice_id: none,
        item,
      })
    }
  }

  retire(editor, edit tx, steps, replacement_ids)
  _ = tx.insert_all(access.entries(editor), new_entries)
  _ = tx.insert_all(access.lines(editor), corrections)
  find(editor.viewer(), edit tx, summary.id)
}

// One statement marks all of the old entries. It looks each one's replacement up in a JSON object.
fn retire(editor: Editor, edit tx: Tx, steps: [Step], replacement_ids: [Int]) {
  var ids = List<EntryId>(), replaced_in = Map<Text, Int>()
  for at, step in steps {
    for entry in step.olds {
      ids.push(entry.id)
      replaced_in["{entry.id.value}"] = replacement_ids[at]
    }
  }

  tx.execute("""
    update {access.entries(editor)}
    set status = 'replaced', replaced_in = ({json.AsText(replaced_in)}::jsonb ->> id::text)::bigint
    where id = any({ids})
    """)
}

// ## Showing

fn show(staff: Staff, edit tx: Tx, id: RefilingId) -> Refiling {
  find(access.as_viewer(staff), edit tx, id)
}

fn find(viewer: Viewer, edit tx: Tx, id: RefilingId) -> Refiling {
  summary = error.found(tx.find<Summary>(viewer.refilings(), id))
  all = viewer.entries()
  replacements = tx.all<Replacement>("""
    select id,
      array(select entry.id from {all} where entry.replaced_in = replacement.id order by entry.id)
        as old_entry_ids,
      array(select entry.id from {all} where entry.made_in = replacement.id order by entry.id)
        as new_entry_ids
    from {viewer.replacements_of(id)} order by id
    """)
  Refiling { summary: format.Flat(summary), replacements }
}

// With an entry's id, this lists the refiling that made the entry and the one that replaced it.
data Filter is http.Query { entry_id: EntryId? = none }

fn list(staff: Staff, filter: Filter, paging: Paging) -> Page<Summary> {
  viewer = access.as_viewer(staff)
  var rows = viewer.refilings()
  if filter.entry_id is some(entry_id) {
    rows = rows.where("""
      id in (
        select replacement.refiling_id from {viewer.entries()}
          join {viewer.replacements()} on replacement.id in (entry.made_in, entry.replaced_in)
        where entry.id = {entry_id})
      """)
  }

  db.page<Summary>(rows, "id desc", paging.page())
}
