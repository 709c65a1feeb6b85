// Saves or previews a refiling, and shows it to staff. A refiling is one request, which has a
// replacement for each group of entries that it changes. It names both sides of a move, so no
// client may see it, apart from a reason that reasons.stet allows.
import error
import format
import json { Json }
import sql { Everyone, Row }
import server/db { Page, Tx }
import server/http { Created, Reply }
import server/row
import server/verbs { Verbs }
import ./access { AccountId, ClientId, Editor, Entries, EntryId, Lines, RefilingId, Staff, Viewer }
import ./discretion { Draft }
import ./fields { Paging }
import ./postings { CorrectionRow, EntryRow, Posting, Stamp }
import ./previews { Preview }
import ./queries { OnlyPaged }
import ./reasons
import ./replacing { Outcome, Refusal, Step }
import ./sides

pub fn add_routes(edit router: access.Router) {
  router.read("GET /refilings", list)
  router.query("GET /refilings/:id", show)
}

pub type Kind = move | split | combination | merge | rate_change
pub Kind is Json
pub Kind is Row

// `credited_cents` is negative, as each credit is.
pub data Summary is Json, Row {
  id: RefilingId,
  kind: Kind,
  reason: Text,
  account_id: AccountId,
  made_at: Moment,
  minutes: Int,
  credited_cents: Int,
  charged_cents: Int,
}

pub data Replacement is Json, Row {
  id: Int,
  old_entry_ids: List<EntryId>,
  new_entry_ids: List<EntryId>,
}

pub data Refiling is Json { summary: format.Flat<Summary>, replacements: List<Replacement> }

pub type Answer = saved(Refiling) | previewed(Preview)

pub Answer is Reply {
  fn respond(take self) -> http.Response {
    match self {
      :saved(refiling) => Created(refiling).respond()
      :previewed(preview) => Reply.respond(preview)
    }
  }
}

// ## Submitting

// Every refiling is checked here, and then saved or previewed. If any step is refused, nothing is
// saved. A preview also undoes whatever its handler has written, such as a rate.
pub fn submit(
  editor: Editor,
  edit tx: Tx,
  kind: Kind,
  reason: Str,
  steps: [Step],
  is_preview: Bool,
) -> Answer {
  // A preview writes nothing, and ends the transaction with a rollback.
  claim if is_preview {
    wrote_nothing() and if succeeds { Tx.rollback called }
  }

  claim if succeeds and is_preview { is_preview_of(result, steps) }

  // Otherwise the steps' entries and corrections are inserted once, and no others are.
  claim if succeeds and not is_preview { insert returned _ and Tx.rollback never called }
  claim insert.calls.size <= 1
  claim Tx.insert_all.calls.size <= 2
  claim before insert(_, _, posted) { carries_out(posted, steps) }
  claim before insert(_, _, posted) { was_checked_for_sides(posted, steps) }

  // A reason that's saved is screened as it was typed, once the corrections are there.
  claim before reasons.screen(_, _, _, screened, _) { screened == reason and insert returned _ }
  claim if succeeds and not is_preview and not reason.is_empty() { reasons.screen returned _ }

  // A crossing that's saved takes back earlier reasons, even if it has none. Nothing else does.
  claim if succeeds and not is_preview and sides.is_crossing(steps) {
    reasons.withhold_history returned _
  }

  claim before reasons.withhold_history(_, _, _) {
    not is_preview and sides.is_crossing(steps) and insert returned _
  }

  outcomes = outcomes_of(steps)
  check_texts(editor, edit tx, reason, steps)
  if is_preview {
    tx.rollback()
    return :previewed(previews.preview_of(steps, outcomes))
  }

  saved_sides = sides.to_save(steps)
  summary = save_summary(editor, edit tx, kind, reason, outcomes, saved_sides.of_refiling)
  save_replacements(editor, edit tx, summary, steps, outcomes, saved_sides.of_entries)
  reasons.settle(editor.screener(), edit tx, summary.id, reason, saved_sides.is_crossing)
  :saved(find(editor.viewer(), edit tx, summary.id))
}

// ## What's promised

spec fn wrote_nothing() -> Bool {
  Tx.execute never called
    and Tx.execute_one never called
    and Tx.execute_all never called
    and Tx.insert_all never called
}

// Its figures come from the outcomes that the real request would save.
spec fn is_preview_of(answer: Answer, steps: [Step]) -> Bool {
  any outcomes_of(asked) returned outcomes {
    asked == steps and answer == :previewed(previews.preview_of(steps, outcomes))
  }
}

// The rows for each step keep the promises of replacing.stet.
spec fn carries_out(posted: [Posting], steps: [Step]) -> Bool {
  any postings.post_all(outcomes, stamps, _) returned _ {
    steps.size == outcomes.size == stamps.size == posted.size and every at, step in steps {
      replacing.is_outcome_of(outcomes[at], step.olds, step.parts)
        and postings.records(posted[at], outcomes[at], stamps[at])
    }
  }
}

// New notes have been checked for the name of every side. Each new entry of a crossing remembers
// those clients, and any other remembers those of its own step.
spec fn was_checked_for_sides(posted: [Posting], steps: [Step]) -> Bool {
  any discretion.check_notes(_, _, drafts, all_sides) returned _ {
    (every step in steps { lists_new_notes(drafts, step) })
      and (every id: ClientId {
        all_sides.has(id) == any step in steps { sides.has_side(step, id) }
      })
      and posted.size == steps.size
      and every at, posting in posted {
        every entry in posting.entries {
          if not sides.is_crossing(steps) {
            every id: ClientId { entry.side_ids.has(id) == sides.has_side(steps[at], id) }
          } else {
            entry.side_ids == all_sides
          }
        }
      }
  }
}

spec fn lists_new_notes(drafts: [Draft], step: Step) -> Bool {
  every part in step.parts {
    if part.notes is some(notes) {
      any draft in drafts {
        draft.notes == notes and draft.reader == part.place.client_id
      }
    }
  }
}

// ## Checking

fn outcomes_of(steps: [Step]) -> List<Outcome> {
  claim if succeeds {
    result.size == steps.size
      and every at, step in steps { replacing.is_outcome_of(result[at], step.olds, step.parts) }
  }

  steps.map(step => {
    replacing.replace_entries(step.olds, step.parts) catch refusal {
      fail refusal_error(refusal, step.olds[0].id.value)
    }
  })
}

fn refusal_error(refusal: Refusal, id: Int) -> error.Error {
  match refusal {
    :minutes_differ =>
      error.new(422, "the parts must add up to the minutes of entry {id}", code: "minutes_differ")
    :days_differ => error.new(422, "the entries must be of one day", code: "days_differ")
    :partly_billed =>
      error.conflict("the entries must be all open or all billed", code: "partly_billed")
    :already_there => error.conflict("entry {id} is already there", code: "already_there")
  }
}

// Refuses new notes that name the other side, and text that can't be saved.
fn check_texts(editor: Editor, edit tx: Tx, reason: Str, steps: [Step]) {
  drafts = drafts_in(steps)
  discretion.check_notes(editor, edit tx, drafts, sides.of_steps(steps))

  // Postgres would refuse a NUL, with this same error, but a preview doesn't send it the text.
  if reason.has('\0') or drafts.any(draft => draft.notes.has('\0')) {
    fail error.bad_request("a value is invalid")
  }
}

fn drafts_in(steps: [Step]) -> List<Draft> {
  claim every step in steps { lists_new_notes(result, step) }

  var drafts = List<Draft>()
  for step in steps {
    drafts += step.parts.filter_map(part => {
      Draft { notes: try part.notes, reader: part.place.client_id }
    })
  }

  drafts
}

// ## Saving

// Inserts the refiling's own row, with its totals.
fn save_summary(
  editor: Editor,
  edit tx: Tx,
  kind: Kind,
  reason: Str,
  outcomes: [Outcome],
  side_ids: [ClientId],
) -> Summary {
  minutes = outcomes.sum(outcome => outcome.new.sum(new => Int(new.work.minutes)))
  credited = outcomes.sum(outcome => outcome.credits.sum(credit => credit.item.amount_cents))
  charged = outcomes.sum(outcome => outcome.new.sum(new => new.charge?.amount_cents else 0))
  row.required(tx.execute_one<Summary>("""
    insert into {access.refilings(editor)}
      (kind, reason, account_id, made_at, minutes, credited_cents, charged_cents, side_ids)
    values ({kind}, {reason}, {editor.account_id}, clock_timestamp(),
      {minutes}, {credited}, {charged}, {side_ids}::bigint[])
    returning *
    """))
}

// Takes ids for the new rows, and then puts each step's new entries in place of its old ones.
fn save_replacements(
  editor: Editor,
  edit tx: Tx,
  summary: Summary,
  steps: [Step],
  outcomes: [Outcome],
  side_ids: [List<ClientId>],
) {
  replacement_ids = tx.execute_all<Int>("""
    insert into {access.replacements(editor)} (refiling_id)
    select {summary.id} from generate_series(1, {steps.size}) returning id
    """)
  new_count = outcomes.sum(outcome => outcome.new.size)
  entry_ids =
    tx.execute_all<EntryId>("select nextval('entry_id_seq') from generate_series(1, {new_count})")
  stamps = List.filled_by(replacement_ids.size, at => Stamp {
    replacement_id: replacement_ids[at],
    issued_at: summary.made_at,
    side_ids: side_ids[at],
  })

  retire(editor, edit tx, steps, replacement_ids)
  insert(editor, edit tx, postings.post_all(outcomes, stamps, entry_ids))
}

// One statement marks all of the old entries. It looks each one's replacement up in a JSON object.
fn retire(editor: Editor, edit tx: Tx, steps: [Step], replacement_ids: [Int]) {
  var ids = List<EntryId>(), replaced_in = Map<Text, Int>()
  for at, step in steps {
    for entry in step.olds {
      ids.push(entry.id)
      replaced_in["{entry.id.value}"] = replacement_ids[at]
    }
  }

  tx.execute("""
    update {access.entries(editor)}
    set status = 'replaced', replaced_in = ({json.AsText(replaced_in)}::jsonb ->> id::text)::bigint
    where id = any({ids})
    """)
}

fn insert(editor: Editor, edit tx: Tx, posted: [Posting]) {
  claim Tx.insert_all.calls.size <= 2
  claim if succeeds {
    any Tx.insert_all<Entries, Everyone, EntryRow>(_, _, items, _) returned _ {
      items == posted.flat_map(posting => copy posting.entries)
    }
  }

  claim if succeeds {
    any Tx.insert_all<Lines, Everyone, CorrectionRow>(_, _, items, _) returned _ {
      items == posted.flat_map(posting => posting.credits + posting.charges)
    }
  }

  _ = tx.insert_all(access.entries(editor), posted.flat_map(posting => copy posting.entries))
  _ = tx.insert_all(
    access.lines(editor),
    posted.flat_map(posting => posting.credits + posting.charges),
  )
}

// ## Showing

fn show(staff: Staff, edit tx: Tx, id: RefilingId) -> Refiling {
  find(access.as_viewer(staff), edit tx, id)
}

fn find(viewer: Viewer, edit tx: Tx, id: RefilingId) -> Refiling {
  summary = error.found(tx.find<Summary>(viewer.refilings(), id))
  all = viewer.entries()
  replacements = tx.all<Replacement>("""
    select id,
      array(select entry.id from {all} where entry.replaced_in = replacement.id order by entry.id)
        as old_entry_ids,
      array(select entry.id from {all} where entry.made_in = replacement.id order by entry.id)
        as new_entry_ids
    from {viewer.replacements_of(id)} order by id
    """)
  Refiling { summary: format.Flat(summary), replacements }
}

// With an entry's id, this lists the refiling that made the entry and the one that replaced it.
data Filter is http.Query { entry_id: EntryId? = none }

fn list(staff: Staff, filter: Filter, paging: Paging, _: OnlyPaged<Filter>) -> Page<Summary> {
  viewer = access.as_viewer(staff)
  var rows = viewer.refilings()
  if filter.entry_id is some(entry_id) {
    rows = rows.where("""
      id in (
        select replacement.refiling_id from {viewer.entries()}
          join {viewer.replacements()} on replacement.id in (entry.made_in, entry.replaced_in)
        where entry.id = {entry_id})
      """)
  }

  db.page<Summary>(rows, "id desc", paging.page())
}
