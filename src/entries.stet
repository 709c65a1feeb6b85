// Time entries. Staff record them, and a client sees their own. Only an entry's notes can be
// edited.
import error
import json { Json }
import sql { Row }
import time { Date }
import server/db { Page, PageRequest, Tx }
import server/http { Created }
import server/row
import server/verbs { Verbs }
import ./access { CategoryId, ClientId, Editor, EntryId, ProjectId, RefilingId, Viewer }
import ./books { Entry, Status }
import ./discretion { Draft }
import ./fields { Day, Notes, Paging }
import ./places
import ./pricing { Minutes, Rounding }
import ./queries { OnlyPaged }

pub fn add_routes(edit router: access.Router) {
  router.change("POST /entries", create)
  router.query("GET /entries", list)
  router.query("GET /entries/:id", show)
  router.change("PATCH /entries/:id", change_notes)
  router.change("DELETE /entries/:id", withdraw)
}

// A client is sent this, so nothing in it may come from another client's rows.
pub data EntryView is Json, Row {
  id: EntryId,
  client_id: ClientId,
  project_id: ProjectId,
  project_name: Text,
  category_id: CategoryId,
  category_name: Text,
  worked_on: Date,
  minutes: Int,
  notes: Text,
  rate_cents: Int,
  increment_minutes: Int,
  rounding: Rounding,
  billed_minutes: Int,
  amount_cents: Int,
  status: Status,
}

// The viewer's entries, with the names that their projects and categories have now.
pub fn rows(viewer: Viewer) -> sql.Rows<Entry> {
  """
    select entry.*, project.name as project_name, category.name as category_name
    from {viewer.entries()}
      join {viewer.projects()} on project.id = entry.project_id
      join {viewer.categories()} on category.id = entry.category_id
    """
}

fn show(viewer: Viewer, edit tx: Tx, id: EntryId) -> EntryView {
  error.found(tx.find<EntryView>(rows(viewer), id))
}

pub data Filter is http.Query {
  client_id: ClientId? = none,
  project_id: ProjectId? = none,
  refiling_id: RefilingId? = none,  // The refiling that made them.
  status: Status? = none,
  since: Day? = none,
  through: Day? = none,
}

// The latest work comes first. History is left out unless the filter asks for it.
pub fn page(viewer: Viewer, edit tx: Tx, filter: Filter, wanted: PageRequest) -> Page<EntryView> {
  var found = rows(viewer)
  found = match filter.status {
    some(status) => found.where("status = {status}")
    none => found.where("status in ('open', 'billed')")
  }

  if filter.client_id is some(id) { found = found.where("client_id = {id}") }
  if filter.project_id is some(id) { found = found.where("project_id = {id}") }
  if filter.since is some(day) { found = found.where("worked_on >= {day}") }
  if filter.through is some(day) { found = found.where("worked_on <= {day}") }
  if filter.refiling_id is some(id) {
    made = viewer.entries().where("made_in in (select id from {viewer.replacements_of(id)})")
    found = found.where("id in (select id from {made})")
  }

  tx.page<EntryView>(found, "worked_on desc, id desc", wanted)
}

fn list(
  viewer: Viewer,
  edit tx: Tx,
  filter: Filter,
  paging: Paging,
  _: OnlyPaged<Filter>,
) -> Page<EntryView> {
  page(viewer, edit tx, filter, paging.page())
}

data NewEntry is Json {
  project_id: ProjectId,
  category_id: CategoryId,
  worked_on: Day,
  minutes: Minutes,
  notes: Notes = "",
}

fn create(editor: Editor, edit tx: Tx, new: NewEntry) -> Created<EntryView> {
  place = places.destination(editor, edit tx, new.project_id).place(new.category_id, new.worked_on)
  terms = place.terms
  price = pricing.price_of(new.minutes, terms)
  id = row.required(tx.execute_one<EntryId>("""
    insert into {access.entries(editor)} (
      client_id, project_id, category_id, worked_on, minutes, notes, status,
      rate_cents, increment_minutes, rounding, billed_minutes, amount_cents)
    values (
      {place.client_id}, {place.project_id}, {place.category_id}, {new.worked_on}, {new.minutes},
      {new.notes}, 'open', {terms.rate_cents}, {terms.increment_minutes}, {terms.rounding},
      {price.billed_minutes}, {price.amount_cents})
    returning id
    """))
  Created(show(editor.viewer(), edit tx, id))
}

data NewNotes is Json { notes: Notes }

fn change_notes(editor: Editor, edit tx: Tx, id: EntryId, new: NewNotes) -> EntryView {
  claim before Tx.must_change(_, _) {
    any discretion.check_notes(_, _, drafts, _) returned _ {
      drafts is [draft] and draft.notes == new.notes
    }
  }

  viewer = editor.viewer()
  entry = error.found(tx.find<Entry>(rows(viewer), id))
  if entry.status is :replaced | :withdrawn {
    fail error.conflict("entry {id.value} is {entry.status}", code: "not_current")
  }

  draft = Draft { notes: new.notes, reader: entry.work.place.client_id }
  discretion.check_notes(editor, edit tx, [draft], entry.side_ids)
  tx.must_change("update {access.entries(editor)} set notes = {new.notes} where id = {id}")
  show(viewer, edit tx, id)
}

// Takes back an entry that was recorded by mistake, if it hasn't been billed.
fn withdraw(editor: Editor, edit tx: Tx, id: EntryId) {
  entry = show(editor.viewer(), edit tx, id)
  if entry.status != :open {
    fail error.conflict("entry {id.value} is {entry.status}", code: "not_open")
  }

  tx.must_change("update {access.entries(editor)} set status = 'withdrawn' where id = {id}")
}
