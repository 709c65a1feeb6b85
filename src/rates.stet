// A category's rates. Only staff reach these routes. Changing or removing one reprices the work on
// its days, as a refiling.
import error
import json { Json }
import sql { Row }
import time { Date }
import server/db { Page, Tx }
import server/verbs { Verbs }
import ./access { CategoryId, Editor, ProjectId, Staff }
import ./fields { Day, Notes, Paging }
import ./places
import ./pricing { HourlyRate }
import ./refilings { Answer }
import ./replacing { Step }
import ./sources

pub fn add_routes(edit router: access.Router) {
  router.query("GET /categories/:id/rates", list)
  router.change("POST /rate-changes", change)
  router.change("POST /rate-removals", remove)
}

// The first rate has no start. `is_later` puts it at the head of the list.
data Listed is Row { rate_cents: Int, starts_on: Date?, is_later: Bool = false }
Listed is Json { skip is_later }

fn list(staff: Staff, edit tx: Tx, id: CategoryId, paging: Paging) -> Page<Listed> {
  viewer = access.as_viewer(staff)
  _ = error.found(tx.one<CategoryId>("select id from {viewer.categories()} where id = {id}"))
  rows: sql.Rows<Listed> = """
    select rate_cents, null::date as starts_on, false as is_later
    from {viewer.categories()} where id = {id}
    union all select rate_cents, starts_on, true from {viewer.rates()} where category_id = {id}
    """
  tx.page<Listed>(rows, "is_later, starts_on", paging.page())
}

data Change is Json {
  category_id: CategoryId,
  rate_cents: HourlyRate,
  starts_on: Day? = none,
  reason: Notes = "",
  preview: Bool = false,
}

fn change(editor: Editor, edit tx: Tx, request: Change) -> Answer {
  Change { category_id, rate_cents, starts_on, .. } = request
  project_id = unmerged_project_of(editor, edit tx, category_id)
  if starts_on is some(day) {
    tx.must_change("""
      insert into {access.rates(editor)} (category_id, starts_on, rate_cents)
      values ({category_id}, {day}, {rate_cents})
      on conflict (category_id, starts_on) do update set rate_cents = excluded.rate_cents
      """)
  } else {
    tx.must_change(
      "update {access.categories(editor)} set rate_cents = {rate_cents} where id = {category_id}"
    )
  }

  steps = repricings(editor, edit tx, project_id, category_id, starts_on)
  refilings.submit(editor, edit tx, :rate_change, request.reason, steps, request.preview)
}

data Removal is Json {
  category_id: CategoryId,
  starts_on: Day,
  reason: Notes = "",
  preview: Bool = false,
}

fn remove(editor: Editor, edit tx: Tx, request: Removal) -> Answer {
  Removal { category_id, starts_on, .. } = request
  project_id = unmerged_project_of(editor, edit tx, category_id)
  _ = tx.execute_one<Date>("""
    delete from {access.rates(editor)} where category_id = {category_id} and starts_on = {starts_on}
    returning starts_on
    """)
    else fail error.not_found("no rate of category {category_id.value} starts on that day")

  steps = repricings(editor, edit tx, project_id, category_id, starts_on)
  refilings.submit(editor, edit tx, :rate_change, request.reason, steps, request.preview)
}

fn unmerged_project_of(editor: Editor, edit tx: Tx, id: CategoryId) -> ProjectId {
  project_id = error.found(
    tx.one<ProjectId>("select project_id from {access.categories(editor)} where id = {id}")
  )
  places.check_not_merged(editor, edit tx, project_id)
  project_id
}

// Brings the work from `since` until the category's next rate into line with the rates as they now
// are. Other days are left alone, since an entry from before rates had dates may be at any rate.
fn repricings(
  editor: Editor,
  edit tx: Tx,
  project_id: ProjectId,
  category_id: CategoryId,
  since: Date?,
) -> List<Step> {
  destination = places.destination(editor, edit tx, project_id)
  days = destination.schedule.span_from(category_id, since)
  sources.category_entries(editor, edit tx, project_id, category_id, days).filter_map(entry => {
    rate_cents = destination.place(category_id, entry.work.worked_on).terms.rate_cents
    if rate_cents == entry.work.place.terms.rate_cents { return none }
    replacing.repricing(entry, rate_cents)
  })
}
