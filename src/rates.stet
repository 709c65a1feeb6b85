// A category's rates. Only staff reach these routes. Changing or removing one reprices the work on
// its days, as a refiling.
import error
import json { Json }
import sql { Row }
import time { Date }
import server/db { Page, Tx }
import server/verbs { Verbs }
import ./access { CategoryId, Editor, ProjectId, Staff }
import ./fields { Day, Notes, Paging }
import ./places { Destination }
import ./pricing { HourlyRate }
import ./queries { NoFilter, OnlyPaged }
import ./refilings { Answer }
import ./replacing { Old, Step }
import ./sources

pub fn add_routes(edit router: access.Router) {
  router.query("GET /categories/:id/rates", list)
  router.change("POST /rate-changes", change)
  router.change("POST /rate-removals", remove)
}

// The first rate has no start. `is_later` puts it at the head of the list.
data Listed is Row { rate_cents: Int, starts_on: Date?, is_later: Bool = false }
Listed is Json { skip is_later }

fn list(
  staff: Staff,
  edit tx: Tx,
  id: CategoryId,
  paging: Paging,
  _: OnlyPaged<NoFilter>,
) -> Page<Listed> {
  viewer = access.as_viewer(staff)
  _ = error.found(tx.one<CategoryId>("select id from {viewer.categories()} where id = {id}"))
  rows: sql.Rows<Listed> = """
    select rate_cents, null::date as starts_on, false as is_later
    from {viewer.categories()} where id = {id}
    union all select rate_cents, starts_on, true from {viewer.rates()} where category_id = {id}
    """
  tx.page<Listed>(rows, "is_later, starts_on", paging.page())
}

data Change is Json {
  category_id: CategoryId,
  rate_cents: HourlyRate,
  starts_on: Day? = none,
  reason: Notes = "",
  preview: Bool = false,
}

fn change(editor: Editor, edit tx: Tx, request: Change) -> Answer {
  claim before refilings.submit(_, _, _, _, _, is_preview) { is_preview == request.preview }
  claim before refilings.submit(_, _, _, _, steps, _) {
    any repricings(_, _, _, id, since) returned found {
      id == request.category_id and since == request.starts_on and steps == found
    }
  }

  // The rates are read once they've been changed.
  claim before repricings(_, _, _, _, _) { Tx.must_change returned _ }

  Change { category_id, rate_cents, starts_on, .. } = request
  project_id = unmerged_project_of(editor, edit tx, category_id)
  if starts_on is some(day) {
    tx.must_change("""
      insert into {access.rates(editor)} (category_id, starts_on, rate_cents)
      values ({category_id}, {day}, {rate_cents})
      on conflict (category_id, starts_on) do update set rate_cents = excluded.rate_cents
      """)
  } else {
    tx.must_change(
      "update {access.categories(editor)} set rate_cents = {rate_cents} where id = {category_id}"
    )
  }

  steps = repricings(editor, edit tx, project_id, category_id, starts_on)
  refilings.submit(editor, edit tx, :rate_change, request.reason, steps, request.preview)
}

data Removal is Json {
  category_id: CategoryId,
  starts_on: Day,
  reason: Notes = "",
  preview: Bool = false,
}

fn remove(editor: Editor, edit tx: Tx, request: Removal) -> Answer {
  claim before refilings.submit(_, _, _, _, _, is_preview) { is_preview == request.preview }
  claim before refilings.submit(_, _, _, _, steps, _) {
    any repricings(_, _, _, id, since) returned found {
      id == request.category_id and since == request.starts_on and steps == found
    }
  }

  // The rates are read once they've been changed.
  claim before repricings(_, _, _, _, _) { Tx.execute_one<Date>(_, _) returned some(_) }

  Removal { category_id, starts_on, .. } = request
  project_id = unmerged_project_of(editor, edit tx, category_id)
  _ = tx.execute_one<Date>("""
    delete from {access.rates(editor)} where category_id = {category_id} and starts_on = {starts_on}
    returning starts_on
    """)
    else fail error.not_found("no rate of category {category_id.value} starts on that day")

  steps = repricings(editor, edit tx, project_id, category_id, starts_on)
  refilings.submit(editor, edit tx, :rate_change, request.reason, steps, request.preview)
}

fn unmerged_project_of(editor: Editor, edit tx: Tx, id: CategoryId) -> ProjectId {
  project_id = error.found(
    tx.one<ProjectId>("select project_id from {access.categories(editor)} where id = {id}")
  )
  places.check_not_merged(editor, edit tx, project_id)
  project_id
}

// Brings the work from `since` until the category's next rate into line with the rates as they now
// are. Other days are left alone, since an entry from before rates had dates may be at any rate.
fn repricings(
  editor: Editor,
  edit tx: Tx,
  project_id: ProjectId,
  category_id: CategoryId,
  since: Date?,
) -> List<Step> {
  claim if succeeds {
    any steps_for(olds, rates, id) returned steps {
      result == steps
        and id == category_id
        and (any places.destination(_, _, _) returned read { identical(read, rates) })
        and any sources.category_entries(_, _, _, asked, days) returned found {
          asked == id and days == rates.schedule.span_from(id, since) and found == olds
        }
    }
  }

  destination = places.destination(editor, edit tx, project_id)
  days = destination.schedule.span_from(category_id, since)
  olds = sources.category_entries(editor, edit tx, project_id, category_id, days)
  steps_for(olds, destination, category_id)
}

fn steps_for(olds: [Old], rates: Destination, id: CategoryId) -> List<Step> {
  // No entry is left at a rate other than its day's.
  claim if succeeds {
    every entry in olds {
      rates.has_rate(id, entry.work.worked_on, entry.work.place.terms.rate_cents)
        or any step in result { step.olds == [entry] }
    }
  }

  // Each step gives one of the entries its day's rate, which it didn't have.
  claim if succeeds {
    every step in result {
      step.olds is [entry]
        and step.parts is [part]
        and olds.has(entry)
        and step == replacing.repricing(entry, part.place.terms.rate_cents)
        and rates.has_rate(id, entry.work.worked_on, part.place.terms.rate_cents)
        and part.place.terms.rate_cents != entry.work.place.terms.rate_cents
    }
  }

  // No entry is replaced twice, which would double its minutes and its credit.
  claim if succeeds and olds.all_distinct(entry => entry.id) {
    result.all_distinct(step => step.olds[0].id)
  }

  var steps = List<Step>()
  for at, entry in olds {
    invariant every step in steps { step.olds is [done] and olds[..at].has(done) }

    rate_cents = rates.place(id, entry.work.worked_on).terms.rate_cents
    if rate_cents != entry.work.place.terms.rate_cents {
      steps.push(replacing.repricing(entry, rate_cents))
    }
  }

  steps
}
