// A client's projects, each with its rounding, and its task categories with their rates. Only staff
// reach these routes. A change of rounding leaves the entries that exist as they are. Rates are
// changed in rates.stet.
import error
import json { Json }
import sql { Row }
import unicode
import server/db { Page, Tx }
import server/http { Created }
import server/row
import server/verbs { Verbs }
import ./access { CategoryId, ClientId, Editor, ProjectId, Staff, Viewer }
import ./fields { Name, Paging }
import ./pricing { HourlyRate, Increment, Rounding }
import ./queries { NoFilter, OnlyPaged }

pub fn add_routes(edit router: access.Router) {
  router.change("POST /projects", create)
  router.read("GET /projects", list)
  router.read("GET /projects/:id", show)
  router.change("PATCH /projects/:id", change)
  router.change("POST /projects/:id/categories", create_category)
  router.query("GET /projects/:id/categories", list_categories)
  router.change("PATCH /categories/:id", change_category)
}

// ## Projects

data Project is Json, Row {
  id: ProjectId,
  client_id: ClientId,
  name: Text,
  increment_minutes: Increment,
  rounding: Rounding,
  merged_into_id: ProjectId?,
}

data NewProject is Json {
  client_id: ClientId,
  name: Name,
  increment_minutes: Increment = 1,
  rounding: Rounding = :up,
}

fn create(editor: Editor, edit tx: Tx, new: NewProject) -> Created<Project> {
  _ = error.found(
    tx.one<ClientId>("select id from {access.clients(editor)} where id = {new.client_id}")
  )

  Created(row.required(tx.execute_one<Project>("""
    insert into {access.projects(editor)} (client_id, name, increment_minutes, rounding)
    values ({new.client_id}, {new.name}, {new.increment_minutes}, {new.rounding}) returning *
    """)))
}

data Filter is http.Query { client_id: ClientId? = none }

fn list(staff: Staff, filter: Filter, paging: Paging, _: OnlyPaged<Filter>) -> Page<Project> {
  var rows = access.as_viewer(staff).projects()
  if filter.client_id is some(client_id) { rows = rows.where("client_id = {client_id}") }
  db.page<Project>(rows, "id", paging.page())
}

fn show(staff: Staff, id: ProjectId) -> Project {
  error.found(db.find<Project>(access.as_viewer(staff).projects(), id))
}

data ProjectChanges is Json {
  name: Name? = none,
  increment_minutes: Increment? = none,
  rounding: Rounding? = none,
}

fn change(editor: Editor, edit tx: Tx, id: ProjectId, changes: ProjectChanges) -> Project {
  error.found(tx.execute_one<Project>("""
    update {access.projects(editor)}
    set name = coalesce({changes.name}, name),
      increment_minutes = coalesce({changes.increment_minutes}, increment_minutes),
      rounding = coalesce({changes.rounding}, rounding)
    where id = {id} returning *
    """))
}

// ## Categories
// `name_key` is the name without its case. It's unique in a project, so a name finds one category.

data Category is Json, Row { id: CategoryId, project_id: ProjectId, name: Text, rate_cents: Int }
data NewCategory is Json { name: Name, rate_cents: HourlyRate }

// Each category has today's rate, by UTC, in place of its first.
fn categories_today(viewer: Viewer) -> sql.Rows<Category> {
  """
    select id, project_id, name, coalesce((
      select rate.rate_cents from {viewer.rates()}
      where rate.category_id = category.id
        and rate.starts_on <= (select (clock_timestamp() at time zone 'UTC')::date)
      order by rate.starts_on desc limit 1), category.rate_cents) as rate_cents
    from {viewer.categories()}
    """
}

fn create_category(
  editor: Editor,
  edit tx: Tx,
  id: ProjectId,
  new: NewCategory,
) -> Created<Category> {
  project = error.found(tx.find<Project>(access.projects(editor), id))
  Created(row.required(tx.execute_one<Category>("""
    insert into {access.categories(editor)} (project_id, name, name_key, rate_cents)
    values ({project.id}, {new.name}, {unicode.name_key(new.name)}, {new.rate_cents}) returning *
    """)))
}

fn list_categories(
  staff: Staff,
  edit tx: Tx,
  id: ProjectId,
  paging: Paging,
  _: OnlyPaged<NoFilter>,
) -> Page<Category> {
  project = error.found(tx.find<Project>(access.as_viewer(staff).projects(), id))
  rows = categories_today(access.as_viewer(staff)).where("project_id = {project.id}")
  tx.page<Category>(rows, "id", paging.page())
}

data CategoryChanges is Json { name: Name? = none }

fn change_category(
  editor: Editor,
  edit tx: Tx,
  id: CategoryId,
  changes: CategoryChanges,
) -> Category {
  name_key = changes.name.map(name => unicode.name_key(name))
  tx.execute("""
    update {access.categories(editor)}
    set name = coalesce({changes.name}, name), name_key = coalesce({name_key}, name_key)
    where id = {id}
    """)
  error.found(tx.find<Category>(categories_today(editor.viewer()), id))
}
