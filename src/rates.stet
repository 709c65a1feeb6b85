// A category's rates. Only staff reach these routes.
import error
import json { Json }
import sql { Row }
import time { Date }
import server/db { Page, Tx }
import server/verbs { Verbs }
import ./access { CategoryId, Staff }
import ./fields { Paging }

pub fn add_routes(edit router: access.Router) { router.query("GET /categories/:id/rates", list) }

// The first rate has no start. `is_later` puts it at the head of the list.
data Listed is Row { rate_cents: Int, starts_on: Date?, is_later: Bool = false }
Listed is Json { skip is_later }

fn list(staff: Staff, edit tx: Tx, id: CategoryId, paging: Paging) -> Page<Listed> {
  viewer = access.as_viewer(staff)
  _ = error.found(tx.one<CategoryId>("select id from {viewer.categories()} where id = {id}"))
  rows: sql.Rows<Listed> = """
    select rate_cents, null::date as starts_on, false as is_later
    from {viewer.categories()} where id = {id}
    union all select rate_cents, starts_on, true from {viewer.rates()} where category_id = {id}
    """
  tx.page<Listed>(rows, "is_later, starts_on", paging.page())
}
