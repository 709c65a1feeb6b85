// Shows the corrections that refilings have issued. A client sees only their own half of a pair.
import json { Json }
import sql { Row }
import time { Date }
import server/db { Page, PageRequest, Tx }
import server/http
import server/verbs { Verbs }
import ./access { ClientId, EntryId, InvoiceId, LineId, RefilingId, Viewer }
import ./books { CorrectionKind }
import ./fields { Paging }
import ./queries { OnlyPaged }

pub fn add_routes(edit router: access.Router) { router.query("GET /corrections", list) }

// A credit's minutes and amount are negative. It has a `corrects_invoice_id` unless it takes back
// an earlier correction. The corrections of a pair have the same `replacement_id`.
pub data Correction is Json, Row {
  id: LineId,
  kind: CorrectionKind,
  client_id: ClientId,
  entry_id: EntryId,
  replacement_id: Int,
  corrects_invoice_id: InvoiceId?,
  issued_at: Moment,
  worked_on: Date,
  project_name: Text,
  category_name: Text,
  minutes: Int,
  billed_minutes: Int,
  rate_cents: Int,
  amount_cents: Int,
  reason: Text?,
}

pub data Filter is http.Query {
  client_id: ClientId? = none,
  invoice_id: InvoiceId? = none,
  refiling_id: RefilingId? = none,
}

// The latest comes first.
pub fn page(viewer: Viewer, edit tx: Tx, filter: Filter, wanted: PageRequest) -> Page<Correction> {
  var rows: sql.Rows<Correction> = """
    select line.*, (
      select given.reason from {viewer.reasons()} given
      where given.replacement_id = line.replacement_id) as reason
    from {viewer.lines()} where replacement_id is not null and issued_at is not null
    """
  if filter.client_id is some(id) { rows = rows.where("client_id = {id}") }
  if filter.invoice_id is some(id) { rows = rows.where("corrects_invoice_id = {id}") }
  if filter.refiling_id is some(id) {
    rows = rows.where("replacement_id in (select id from {viewer.replacements_of(id)})")
  }

  tx.page<Correction>(rows, "id desc", wanted)
}

fn list(
  viewer: Viewer,
  edit tx: Tx,
  filter: Filter,
  paging: Paging,
  _: OnlyPaged<Filter>,
) -> Page<Correction> {
  page(viewer, edit tx, filter, paging.page())
}
