// Invoices. Each keeps its own copy of the names and amounts that it shows, and is never changed.
import error
import format { Flat }
import json { Json }
import sql { Row }
import server/db { Page, PageRequest, Tx }
import server/http { Created }
import server/row
import server/verbs { Verbs }
import ./access { ClientId, Editor, EntryId, InvoiceId, LineId, Viewer }
import ./books { Entry, Item }
import ./entries
import ./fields { Day, Paging }
import ./queries { OnlyPaged }

pub fn add_routes(edit router: access.Router) {
  router.change("POST /invoices", issue)
  router.query("GET /invoices", list)
  router.query("GET /invoices/:id", show)
}

// An invoice's id is its number. They count up from 1, with no gaps.
pub data Invoice is Json, Row {
  id: InvoiceId,
  client_id: ClientId,
  client_name: Text,
  issued_at: Moment,
  line_count: Int,
  total_cents: Int,
}

data Line is Row { id: LineId, entry_id: EntryId, item: Item }
data LineView is Json { id: LineId, entry_id: EntryId, item: Flat<Item> }
data InvoiceView is Json { invoice: Flat<Invoice>, lines: List<LineView> }

fn show(viewer: Viewer, edit tx: Tx, id: InvoiceId) -> InvoiceView {
  invoice = error.found(tx.find<Invoice>(viewer.invoices(), id))
  lines = tx.all<Line>("select * from {viewer.lines()} where invoice_id = {id} order by id")
  InvoiceView {
    invoice: Flat(invoice),
    lines: lines.map(line => LineView {
      id: line.id,
      entry_id: line.entry_id,
      item: Flat(copy line.item),
    }),
  }
}

pub fn page(
  viewer: Viewer,
  edit tx: Tx,
  client_id: ClientId?,
  wanted: PageRequest,
) -> Page<Invoice> {
  var rows = viewer.invoices()
  if client_id is some(id) { rows = rows.where("client_id = {id}") }
  tx.page<Invoice>(rows, "id desc", wanted)
}

data Filter is http.Query { client_id: ClientId? = none }

fn list(
  viewer: Viewer,
  edit tx: Tx,
  filter: Filter,
  paging: Paging,
  _: OnlyPaged<Filter>,
) -> Page<Invoice> {
  page(viewer, edit tx, filter.client_id, paging.page())
}

data NewInvoice is Json { client_id: ClientId, through: Day? = none }

data NewLine is Row {
  kind: Text,
  client_id: ClientId,
  invoice_id: InvoiceId,
  entry_id: EntryId,
  item: Item,
}

// Bills all of a client's open entries, or those up to and including a day.
fn issue(editor: Editor, edit tx: Tx, new: NewInvoice) -> Created<InvoiceView> {
  (viewer, client_id) = (editor.viewer(), new.client_id)
  client_name =
    error.found(tx.one<Text>("select name from {access.clients(editor)} where id = {client_id}"))

  var rows = entries.rows(viewer).where("client_id = {client_id} and status = 'open'")
  if new.through is some(day) { rows = rows.where("worked_on <= {day}") }
  open = tx.all<Entry>("select * from {rows} order by worked_on, id")
  if open.is_empty() {
    fail error.conflict("there's no open work to bill", code: "nothing_to_bill")
  }

  invoices = access.invoices(editor)
  number = row.required(tx.one<Int>("select coalesce(max(id), 0) + 1 from {invoices}"))
  total_cents = open.sum(entry => Int(entry.work.price.amount_cents))
  invoice_id = row.required(tx.execute_one<InvoiceId>("""
    insert into {invoices} (id, client_id, client_name, issued_at, line_count, total_cents)
    values ({number}, {client_id}, {client_name}, clock_timestamp(), {open.size}, {total_cents})
    returning id
    """))

  _ = tx.insert_all(
    access.lines(editor),
    open.map(entry => {
      NewLine {
        kind: "invoiced",
        client_id,
        invoice_id,
        entry_id: entry.id,
        item: entry.work.item(),
      }
    }),
  )

  ids = open.map(entry => entry.id)
  tx.execute("update {access.entries(editor)} set status = 'billed' where id = any({ids})")
  Created(show(viewer, edit tx, invoice_id))
}
