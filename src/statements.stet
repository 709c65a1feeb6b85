// One client's entries, invoices and corrections together, as they stood at one moment.
import error
import json { Json }
import sql { Row }
import server/db { Page, PageRequest, Tx }
import server/http
import server/row
import server/verbs { Verbs }
import ./access { ClientId, Viewer }
import ./corrections { Correction }
import ./entries { EntryView }
import ./fields
import ./invoices { Invoice }
import ./queries { Only }

pub fn add_routes(edit router: access.Router) { router.query("GET /statement", show) }

// These cover all of the client's history. `billed_cents` is the invoices and corrections together.
data Totals is Json, Row {
  minutes: Int,
  open_cents: Int,
  invoiced_cents: Int,
  credited_cents: Int,
  charged_cents: Int,
  billed_cents: Int,
}

// Each list is its latest page, and its `next` goes on at that list's own route.
data Statement is Json {
  client_id: ClientId,
  client_name: Text,
  totals: Totals,
  entries: Page<EntryView>,
  invoices: Page<Invoice>,
  corrections: Page<Correction>,
}

// Staff have to say whose statement they want.
data Whose is http.Query { client_id: ClientId? = none }

fn show(viewer: Viewer, edit tx: Tx, whose: Whose, _: Only<Whose>) -> Statement {
  client_id = error.check_field("client_id", whose.client_id else viewer.client_id(), "is needed")
  client_name =
    error.found(tx.one<Text>("select name from {viewer.clients()} where id = {client_id}"))

  latest = PageRequest { limit: fields.page_size }
  Statement {
    client_id,
    client_name,
    totals: totals(viewer, edit tx, client_id),
    entries: entries.page(viewer, edit tx, entries.Filter { client_id }, latest),
    invoices: invoices.page(viewer, edit tx, client_id, latest),
    corrections: corrections.page(viewer, edit tx, corrections.Filter { client_id }, latest),
  }
}

fn totals(viewer: Viewer, edit tx: Tx, client_id: ClientId) -> Totals {
  row.required(tx.one<Totals>("""
    select * from (
      select coalesce(sum(minutes), 0)::bigint as minutes,
        coalesce(sum(amount_cents) filter (where status = 'open'), 0)::bigint as open_cents
      from {viewer.entries()} where client_id = {client_id} and status in ('open', 'billed')
    ) work, (
      select
        coalesce(sum(amount_cents) filter (where kind = 'invoiced'), 0)::bigint as invoiced_cents,
        coalesce(sum(amount_cents) filter (where kind = 'credit'), 0)::bigint as credited_cents,
        coalesce(sum(amount_cents) filter (where kind = 'charge'), 0)::bigint as charged_cents,
        coalesce(sum(amount_cents), 0)::bigint as billed_cents
      from {viewer.lines()} where client_id = {client_id}
    ) ledger
    """))
}
