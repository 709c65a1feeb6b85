// What the books hold, as plain values.
import json { Json }
import sql { Row }
import time { Date }
import ./access { CategoryId, ClientId, EntryId, ProjectId }
import ./pricing { Minutes, Price, Terms }

// Where work is filed: a category of a client's project, and the terms that it's priced on.
pub data Place is Row {
  client_id: ClientId,
  project_id: ProjectId,
  project_name: Text,
  category_id: CategoryId,
  category_name: Text,
  terms: Terms,
}

pub data Work is Row { place: Place, worked_on: Date, minutes: Minutes, price: Price, notes: Text }

// Only open and billed entries count. The others are kept as history, for staff.
pub type Status = open | billed | replaced | withdrawn
pub Status is Json
pub Status is Row

// What a line of an invoice or a correction says. It has no notes: a line can never be changed, and
// notes have to be taken back if they turn out to be about another client.
pub data Item is Json, Row {
  worked_on: Date,
  project_name: Text,
  category_name: Text,
  minutes: Int,
  billed_minutes: Int,
  rate_cents: Int,
  amount_cents: Int,
}

pub fn Work.item(self) -> Item {
  Item {
    worked_on: @worked_on,
    project_name: @place.project_name,
    category_name: @place.category_name,
    minutes: @minutes,
    billed_minutes: @price.billed_minutes,
    rate_cents: @place.terms.rate_cents,
    amount_cents: @price.amount_cents,
  }
}

// sides.stet says which clients are an entry's sides.
pub data Entry { id: EntryId, work: Work, status: Status, side_ids: List<ClientId> }
pub Entry is Row { side_ids as "involved_client_ids" }

// A correction takes back what an entry was charged, or charges for one that took its place.
pub type CorrectionKind = credit | charge
pub CorrectionKind is Json
pub CorrectionKind is Row
