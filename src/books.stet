// What the books hold, as plain values.
import json { Json }
import sql { Row }
import time { Date }
import ./access { CategoryId, ClientId, ProjectId }
import ./pricing { Minutes, Price, Terms }

// Where work is filed: a category of a client's project, and the terms that it's priced on.
pub data Place is Row {
  client_id: ClientId,
  project_id: ProjectId,
  project_name: Text,
  category_id: CategoryId,
  category_name: Text,
  terms: Terms,
}

pub data Work is Row { place: Place, worked_on: Date, minutes: Minutes, price: Price, notes: Text }

// Only open and billed entries count. The others are kept as history, for staff.
pub type Status = open | billed | replaced | withdrawn
pub Status is Json
pub Status is Row
