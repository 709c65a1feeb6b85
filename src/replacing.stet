// The rules of refiling. Entries are never edited: old ones are replaced by new ones. A move
// replaces one by one, a split one by several, and a combination several by one.
import sql { Row }
import ./access { ClientId, EntryId, InvoiceId }
import ./books { Item, Place, Work }
import ./pricing { Minutes, Terms, is_price_of }

// What a client was charged for an entry: a line of an invoice, or else an earlier correction.
pub data Charged is Row { invoice_id: InvoiceId?, item: Item }

// An entry that's to be replaced. `charged` is none if it's open.
pub data Old { id: EntryId, work: Work, charged: Charged?, involved: List<ClientId> = [] }

// A new entry that's asked for. Its place has today's terms.
pub data Part { place: Place, minutes: Minutes, notes: Text? }

pub data Credit { client_id: ClientId, entry_id: EntryId, invoice_id: InvoiceId?, item: Item }

// `charge` is none if the new entry is open, and so waits for the next invoice.
pub data New { work: Work, charge: Item? }

pub data Outcome { credits: List<Credit>, new: List<New> }

pub type Refusal = minutes_differ | days_differ | partly_billed | already_there

pub fn replace_entries(olds: [Old], parts: [Part]) -> Outcome {
  require not olds.is_empty()

  first = olds[0]
  if parts.sum(part => Int(part.minutes)) != olds.sum(entry => Int(entry.work.minutes)) {
    fail Refusal.minutes_differ
  }

  if olds.any(entry => entry.work.worked_on != first.work.worked_on) { fail Refusal.days_differ }

  is_billed = first.charged is not none
  if olds.any(entry => (entry.charged is not none) != is_billed) { fail Refusal.partly_billed }

  is_move = olds.size == 1 and parts.size == 1
  if is_move and parts[0].place.category_id == first.work.place.category_id {
    fail Refusal.already_there
  }

  new = parts.map(part => {
    terms = terms_for(olds, part.place)

    // Only a move within one client carries its notes along.
    keeps_notes = is_move and part.place.client_id == first.work.place.client_id
    work = Work {
      place: Place { ..part.place, terms },
      worked_on: first.work.worked_on,
      minutes: part.minutes,
      price: pricing.price_of(part.minutes, terms),
      notes: part.notes else if keeps_notes { first.work.notes } else { "" },
    }

    New { charge: if is_billed { work.item() } else { none }, work }
  })

  Outcome { credits: olds.filter_map(credit_for), new }
}

// The clients on every side of this replacement, and of those that led to it.
pub fn involved_clients(olds: [Old], parts: [Part]) -> List<ClientId> {
  var involved = Set.of(parts.map(part => part.place.client_id))
  for entry in olds {
    involved.extend([entry.work.place.client_id])
    involved.extend(entry.involved)
  }

  involved.keys()
}

// Work that stays in its category keeps its terms, so that a client isn't charged a later rate for
// the part of an entry that was right.
fn terms_for(olds: [Old], place: Place) -> Terms {
  require not olds.is_empty()

  kept = olds[0].work.place.terms
  stays = olds.all(entry => {
    entry.work.place.category_id == place.category_id and entry.work.place.terms == kept
  })

  if stays { kept } else { place.terms }
}

// A credit is made from the line that was issued, and nothing is priced again.
fn credit_for(entry: Old) -> Credit? {
  charged = try entry.charged
  item = charged.item
  Credit {
    client_id: entry.work.place.client_id,
    entry_id: entry.id,
    invoice_id: charged.invoice_id,
    item: Item {
      ..item,
      minutes: -item.minutes,
      billed_minutes: -item.billed_minutes,
      amount_cents: -item.amount_cents,
    },
  }
}
