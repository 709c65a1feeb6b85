// The rules of refiling. Entries are never edited: old ones are replaced by new ones. A move or a
// repricing replaces one by one, a split one by several, and a combination several by one.
import sql { Row }
import ./access { ClientId, EntryId, InvoiceId }
import ./books { Item, Place, Work }
import ./pricing { HourlyRate, Minutes, Terms, is_price_of }

// What a client was charged for an entry: a line of an invoice, or else an earlier correction.
pub data Charged is Row { invoice_id: InvoiceId?, item: Item }

// An entry that's to be replaced. `charged` is none if it's open.
pub data Old { id: EntryId, work: Work, charged: Charged?, side_ids: List<ClientId> = [] }

// A new entry that's asked for. Its place has today's rounding, and the rate for the work's day.
// A part that `reprices` takes its place's terms even though it stays in its category.
pub data Part { place: Place, minutes: Minutes, notes: Text?, reprices: Bool = false }

// Entries to replace, and the parts that take their place.
pub data Step { olds: List<Old>, parts: List<Part> }

pub data Credit { client_id: ClientId, entry_id: EntryId, invoice_id: InvoiceId?, item: Item }

// `charge` is none if the new entry is open, and so waits for the next invoice.
pub data New { work: Work, charge: Item? }

pub data Outcome { credits: List<Credit>, new: List<New> }

pub type Refusal = minutes_differ | days_differ | partly_billed | already_there

// ## What's promised

pub spec fn is_allowed(olds: [Old], parts: [Part]) -> Bool {
  parts.sum(part => part.minutes) == olds.sum(entry => entry.work.minutes)
    and (every entry in olds { entry.work.worked_on == olds[0].work.worked_on })
    and (every entry in olds { (entry.charged is none) == (olds[0].charged is none) })
    and not (olds.size == 1
      and parts.size == 1
      and not parts[0].reprices
      and parts[0].place.category_id == olds[0].work.place.category_id)
}

spec fn stays_put(olds: [Old], place: Place) -> Bool {
  every entry in olds {
    entry.work.place.category_id == place.category_id
      and entry.work.place.terms == olds[0].work.place.terms
  }
}

// The work is where the part asked for, under that place's names, and is priced on its terms.
spec fn is_filed_as(work: Work, part: Part, olds: [Old]) -> Bool {
  keeps_terms = not part.reprices and stays_put(olds, part.place)
  terms = if keeps_terms { olds[0].work.place.terms } else { part.place.terms }
  work.place == Place { ..part.place, terms }
    and work.worked_on == olds[0].work.worked_on
    and work.minutes == part.minutes
    and is_price_of(work.price, work.minutes, terms)
}

// The charge says what the work's own entry says, and nothing else.
spec fn is_charge_for(item: Item, work: Work) -> Bool {
  item.worked_on == work.worked_on
    and item.project_name == work.place.project_name
    and item.category_name == work.place.category_name
    and item.rate_cents == work.place.terms.rate_cents
    and item.minutes == work.minutes
    and item.billed_minutes == work.price.billed_minutes
    and item.amount_cents == work.price.amount_cents
}

// The credit goes to the client who was charged, repeats their line, and cancels it exactly.
spec fn cancels(credit: Credit, entry: Old) -> Bool {
  entry.charged is some(charged)
    and credit.client_id == entry.work.place.client_id
    and credit.entry_id == entry.id
    and credit.invoice_id == charged.invoice_id
    and credit.item.worked_on == charged.item.worked_on
    and credit.item.project_name == charged.item.project_name
    and credit.item.category_name == charged.item.category_name
    and credit.item.rate_cents == charged.item.rate_cents
    and credit.item.minutes + charged.item.minutes == 0
    and credit.item.billed_minutes + charged.item.billed_minutes == 0
    and credit.item.amount_cents + charged.item.amount_cents == 0
}

// Open work gets no corrections. For billed work, each old entry gets one credit, and each new one
// a charge.
spec fn is_corrected(outcome: Outcome, olds: [Old]) -> Bool {
  (if olds.any(entry => entry.charged is none) {
    outcome.credits.is_empty() and every new in outcome.new { new.charge is none }
  })
    and if olds.any(entry => entry.charged is not none) {
      outcome.credits.size == olds.size
        and (every at, credit in outcome.credits { cancels(credit, olds[at]) })
        and every new in outcome.new { new.charge is some(item) and is_charge_for(item, new.work) }
    }
}

// A client reads only notes that were written for this part, or that were already theirs and
// have followed a move or a repricing.
spec fn has_own_notes(work: Work, part: Part, olds: [Old], parts: [Part]) -> Bool {
  if part.notes is some(written) {
    work.notes == written
  } else if olds.any(entry => entry.work.place.client_id != work.place.client_id) {
    work.notes == ""
  } else {
    work.notes == if olds.size == 1 and parts.size == 1 { olds[0].work.notes } else { "" }
  }
}

// All of the above holds, and no minute is gained or lost.
pub spec fn is_outcome_of(outcome: Outcome, olds: [Old], parts: [Part]) -> Bool {
  not olds.is_empty()
    and outcome.new.sum(new => new.work.minutes) == olds.sum(entry => entry.work.minutes)
    and outcome.new.size == parts.size
    and (every at, new in outcome.new { is_filed_as(new.work, parts[at], olds) })
    and (every at, new in outcome.new { has_own_notes(new.work, parts[at], olds, parts) })
    and is_corrected(outcome, olds)
}

// The work has a new rate, and the price that follows from it. All else is as it was.
spec fn is_repriced(work: Work, was: Work, rate_cents: HourlyRate) -> Bool {
  terms = Terms { ..was.place.terms, rate_cents }
  work == Work { ..was, place: Place { ..was.place, terms }, price: work.price }
    and is_price_of(work.price, was.minutes, terms)
}

// ## Replacing

pub fn replace_entries(olds: [Old], parts: [Part]) -> Outcome {
  require not olds.is_empty()
  claim succeeds == is_allowed(olds, parts)
  claim if succeeds { is_outcome_of(result, olds, parts) }

  first = olds[0]
  if parts.sum(part => Int(part.minutes)) != olds.sum(entry => Int(entry.work.minutes)) {
    fail Refusal.minutes_differ
  }

  if olds.any(entry => entry.work.worked_on != first.work.worked_on) { fail Refusal.days_differ }

  is_billed = first.charged is not none
  if olds.any(entry => (entry.charged is not none) != is_billed) { fail Refusal.partly_billed }

  is_move = olds.size == 1 and parts.size == 1
  if is_move
      and not parts[0].reprices
      and parts[0].place.category_id == first.work.place.category_id {
    fail Refusal.already_there
  }

  new = parts.map(part => {
    terms = if part.reprices { part.place.terms } else { terms_for(olds, part.place) }

    // Only a move within one client, or a repricing, carries its notes along.
    keeps_notes = is_move and part.place.client_id == first.work.place.client_id
    work = Work {
      place: Place { ..part.place, terms },
      worked_on: first.work.worked_on,
      minutes: part.minutes,
      price: pricing.price_of(part.minutes, terms),
      notes: part.notes else if keeps_notes { first.work.notes } else { "" },
    }

    New { charge: if is_billed { work.item() } else { none }, work }
  })

  Outcome { credits: olds.filter_map(credit_for), new }
}

// Replaces an entry by one that differs only in its rate.
pub fn repricing(entry: Old, rate_cents: HourlyRate) -> Step {
  claim result.olds == [entry] and is_allowed(result.olds, result.parts)
  claim every outcome: Outcome {
    if is_outcome_of(outcome, result.olds, result.parts) {
      outcome.new is [new] and is_repriced(new.work, entry.work, rate_cents)
    }
  }

  work = entry.work
  place = Place { ..work.place, terms: Terms { ..work.place.terms, rate_cents } }
  Step {
    olds: [entry],
    parts: [Part { place, minutes: work.minutes, notes: none, reprices: true }],
  }
}

// Work that stays in its category keeps its terms. So a project's new rounding doesn't reach the
// part of an entry that was right, and an entry from before rates had dates keeps its own rate.
fn terms_for(olds: [Old], place: Place) -> Terms {
  require not olds.is_empty()

  kept = olds[0].work.place.terms
  stays = olds.all(entry => {
    entry.work.place.category_id == place.category_id and entry.work.place.terms == kept
  })

  if stays { kept } else { place.terms }
}

// A credit is made from the line that was issued, and nothing is priced again.
fn credit_for(entry: Old) -> Credit? {
  charged = try entry.charged
  item = charged.item
  Credit {
    client_id: entry.work.place.client_id,
    entry_id: entry.id,
    invoice_id: charged.invoice_id,
    item: Item {
      ..item,
      minutes: -item.minutes,
      billed_minutes: -item.billed_minutes,
      amount_cents: -item.amount_cents,
    },
  }
}
