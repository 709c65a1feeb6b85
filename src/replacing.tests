import time { Date }
import server/row_ids { Id }
import ./pricing { HourlyRate }

// Each category is in a project of its own, which rounds up to 15 minutes.
fn place(client: Int, category: Int, rate_cents: HourlyRate) -> Place {
  Place {
    client_id: Id(client),
    project_id: Id(category),
    project_name: "Project {category}",
    category_id: Id(category),
    category_name: "Category {category}",
    terms: Terms { rate_cents, increment_minutes: 15, rounding: :up },
  }
}

fn audit() -> Place { place(1, 1, 12_000) }
fn tax() -> Place { place(1, 2, 20_000) }
fn other_client() -> Place { place(2, 3, 6000) }

fn open(minutes: Minutes, day: Int = 1, at: Place = audit()) -> Old {
  worked_on = Date.of(2027, 2, day) else panic("that's a date")
  price = pricing.price_of(minutes, at.terms)
  work = Work { place: at, worked_on, minutes, price, notes: "Private" }
  Old { id: Id(7), work, charged: none }
}

fn billed(minutes: Minutes) -> Old {
  entry = open(minutes)
  Old { ..entry, charged: Charged { invoice_id: Id(4), item: entry.work.item() } }
}

fn part(at: Place, minutes: Minutes, notes: Text? = none) -> Part {
  Part { place: at, minutes, notes }
}

test "open work is repriced, and needs no corrections" {
  moved = replace_entries([open(50)], [part(tax(), 50)])
  expect moved.new[0].work.price.amount_cents == 20_000
  expect moved.credits.is_empty() and moved.new[0].charge is none
}

test "billed work is credited as it was charged, and each part is charged on its own terms" {
  raised = place(1, 1, 99_000)
  split = replace_entries([billed(50)], [part(raised, 20), part(other_client(), 30)])
  expect split.credits.map(credit => credit.item.amount_cents) == [-12_000]
  expect split.new.filter_map(new => new.charge?.amount_cents) == [6000, 3000]
}

test "entries that were on different terms are combined on today's" {
  olds = [open(30), open(30, at: place(1, 1, 13_000))]
  combined = replace_entries(olds, [part(place(1, 1, 14_000), 60)])
  expect combined.new[0].work.price.amount_cents == 14_000
}

test "notes follow only a move within one client" {
  expect replace_entries([open(50)], [part(tax(), 50)]).new[0].work.notes == "Private"
  expect replace_entries([open(50)], [part(other_client(), 50)]).new[0].work.notes == ""
  expect replace_entries([open(50)], [part(other_client(), 50, "New")]).new[0].work.notes == "New"
}

test "what can't be replaced is refused" {
  expect replace_entries([open(50)], [part(tax(), 20), part(tax(), 31)]) fails :minutes_differ
  expect replace_entries([open(50)], []) fails :minutes_differ
  expect replace_entries([open(5), open(5, day: 2)], [part(tax(), 10)]) fails :days_differ
  expect replace_entries([open(5), billed(5)], [part(tax(), 10)]) fails :partly_billed
  expect replace_entries([billed(5)], [part(audit(), 5)]) fails :already_there
}
