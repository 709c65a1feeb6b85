// Which rate holds on which day. A category's first rate has no start, and each other holds until
// the next one starts.
import sql { Row }
import time { Date }
import ./access { CategoryId }
import ./pricing { HourlyRate }

pub data Rate is Row { category_id: CategoryId, starts_on: Date, rate_cents: HourlyRate }

// The rates that have a start, for any number of categories.
pub type Schedule { pub readonly rates: List<Rate> }

pub fn Schedule.new(rates: [Rate]) -> Schedule {
  Schedule { rates: rates.sorted_by(rate => (rate.category_id.value, rate.starts_on)) }
}

// Returns none on a day of the category's first rate.
pub fn Schedule.rate_on(self, id: CategoryId, day: Date) -> HourlyRate? {
  after =
    @rates.partition_point(rate => (rate.category_id.value, rate.starts_on) <= (id.value, day))
  latest = try @rates.get(after - 1)
  if latest.category_id == id { latest.rate_cents } else { none }
}

// The days from `since`, up to but not including `until`. Either end may be open.
pub data Span { since: Date?, until: Date? }

// The days of a rate that starts on `since`, or with none, those of the category's first rate.
pub fn Schedule.span_from(self, id: CategoryId, since: Date?) -> Span {
  next = @rates.first_where(rate => {
    rate.category_id == id and if since is some(day) { day < rate.starts_on } else { true }
  })

  Span { since, until: next?.starts_on }
}
