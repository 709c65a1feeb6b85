// Which rate holds on which day. A category's first rate has no start, and each other holds until
// the next one starts.
import sql { Row }
import time { Date }
import ./access { CategoryId }
import ./pricing { HourlyRate }

pub data Rate is Row { category_id: CategoryId, starts_on: Date, rate_cents: HourlyRate }

spec fn has_started(rate: Rate, id: CategoryId, day: Date) -> Bool {
  rate.category_id == id and rate.starts_on <= day
}

// A day has its category's latest rate that has started. If none has, it has the first rate.
pub spec fn is_rate_on(cents: Int?, rates: [Rate], id: CategoryId, day: Date) -> Bool {
  if cents is some(amount) {
    any rate in rates {
      has_started(rate, id, day) and rate.rate_cents == amount and every other in rates {
        if has_started(other, id, day) { other.starts_on <= rate.starts_on }
      }
    }
  } else {
    every rate in rates { not has_started(rate, id, day) }
  }
}

// The rates that have a start, for any number of categories.
pub type Schedule { pub readonly rates: List<Rate> }
  claim every at, rate in @rates {
    every later in at..@rates.size {
      (rate.category_id.value, rate.starts_on)
        <= (@rates[later].category_id.value, @rates[later].starts_on)
    }
  }

pub fn Schedule.new(rates: [Rate]) -> Schedule {
  claim is_permutation(result.rates, rates)

  Schedule { rates: rates.sorted_by(rate => (rate.category_id.value, rate.starts_on)) }
}

// Returns none on a day of the category's first rate.
pub fn Schedule.rate_on(self, id: CategoryId, day: Date) -> HourlyRate? {
  claim is_rate_on(result, @rates, id, day)

  after =
    @rates.partition_point(rate => (rate.category_id.value, rate.starts_on) <= (id.value, day))
  latest = try @rates.get(after - 1)
  if latest.category_id == id { latest.rate_cents } else { none }
}

// The days from `since`, up to but not including `until`. Either end may be open.
pub data Span { since: Date?, until: Date? }

spec fn Span.covers(self, day: Date) -> Bool {
  (if @since is some(first) { first <= day }) and if @until is some(end) { day < end }
}

// The days of a rate that starts on `since`, or with none, those of the category's first rate.
pub fn Schedule.span_from(self, id: CategoryId, since: Date?) -> Span {
  claim result.since == since
  claim every day: Date {
    result.covers(day)
      == (Span { since, until: none }.covers(day) and every rate in @rates {
        if has_started(rate, id, day) { since is some(start) and rate.starts_on <= start }
      })
  }

  next = @rates.first_where(rate => {
    rate.category_id == id and if since is some(day) { day < rate.starts_on } else { true }
  })

  Span { since, until: next?.starts_on }
}

// Adding, replacing or removing a rate changes the rate of no day outside its span, so work on
// other days needs no repricing.
pub proof fn other_days_keep_their_rate(was: Schedule, now: Schedule, id: CategoryId, start: Date) {
  require every rate: Rate {
    if (rate.category_id, rate.starts_on) != (id, start) {
      was.rates.has(rate) == now.rates.has(rate)
    }
  }

  claim every other: CategoryId, day: Date, cents: Int? {
    if other != id or not now.span_from(id, start).covers(day) {
      is_rate_on(cents, was.rates, other, day) == is_rate_on(cents, now.rates, other, day)
    }
  }
}
