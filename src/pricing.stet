// What a stretch of work costs. Money is in cents, of one currency.
import json { Json }
import sql { Row }

// These limits are far beyond real use, and keep every amount well inside an Int.
pub type Minutes = Int where 1 <= it <= 100_000
pub type HourlyRate = Int where 0 <= it <= 100_000_000
pub type Increment = Int where 1 <= it <= 1440
pub type BilledMinutes = Int where 0 <= it <= 101_440
pub type Amount = Int where 0 <= it <= 200_000_000_000

pub type Rounding = up | nearest | down
pub Rounding is Json
pub Rounding is Row

// The rate is a category's, and the rounding is its project's.
pub data Terms is Row { rate_cents: HourlyRate, increment_minutes: Increment, rounding: Rounding }

pub data Price is Row { billed_minutes: BilledMinutes, amount_cents: Amount }

// Time is billed in whole increments. With `nearest`, a tie goes up.
spec fn is_rounded(billed: Int, worked: Int, terms: Terms) -> Bool {
  step = terms.increment_minutes
  billed % step == 0 and match terms.rounding {
    :up => worked <= billed < worked + step
    :nearest => -step < 2 * (billed - worked) <= step
    :down => worked - step < billed <= worked
  }
}

// The amount is the nearest cent to the billed time at the hourly rate. Half a cent goes up.
pub spec fn is_price_of(price: Price, worked: Int, terms: Terms) -> Bool {
  is_rounded(price.billed_minutes, worked, terms)
    and -30 < 60 * price.amount_cents - price.billed_minutes * terms.rate_cents <= 30
}

pub fn price_of(minutes: Minutes, terms: Terms) -> Price {
  claim never panics
  claim is_price_of(result, minutes, terms)

  step = terms.increment_minutes
  increments = match terms.rounding {
    :up => (minutes + step - 1) / step
    :nearest => (minutes + step / 2) / step
    :down => minutes / step
  }

  billed_minutes = increments * step
  Price { billed_minutes, amount_cents: (billed_minutes * terms.rate_cents + 30) / 60 }
}

pub proof fn less_work_never_costs_more(less: Minutes, more: Minutes, terms: Terms) {
  require less <= more
  claim price_of(less, terms).amount_cents <= price_of(more, terms).amount_cents
}

pub proof fn there_is_one_price(price: Price, other: Price, worked: Int, terms: Terms) {
  require is_price_of(price, worked, terms), is_price_of(other, worked, terms)
  claim price == other
}
