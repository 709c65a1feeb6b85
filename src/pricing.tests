fn billed(minutes: Minutes, increment_minutes: Increment, rounding: Rounding) -> Int {
  price_of(minutes, Terms { rate_cents: 6000, increment_minutes, rounding }).billed_minutes
}

test billed {
  1, 15, :up      => 15
  15, 15, :up     => 15
  16, 15, :up     => 30
  7, 15, :nearest => 0
  8, 15, :nearest => 15
  3, 6, :nearest  => 6
  14, 15, :down   => 0
  30, 15, :down   => 30
}

fn cents(minutes: Minutes, rate_cents: HourlyRate) -> Int {
  price_of(minutes, Terms { rate_cents, increment_minutes: 1, rounding: :up }).amount_cents
}

test cents {
  90, 10_000           => 15_000
  1, 10_000            => 167
  1, 29                => 0
  1, 30                => 1
  60, 0                => 0
  100_000, 100_000_000 => 166_666_666_667
}
