import server/row_ids { Id }

fn june(day: Int) -> Date { Date.of(2026, 6, day) else panic("that's a date") }

fn rate(category: Int, day: Int, rate_cents: HourlyRate) -> Rate {
  Rate { category_id: Id(category), starts_on: june(day), rate_cents }
}

test "a rate holds from its own day until its category's next, in whatever order they're given" {
  schedule = Schedule([rate(2, 20, 300), rate(1, 5, 100), rate(3, 1, 400), rate(2, 10, 200)])
  expect [1, 9, 10, 19, 20, 30].map(day => schedule.rate_on(Id(2), june(day)))
    == [none, none, 200, 200, 300, 300]
  expect schedule.rate_on(Id(4), june(30)) is none
  expect Schedule([]).rate_on(Id(1), june(1)) is none
}

test "a rate's days end where its category's next rate starts" {
  schedule = Schedule([rate(2, 20, 300), rate(1, 15, 100), rate(3, 25, 400), rate(2, 10, 200)])
  expect schedule.span_from(Id(2), none) == Span { since: none, until: june(10) }
  expect schedule.span_from(Id(2), june(10)) == Span { since: june(10), until: june(20) }
  expect schedule.span_from(Id(2), june(20)) == Span { since: june(20), until: none }
}
