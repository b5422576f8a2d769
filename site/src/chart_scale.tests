fn noon(day: Str) -> Moment { time.parse("{day}T12:00:00Z") else panic("that isn't a day") }

fn labels(ticks: [Tick]) -> List<Text> { ticks.map(tick => tick.label) }

test "the grid lines are at round levels" {
  scale = Scale(:week, noon("2027-03-01"), [0.62, 2.31])
  expect labels(scale.level_ticks()) == ["0.50", "1.00", "1.50", "2.00", "2.50"]
  expect scale.y(2.00) == 25.0
}

test "every level fits, with a few grid lines" (shown: List<Level>) {
  scale = Scale(:week, noon("2027-03-01"), shown)
  expect shown.all(level => 0.0 < scale.y(level) <= 100.0)
  expect 2 <= scale.level_ticks().size <= 7
}

test "days begin at the village's midnight, which is 23:00 UTC in summer" {
  expect Scale(:two_days, noon("2027-03-01"), []).time_ticks()
    == [Tick { label: "Sun 28 Feb", position: 25.0 }, Tick { label: "Mon 1 Mar", position: 75.0 }]
  expect Scale(:two_days, noon("2027-07-01"), []).time_ticks()[0].position == 22.92
}

test "a month is marked by its Mondays, and a year by its quarters" {
  end = noon("2027-03-01")
  expect labels(Scale(:month, end, []).time_ticks())
    == ["1 Feb", "8 Feb", "15 Feb", "22 Feb", "1 Mar"]
  expect labels(Scale(:year, end, []).time_ticks())
    == ["Apr 2026", "Jul 2026", "Oct 2026", "Jan 2027"]
}

test "two days are marked every six hours by the village's clocks, even as those change" {
  ticks = Scale(:two_days, noon("2027-03-28") + 30m, []).hour_ticks()
  expect ticks.map(it => it.label)
    == ["18:00", "00:00", "06:00", "12:00", "18:00", "00:00", "06:00", "12:00"]
  expect ticks.map(it => it.position) == [11.46, 23.96, 36.46, 48.96, 61.46, 73.96, 84.38, 96.88]
  expect Scale(each(Span.week, :month, :year), noon("2027-03-01"), []).hour_ticks().is_empty()
}
