// Where times and levels go on the river's chart. Positions are percentages, from the top left.
import time
import ../../share/levels { Height, Level }
import ../../share/spans { Span }
import ../../share/village_time { clocks }

// The levels are in centimetres, and there's a grid line at each `step`.
pub type Scale { span: Span, end: Moment, low: Int, high: Int, step: Int }

pub data Tick { key label: Text, position: F64 }

// A minor one is left without its label where there's no room for it.
pub data HourTick { key at: Moment, label: Text, position: F64, is_minor: Bool }

const steps = [10, 20, 50, 100, 200, 500]
const most_gaps = 6

// Fits all the levels between round numbers, with some room above and below.
pub fn Scale.new(span: Span, end: Moment, shown: [Level]) -> Scale {
  lowest = max(0, (shown.min()?.units else 0) - 5)
  highest = (shown.max()?.units else 195) + 5
  step = steps.first_where(it => highest.ceil_div(it) - lowest / it <= most_gaps) else 1000
  Scale { span, end, low: lowest / step * step, high: highest.ceil_div(step) * step, step }
}

pub fn Scale.start(self) -> Moment { @end - @span.length }

pub fn Scale.x(self, moment: Moment) -> F64 { percent((moment - @start()).ms(), @span.length.ms()) }

pub fn Scale.y(self, level: Height) -> F64 { percent(@high - level.units, @high - @low) }

fn percent(part: Int, whole: Int) -> F64 { (F64(part) * 10_000.0 / F64(whole)).round() / 100.0 }

pub fn Scale.level_ticks(self) -> List<Tick> {
  var ticks = List<Tick>()
  for centimetres in @low..=@high by @step {
    level = Height.units(centimetres)
    ticks.push(Tick { label: "{level}", position: @y(level) })
  }

  ticks
}

// Each tick is at the start of a day, by the village's clocks.
pub fn Scale.time_ticks(self) -> List<Tick> {
  days = village_time.date(@start()).through(village_time.date(@end))
  days
    .filter(day => has_tick(@span, day))
    .map(day => clocks.start_of_day(day))
    .filter(midnight => midnight >= @start())
    .map(midnight => Tick {
      label: clocks.format(tick_pattern(@span), midnight),
      position: @x(midnight),
    })
}

// Only the two-day chart has these, at every sixth hour by the village's clocks.
pub fn Scale.hour_ticks(self) -> List<HourTick> {
  var ticks = List<HourTick>()
  if @span is not :two_days { return ticks }
  var at = @end.round_down(1h) - @span.length
  while at <= @end {
    hour = clocks.to_local(at).time.hour
    if at >= @start() and hour % 6 == 0 {
      label = clocks.format("%H:%M", at)
      ticks.push(HourTick { at, label, position: @x(at), is_minor: hour % 12 != 0 })
    }

    at += 1h
  }

  ticks
}

fn has_tick(span: Span, day: time.Date) -> Bool {
  match span {
    :two_days | :week => true
    :month => day.weekday() == 1
    :year => day.day == 1 and day.month % 3 == 1
  }
}

table tick_pattern(span: Span) -> Str {
  :two_days => "%a %-d %b"
  :week     => "%a %-d"
  :month    => "%-d %b"
  :year     => "%b %Y"
}
