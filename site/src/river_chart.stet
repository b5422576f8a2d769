// The chart of the river. Its parts are placed by percentages, so its text stays the same size on
// any screen.
import ../../share/levels { metres }
import ../../share/spans { Span }
import ../../share/village_time { day_and_time }
import ../../src/river { ListedReading }
import ../../src/watch { WatchedHome }
import ./chart_labels { labels_for }
import ./chart_scale { Scale }
import ./clock

// The readings are in the order that they were taken, and the lowest home comes first.
pub view RiverChart(readings: List<ListedReading>, homes: List<WatchedHome>, span: Span) {
  // This device's clock may be behind the server's.
  live end = max(clock.now, readings.last()?.taken_at else clock.now)
  live shown = readings.filter(reading => reading.taken_at >= @end - span.length)
  live scale = Scale(span, @end, @shown.map(it => it.level) + homes.map(it => it.level))

  <div class="chart" class.with-hours={span is :two_days}>
    <svg role="img" aria-label={description(@shown)}>
      <Grid scale={@scale}/>
      <Water readings={@shown} scale={@scale}/>
      <HomeLevels homes={homes} scale={@scale}/>
      for reading in @shown {
        <circle
          cx="{@scale.x(reading.taken_at)}%"
          cy="{@scale.y(reading.level)}%"
          r={if span is :two_days { 4.5 } else { 2.5 }}
          data-tip="{metres(reading.level)} on {day_and_time(reading.taken_at)}"
        />
      }
    </svg>
  </div>
}

view Grid(scale: Scale) {
  for tick in scale.level_ticks() {
    <line class="grid" x1="0" x2="100%" y1="{tick.position}%" y2="{tick.position}%"/>
    <text class="level-tick" x="-8" y="{tick.position}%">{tick.label}</text>
  }
  for tick in scale.hour_ticks() {
    <line class="grid hour" x1="{tick.position}%" x2="{tick.position}%" y1="0" y2="100%"/>
    <text class="hour-tick" class.minor={tick.is_minor} x="{tick.position}%" y="100%" dy="20">
      {tick.label}
    </text>
  }
  for tick in scale.time_ticks() {
    <line class="grid" x1="{tick.position}%" x2="{tick.position}%" y1="0" y2="100%"/>
    <text class="time-tick" x="{tick.position}%" y="100%" dy="20">{tick.label}</text>
  }
}

view Water(readings: List<ListedReading>, scale: Scale) {
  live points = readings.map(it => "{scale.x(it.taken_at)},{scale.y(it.level)}").join(" ")

  if readings.first() is some(first) and readings.last() is some(last) {
    <svg viewBox="0 0 100 100" preserveAspectRatio="none">
      <polygon points="{scale.x(first.taken_at)},100 {@points} {scale.x(last.taken_at)},100"/>
      <polyline points={@points}/>
    </svg>
  } else {
    <text class="nothing" x="50%" y="50%">"No readings in this period"</text>
  }
}

view HomeLevels(homes: List<WatchedHome>, scale: Scale) {
  for home in homes {
    y = scale.y(home.level)
    <line
      class="home-level"
      class.threatened={home.danger is not :clear}
      x1="0"
      x2="100%"
      y1="{y}%"
      y2="{y}%"
    />
  }
  for label in labels_for(homes, scale) key label.lowest.id {
    (start, end) = label.parts()

    // Unlike SVG's own text, this can cut a long address short at the chart's edge.
    <foreignObject
      y="{scale.y(label.highest.level)}%"
      width="100%"
      height="20"
      transform="translate(0 -20)"
    >
      <div class="home-label" class.threatened={label.lowest.danger is not :clear}>
        <span class="address">{start}</span>
        <span>{end}</span>
      </div>
    </foreignObject>
  }
}

fn description(readings: [ListedReading]) -> Text {
  peak =
    readings.max_by(reading => reading.level) else return "Chart of the river, with no readings"
  "Chart of the river, whose highest reading was {metres(peak.level)} on {day_and_time(peak.taken_at)}"
}
