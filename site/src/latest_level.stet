// The latest reading, in large figures, and which way the river is going.
import icons { Icon }
import locale
import ../../share/levels { metres }
import ../../share/village_time { date_and_time, day_and_time }
import ../../src/river { Change, Latest }
import ./clock

// After this long, a reading may say little about the river as it is now.
const stale_after = 12h

pub view LatestLevel(latest: Latest?) {
  <div class="card latest">
    <h2>"Latest reading"</h2>
    if latest is some(reading) {
      <p class="level">{metres(reading.level)}</p>
      if reading.change is some(change) { <Trend change={change}/> }
      <p class="taken">"Taken " <TimeAgo at={reading.taken_at}/> " by {reading.recorded_by}"</p>
      if clock.now - reading.taken_at > stale_after {
        <p class="badge warning">"The river may have changed since"</p>
      }
    } else {
      <p class="level">"– m"</p>
      <p>"No warden has read the gauge yet."</p>
    }
  </div>
}

// This device's clock may be behind the server's.
view TimeAgo(at: Moment) {
  <time datetime="{at}" title={date_and_time(at)}>
    {locale.relative_time(at, max(at, clock.now))}
  </time>
}

view Trend(change: Change) {
  live since = day_and_time(change.since)

  <p class="trend">
    if change.rise > 0 {
      <Icon name={icons.trending_up}/>
      "Up {metres(change.rise)} since {@since}"
    } else if change.rise < 0 {
      <Icon name={icons.trending_down}/>
      "Down {metres(change.rise.abs())} since {@since}"
    } else {
      <Icon name={icons.move_right}/>
      "Steady since {@since}"
    }
  </p>
}
