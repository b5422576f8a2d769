// Readings that may not have reached the server, as when there's no signal at the gauge.
import json { Json }
import widgets/toasts
import ../../share/levels { Level, metres }
import ../../share/village_time { day_and_time }
import ../../src/river

// The time is by this device's clock.
pub data Unsent { level: Level, tried_at: Moment }
pub Unsent is Json

// One is settled when it has been saved, struck out or discarded.
pub view UnsentReadings(readings: List<Unsent>, on.settle: Unsent) {
  fn send(reading: Unsent) {
    await Server.river.send_again(reading.level, Clock.now() - reading.tried_at) catch error {
      if error.code == "struck_out" { await on.settle(reading) }
      fail error
    }

    say_recorded(reading.level)
    await on.settle(reading)
  }

  for reading in readings key reading.tried_at {
    label = "{metres(reading.level)} on {day_and_time(reading.tried_at)}"
    <div class="alert warning attention" role="alert">
      <span>"Your reading of {label} may not have been saved."</span>
      <button type="button" aria-label="Send again: {label}" on.click={await send(reading)}>
        "Send again"
      </button>
      <button type="button" aria-label="Discard {label}" on.click={on.settle(reading)}>
        "Discard"
      </button>
    </div>
  }
}

pub fn say_recorded(level: Level) { toasts.show("Recorded {metres(level)}.", kind: :success) }
