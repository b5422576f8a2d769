// Sends the readings that are taken just now, and keeps any that may not have reached the server,
// as when there's no signal at the gauge.
import json { Json }
import storage
import widgets/toasts
import ../../share/levels { Level, metres }
import ../../share/village_time { day_and_time }
import ../../src/river

// `pressed_at` is when "Record reading" was pressed, by this device's clock.
pub data Unsent { level: Level, pressed_at: Moment }
pub Unsent is Json { pressed_at as "tried_at" }

pub helper reading_sender() {
  live kept = storage.slot("unsent readings", List<Unsent>())
  var sending: Unsent? = none
  pub live unsent = @kept.value.filter(it => it != @sending)

  // If the reading doesn't get through, this keeps it and doesn't fail. So it leaves the form,
  // where it would count as taken whenever the warden tried again. It's kept before it's sent,
  // since a phone may close the tab meanwhile.
  pub fn send(level: Level, pressed_at: Moment) {
    reading = Unsent { level, pressed_at }
    @sending = copy reading
    @kept.change(all => all.push(copy reading))
    await Server.river.record_now(level, pressed_at, age: Clock.now() - pressed_at) catch error {
      @sending = none
      if error.kind is not (:invalid | :forbidden) { return }
      forget(reading)
      fail error
    }

    forget(reading)
    say_recorded(level)
  }

  pub fn send_again(reading: Unsent) {
    await Server.river.send_again(reading.level, Clock.now() - reading.pressed_at) catch error {
      if error.code == "struck_out" { forget(reading) }
      fail error
    }

    say_recorded(reading.level)
    forget(reading)
  }

  pub fn forget(reading: Unsent) { @kept.change(all => all.retain(it => it != reading)) }
}

pub view UnsentReadings(sender: reading_sender) {
  for reading in sender.unsent key reading.pressed_at {
    label = "{metres(reading.level)} on {day_and_time(reading.pressed_at)}"
    <div class="alert warning attention" role="alert">
      <span>"Your reading of {label} may not have been saved."</span>
      <button
        type="button"
        aria-label="Send again: {label}"
        on.click={await sender.send_again(reading)}
      >
        "Send again"
      </button>
      <button type="button" aria-label="Discard {label}" on.click={sender.forget(reading)}>
        "Discard"
      </button>
    </div>
  }
}

pub fn say_recorded(level: Level) { toasts.show("Recorded {metres(level)}.", kind: :success) }
