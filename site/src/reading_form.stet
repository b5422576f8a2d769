// Where a warden types in what the gauge says.
import time
import zone { LocalTime }
import widgets/dialog
import ../../share/levels { Height, Level, metres }
import ../../src/river
import ./layout { Field }
import ./typed_time { Pass, TimeFields, time_reader }
import ./unsent_readings { UnsentReadings, reading_sender, say_recorded }

// A slip of the finger can open every key box, so a step this large is asked about first.
const surprising_step: Height = 0.50

const form_id = "reading"

pub view ReadingForm(last_level: Level?) {
  var is_earlier = false
  live reader = time_reader()
  live sender = reading_sender()

  // Returns false if the warden thought better of it.
  fn record(level: Level, day: time.Date?, at: time.TimeOfDay?, pass: Pass?) -> Bool {
    pressed_at = Clock.now()
    taken_at = if day is some(date) and at is some(time) {
      some(@reader.moment_of(LocalTime { date, time }, pass))
    } else {
      none
    }

    if not await is_meant(level, last_level) { return false }
    if taken_at is none {
      await @sender.send(level, pressed_at)
    } else {
      await Server.river.record(level, taken_at)
      say_recorded(level)
    }

    true
  }

  // allow(unchecked-edit): The form only adds a reading, and suggests today's date for it.
  <form
    id={form_id}
    class="card"
    on.submit={
      if await record(form) {
        form.reset()
        @reader.reset()
        @is_earlier = false
      }
    }
  >
    <h2>"Record a reading"</h2>
    <UnsentReadings sender={@sender}/>
    <Field label="Level in metres" name="level" inputmode="decimal" autocomplete="off" required/>
    <label><input type="checkbox" checked={edit @is_earlier}/> "I took it earlier"</label>
    if @is_earlier { <TimeFields form_id={form_id} reader={@reader}/> }
    <button class="primary">"Record reading"</button>
  </form>
}

fn is_meant(level: Level, last_level: Level?) -> Bool {
  last = last_level else return true
  step: Height = level - last
  if step.abs() < surprising_step { return true }
  direction = if step > 0 { "above" } else { "below" }
  await dialog.confirm(
    "Is {metres(level)} right?",
    detail: "That's {metres(step.abs())} {direction} the latest reading.",
    accept: "Yes, record it",
    decline: "Go back",
  )
}
