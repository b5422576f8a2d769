// Where a warden types in what the gauge says.
import calls
import form_state
import storage
import time
import zone { LocalTime }
import widgets/dialog
import ../../share/levels { Height, Level, metres }
import ../../share/village_time
import ../../src/river
import ./clock
import ./layout { Field }
import ./unsent_readings { Unsent, UnsentReadings, say_recorded }

// A slip of the finger can open every key box, so a step this large is asked about first.
const surprising_step: Height = 0.50

const form_id = "reading"

pub view ReadingForm(last_level: Level?) {
  var is_earlier = false
  var is_repeated_hour = false
  var sending: Unsent? = none
  live unsent = storage.slot("unsent readings", List<Unsent>())

  // Returns false if the warden thought better of it.
  fn record(level: Level, day: time.Date?, at: time.TimeOfDay?, pass: Pass?) -> Bool {
    pressed_at = Clock.now()
    taken_at = if day is some(date) and at is some(time) {
      some(moment_of(LocalTime { date, time }, pass))
    } else {
      none
    }

    if not await is_meant(level, last_level) { return false }
    if taken_at is none {
      await record_now(level, pressed_at)
    } else {
      await Server.river.record(level, taken_at)
      say_recorded(level)
    }

    true
  }

  // A reading that doesn't get through leaves the form too, or it would count as taken whenever the
  // warden tried again. It's kept before it's sent, since a phone may close the tab meanwhile.
  fn record_now(level: Level, pressed_at: Moment) {
    reading = Unsent { level, tried_at: pressed_at }
    @sending = copy reading
    @unsent.change(all => all.push(copy reading))
    await Server.river.record_now(level, pressed_at, age: Clock.now() - pressed_at) catch error {
      @sending = none
      if error.kind is not (:invalid | :forbidden) { return }
      settle(reading)
      fail error
    }

    settle(reading)
    say_recorded(level)
  }

  fn settle(reading: Unsent) { @unsent.change(all => all.retain(it => it != reading)) }

  fn moment_of(wall: LocalTime, pass: Pass?) -> Moment {
    found = village_time.clocks.to_moment(wall)
    @is_repeated_hour = found is :ambiguous(_, _)
    match (found, pass) {
      (:unique(moment), _) => moment
      (:ambiguous(first, _), some(:first)) => first
      (:ambiguous(_, second), some(:second)) => second
      (:ambiguous(_, _), none) => fail calls.invalid("That time came twice. Say which you mean.")
      (:skipped(_, _), _) => fail calls.invalid("The clocks went forward past that time.")
    }
  }

  // allow(unchecked-edit): The form only adds a reading, and suggests today's date for it.
  <form
    id={form_id}
    class="card"
    on.submit={
      if await record(form) {
        form.reset()
        (@is_earlier, @is_repeated_hour) = (false, false)
      }
    }
  >
    <h2>"Record a reading"</h2>
    <UnsentReadings
      readings={@unsent.value.filter(it => it != @sending)}
      on.settle={settle(value)}
    />
    <Field label="Level in metres" name="level" inputmode="decimal" autocomplete="off" required/>
    <label><input type="checkbox" checked={edit @is_earlier}/> "I took it earlier"</label>
    if @is_earlier {
      <DayAndTime/>
      if @is_repeated_hour { <PassChoice/> }
    }
    <button class="primary">"Record reading"</button>
  </form>
}

// The Day is today until it or a Time is typed, and from then on only the warden changes it.
view DayAndTime() {
  var is_day_entered = false
  live default_day = if @is_day_entered { none } else { some(village_time.date(clock.now)) }

  // The page puts back entries after a reload, but not defaults, so the Day has to become one.
  action keep_day() {
    skip if running

    if @is_day_entered { return }
    @is_day_entered = true
    await form_state.enter(form_id, "day", "{village_time.date(Clock.now())}")
  }

  <div class="pair">
    <Field
      label="Day"
      name="day"
      type="date"
      value={@default_day}
      on.input={@is_day_entered = true}
      required
    />
    <Field label="Time" name="at" type="time" on.input={keep_day()} required/>
  </div>
}

// Which time round the hour it was, on the night when the clocks go back.
type Pass = first | second

view PassChoice() {
  <fieldset name="pass">
    <label><input type="radio" name="pass" value="first"/> "Before the clocks went back"</label>
    <label><input type="radio" name="pass" value="second"/> "After the clocks went back"</label>
  </fieldset>
}

fn is_meant(level: Level, last_level: Level?) -> Bool {
  last = last_level else return true
  step: Height = level - last
  if step.abs() < surprising_step { return true }
  direction = if step > 0 { "above" } else { "below" }
  await dialog.confirm(
    "Is {metres(level)} right?",
    detail: "That's {metres(step.abs())} {direction} the latest reading.",
    accept: "Yes, record it",
    decline: "Go back",
  )
}
