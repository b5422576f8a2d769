// The day and time of a reading that was taken earlier, which are typed by the village's clocks.
import calls
import form_state
import zone { LocalTime }
import ../../share/village_time
import ./clock
import ./layout { Field }

// Which time round the hour it was, on the night when the clocks go back.
pub type Pass = first | second

// Turns what was typed into a moment. When the clocks change, a time may come twice or not at all.
pub helper time_reader() {
  pub var is_repeated_hour = false

  pub fn moment_of(wall: LocalTime, pass: Pass?) -> Moment {
    found = village_time.clocks.to_moment(wall)
    @is_repeated_hour = found is :ambiguous(_, _)
    match (found, pass) {
      (:unique(moment), _) => moment
      (:ambiguous(first, _), some(:first)) => first
      (:ambiguous(_, second), some(:second)) => second
      (:ambiguous(_, _), none) => fail calls.invalid("That time came twice. Say which you mean.")
      (:skipped(_, _), _) => fail calls.invalid("The clocks went forward past that time.")
    }
  }

  pub fn reset() { @is_repeated_hour = false }
}

pub view TimeFields(form_id: Str, reader: time_reader) {
  <DayAndTime form_id={form_id}/>
  if reader.is_repeated_hour { <PassChoice/> }
}

// The Day is today until it or a Time is typed, and from then on only the warden changes it.
view DayAndTime(form_id: Str) {
  var is_day_entered = false
  live default_day = if @is_day_entered { none } else { some(village_time.date(clock.now)) }

  // The page puts back entries after a reload, but not defaults, so the Day has to become one.
  action keep_day() {
    skip if running

    if @is_day_entered { return }
    @is_day_entered = true
    await form_state.enter(form_id, "day", "{village_time.date(Clock.now())}")
  }

  <div class="pair">
    <Field
      label="Day"
      name="day"
      type="date"
      value={@default_day}
      on.input={@is_day_entered = true}
      required
    />
    <Field label="Time" name="at" type="time" on.input={keep_day()} required/>
  </div>
}

view PassChoice() {
  <fieldset name="pass">
    <label><input type="radio" name="pass" value="first"/> "Before the clocks went back"</label>
    <label><input type="radio" name="pass" value="second"/> "After the clocks went back"</label>
  </fieldset>
}
