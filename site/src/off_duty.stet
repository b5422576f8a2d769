// Going off duty, and how others see that.
import time
import ../../share/village_time
import ../../src/duty
import ./layout { Field }

pub view DutyForm(last_day_off: time.Date?) {
  <form
    class="card"
    on.submit={
      await Server.duty.go_off(form)
      form.reset()
    }
  >
    <h2>"Duty"</h2>
    <p role="status">
      if last_day_off is some(day) {
        "You're off duty until the end of {long_date(day)}."
      } else {
        "You're on duty."
      }
    </p>
    <Field label="Your last day off" name="last_day" type="date" required/>
    <p class="muted">
      "Others see that you're off duty, but not until when. You keep your access and your call-outs, but aren't emailed as a warden when a home needs help."
    </p>
    <footer>
      <button>
        if last_day_off is none { "Go off duty" } else { "Change the day" }
      </button>
      if last_day_off is not none {
        <button type="button" on.click={await Server.duty.come_back()}>"Come back now"</button>
      }
    </footer>
  </form>
}

fn long_date(day: time.Date) -> Text {
  village_time.long_date(village_time.clocks.start_of_day(day))
}

// Goes after a warden's name.
pub view DutyBadge(is_off_duty: Bool) {
  if is_off_duty { " " <span class="badge">"Off duty"</span> }
}
