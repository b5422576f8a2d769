// A warden's time off. It changes who is chased for a home, and never who may go in.
import calls
import time
import server/backend { Now, Tx, User }
import ../share/village_time
import ./access
import ./state { State }

const most_days_ahead = 90

// The caller's last day off, if they're off duty.
export query last_day_off(user: User, db: State, now: Now) -> time.Date? {
  back_at = try db.off_duty_until.get(user.id)
  if now < back_at { village_time.date(back_at - 1s) } else { none }
}

export mutation go_off(edit db: State, edit tx: Tx, last_day: time.Date) {
  access.writer(tx).check_warden()
  today = village_time.date(tx.now)
  if not (today <= last_day <= days_after(today, most_days_ahead)) {
    fail calls.invalid(
      "Choose a day from today to {most_days_ahead} days ahead.",
      field: "last_day",
    )
  }

  db.off_duty_until.put(tx.user_id, village_time.clocks.start_of_day(days_after(last_day, 1)))
}

export mutation come_back(edit db: State, edit tx: Tx) {
  access.writer(tx).check_warden()
  db.off_duty_until.remove(tx.user_id)
}

fn days_after(day: time.Date, days: Int) -> time.Date {
  day.plus_days(days) else panic("the calendar goes on that far")
}
