// Naming a time in a scene, and getting there.
import time
import server/scenarios { Checkpoint, checkpoint }

// A time in the month when scenes are set. The village's clocks show UTC until the 28th.
pub fn march(day: Int, clock: Str) -> Moment {
  time.parse("2027-03-{day.zero_pad(2)}T{clock}:00Z") else panic("that isn't a time")
}

// A time on 1 March.
pub fn at(clock: Str) -> Moment { march(1, clock) }

// A day in 2027, written as "03-28".
pub fn day(written: Str) -> time.Date { time.Date.parse("2027-{written}") else panic("not a day") }

pub fn wait_until(moment: Moment) { scenarios.wait(moment - Clock.now()) }

// Leaves out whatever is emailed before that time.
pub fn checkpoint_at(moment: Moment) -> Checkpoint {
  wait_until(moment)
  checkpoint()
}

// A longer wait moves the clock in jumps, so an email that's due in one could seem minutes late.
pub fn run_until(moment: Moment) {
  while Clock.now() < moment { scenarios.wait(min(10m, moment - Clock.now())) }
}

// No page's timers run meanwhile, as on a phone that's asleep.
pub fn skip_to(moment: Moment) { scenarios.move_clock(moment - Clock.now()) }
