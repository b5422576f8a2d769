// Scenes run the real main on a simulated network, disk and clock.
import time
import server/scenarios
import ./account { joined }  // so that stet eval has it

// Starts the server and runs a scene. It begins on Monday 1 March 2027, just after 09:00.
pub fn play(scene: fn()) { play_on([], scene) }

// The same, on a disk that already has these files.
pub fn play_on(files: [(Str, [u8])], admin: Str = "admin", autostart: Bool = true, scene: fn()) {
  settings: [Str] = [
    "ADMIN_EMAIL={admin}@example.com",
    "ADMIN_PASSWORD=a-password",
    "SMTP={scenarios.mail_relay_address("smtp")}",
    "MAIL_FROM=app@example.com",
    "SITE_URL=https://app.example",
  ]

  scenarios.run(main, autostart: autostart, settings: settings, files: files, scene)
}

// A time in the month when scenes are set. The village's clocks show UTC until the 28th.
pub fn march(day: Int, clock: Str) -> Moment {
  time.parse("2027-03-{day.zero_pad(2)}T{clock}:00Z") else panic("that isn't a time")
}

pub fn wait_until(moment: Moment) { scenarios.wait(moment - Clock.now()) }

// A longer wait moves the clock in jumps, so an email that's due in one could seem minutes late.
pub fn run_until(moment: Moment) {
  while Clock.now() < moment { scenarios.wait(min(10m, moment - Clock.now())) }
}
