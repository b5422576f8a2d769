// Scenes run the real main on a simulated network, disk and clock.
import server/scenarios
import ./helpers/accounts { joined }  // so that stet eval has it

// Starts the server and runs a scene. It begins on Monday 1 March 2027, just after 09:00.
pub fn play(scene: fn()) { play_on([], scene) }

// Runs a scene on a disk that already has these files.
pub fn play_on(files: [(Str, [u8])], admin: Str = "admin", autostart: Bool = true, scene: fn()) {
  settings: [Str] = [
    "ADMIN_EMAIL={admin}@example.com",
    "ADMIN_PASSWORD=a-password",
    "SMTP={scenarios.mail_relay_address("smtp")}",
    "MAIL_FROM=app@example.com",
    "SITE_URL=https://app.example",
  ]

  scenarios.run(main, autostart: autostart, settings: settings, files: files, scene)
}
