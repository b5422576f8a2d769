// Reading the emails that a scene has sent.
import server/scenarios { Checkpoint, OutgoingCall, wait }
import ../../share/village_time { clocks }
import ./times { at }

// For every email of the scene, even one that the server sent as it started.
pub const scene_start = Checkpoint {}

pub fn mail_to(name: Str, since: Checkpoint) -> List<OutgoingCall> {
  since.outgoing_calls("MAIL {name}@example.com")
}

// The relay counts in milliseconds from the start of the scene.
pub fn sent_at(mail: OutgoingCall) -> Moment { at("09:00") + Duration.from_ms(mail.at) }

// Waits for any email that's on its way, and gives the first sentence of each that they've been
// sent.
pub fn inbox(name: Str, since: Checkpoint) -> List<Text> {
  wait(10s)
  mail_to(name, since).map(mail => Text(mail.body.lines()[0].cut_text(". ").0))
}

pub fn subjects(name: Str, since: Checkpoint) -> List<Text> {
  wait(10s)
  mail_to(name, since).map(mail => mail.header("subject"))
}

// For a scene that leaves a home waiting, and isn't about the help emails which that brings.
pub fn inbox_without_help(name: Str, since: Checkpoint) -> List<Text> {
  inbox(name, since).filter(line => not line.starts_with("Help is needed"))
}

// The day and minute of each help email that they've been sent, and where it says help is needed.
pub fn help_sent(name: Str, since: Checkpoint) -> List<Text> {
  mail_to(name, since).filter_map(mail => {
    places = (try mail.body.strip_prefix("Help is needed at ")).cut_text(". ").0
    "{clocks.format("%-d %b %H:%M", sent_at(mail))} {places}"
  })
}

pub const one_home = "The river has begun to threaten 1 home that trusts you."
