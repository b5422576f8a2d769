// Starting the server on what an earlier release saved. That release wrote each folder in
// test/old_data during a scene of its own, which began on 1 March as any other does.
import server/scenarios { start }
import ../main { play_on }
import ./times { wait_until }

pub type Files = [(Str, [u8])]

// Runs a scene from when the new release starts. Send its mutations `with_new_key`.
pub fn play_upgrade(
  saved: Files,
  starts_at: Moment,
  admin: Str = "admin",
  is_mail_down: Bool = false,
  scene: fn(),
) {
  play_on(saved, admin: admin, autostart: false, () => {
    if is_mail_down { scenarios.set_peer("smtp", :down) }
    wait_until(starts_at)
    start([])
    scene()
  })
}

// ## The folders, oldest first

// Viewings had no `opened_by` or `warden_name`. Una recorded 1.80 m and 2.10 m, and then Tom
// recorded 2.22 m and revealed the code.
pub const viewing_with_one_reading: Files = embed "../../test/old_data/viewing_with_one_reading/"

// Only an ordinary space was left out of a code. Tom saw 7350 with a non-breaking space in it, and
// Ann cleared the reminder with a narrow one.
pub const code_with_odd_space: Files = embed "../../test/old_data/code_with_odd_space/"

// Names weren't compared. Tom and Una are wardens called Tom, and Vic is invited to be a third. Una
// recorded 2.10 m and 1.90 m, and Tom recorded 1.50 m, struck it out and revealed Ann's code.
pub const wardens_sharing_a_name: Files = embed "../../test/old_data/wardens_sharing_a_name/"

// Waits weren't timed. Una recorded 2.10 m for 06:00, and revealed Mill Cottage's code after Tom
// had struck out his 1.50 m. Bo's Forge trusts only Wes, who has stood down. Vic fitted the
// barriers at Bo's Barn, and set off for Bo's Weir House at 09:20.
pub const homes_with_untimed_waits: Files = embed "../../test/old_data/homes_with_untimed_waits/"

// A report couldn't be taken back. Una recorded 2.10 m at 10:00, and mail went down at 10:05. Tom
// fitted the barriers at Mill Cottage at 10:10, and at Ann's Barn at 10:11, so both of those emails
// are still to be sent.
pub const queued_report_emails: Files = embed "../../test/old_data/queued_report_emails/"

// Spells weren't saved. Una recorded 2.10 m at 10:00, Tom reported "Live wire in the hall" at
// 10:15, and Una recorded 2.30 m at 10:20.
pub const problem_with_no_spell: Files = embed "../../test/old_data/problem_with_no_spell/"

// Spells weren't saved. Una recorded 2.10 m at 10:00, and Tom reported "Stiff lid" at 10:05 and
// fitted the barriers at 10:10.
pub const barriers_with_no_spell: Files = embed "../../test/old_data/barriers_with_no_spell/"

// Spells weren't saved. Una recorded 2.10 m on 1 March, Tom fitted the barriers, and Ann said that
// she'd see to it. 1.90 m and 1.85 m locked the home on the 3rd, and 2.40 m opened it at 10:00 on
// the 6th.
pub const two_floods_with_no_spell: Files = embed "../../test/old_data/two_floods_with_no_spell/"

// A code kept its blank Braille characters. Mill Cottage's was 48 and 21 with one between, and Tom
// has seen it. The Barn's was just that character.
pub const code_with_blank_braille: Files = embed "../../test/old_data/code_with_blank_braille/"

// Some saved fields had the names that are now given after `as`. Bo's Forge trusts Tom, but Bo is
// disabled. Mail was down when Tom recorded 2.10 m at 10:00, so his call-out and Ann's email are
// still to be sent.
pub const disabled_owner_and_queued_alerts: Files =
  embed "../../test/old_data/disabled_owner_and_queued_alerts/"
