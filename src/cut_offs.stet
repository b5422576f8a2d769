// Which of a home's reports and promises count. That goes by three starts.
//
// - Its threat began with the first high reading since two low ones in a row (`threat_began`). That
//   is worked out afresh each time, so a late reading, a striking out or a new level can move it.
// - Its flood began with the same reading, or with the latest to bring a second flood
//   (`flood_began`). So it's never before the threat's start, and it can move too.
// - Its spell began with the change that left it threatened (`Spell.began`). That's saved and never
//   moves, so no correction brings back what was said before the home last locked.
//
// A report or a promise covers the home if it's from both this flood and this spell. A call-out
// lists a report if it's under seven days old, and from both this threat and this spell. But no
// correction may hide a problem, so those are listed from the earliest that the threat's start has
// been during this spell (`Spell.problems_from`).
part of state

// Nothing that was said before this keeps the home from waiting. It's none if there's no threat.
fn State.cover_counts_from(self, home_id: Str, home: Home) -> Moment? {
  threat_began = try @threat_began(home.details.level)
  flood_began = try @flood_began(home.details.level, threat_began)
  max(flood_began, @spell(home_id, threat_began).began)
}

pub type CallOutCutOffs { problems_from: Moment, others_from: Moment }

// It's none if there's no threat.
pub fn State.call_out_cut_offs(self, home_id: Str, home: Home) -> CallOutCutOffs? {
  threat_began = try @threat_began(home.details.level)
  spell = @spell(home_id, threat_began)
  CallOutCutOffs { problems_from: spell.problems_from, others_from: max(threat_began, spell.began) }
}

// Barriers that were fitted for an earlier flood will have been taken down. If the readings
// stopped, only a report's age tells one flood from the next.
const listed_for = 168h

pub fn CallOutCutOffs.admits(self, news: News, made_at: Moment, now: Moment) -> Bool {
  from = if news is :problem(_) { @problems_from } else { @others_from }
  made_at >= from and now - made_at < listed_for
}
