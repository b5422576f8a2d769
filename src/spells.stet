// A spell is one unbroken time that the board has had a home as threatened. A late reading, a
// striking out or a new level can move the start of a threat, but can't rewrite a spell.
part of state

// The saved spell, brought up to date with the present threat's start. One that an earlier release
// didn't save is taken to have begun with the threat.
fn State.spell(self, home_id: Str, threat_began: Moment) -> Spell {
  saved = @spells.get(home_id) else Spell { began: threat_began, problems_from: threat_began }
  Spell { ..saved, problems_from: min(saved.problems_from, threat_began) }
}

pub spec fn State.is_in_spell(self, home_id: Str, said_at: Moment) -> Bool {
  if @spells.row(home_id) is some(it) { said_at >= it.began }
}

fn State.present_spell(self, home_id: Str) -> Spell? {
  claim (result is not none) == (@homes.row(home_id) is some(it) and @threatens(it.details.level))

  home = try @homes.get(home_id)
  @spell(home_id, try @threat_began(home.details.level))
}

// This follows every change, before any wait is timed.
pub fn State.follow_spells(edit self, before: State, now: Moment) {
  if not (has_changed(before.readings, @readings) or has_changed(before.homes, @homes)) { return }

  for (id, home) in @homes.all().to_list() {
    if @may_move_threat(before, id, home) { @carry_spell(before, id, home, now) }
  }
}

// Finding a threat's start reads back through all of it, so that's only done when it could matter.
// A reading that comes after all the others can't move the start of a threat that goes on.
pub fn State.may_move_threat(self, before: State, home_id: Str, home: Home) -> Bool {
  last_at = before.last_two_readings().first()?.0 else return true
  before.homes.get(home_id)?.details.level != home.details.level
    or before.threatens(home.details.level) != @threatens(home.details.level)
    or changed_keys(before.readings, @readings).any(taken_at => taken_at <= last_at)
}

fn State.carry_spell(edit self, before: State, home_id: Str, home: Home, now: Moment) {
  claim identical(self, State { ..old self, spells: @spells })
  claim @spells.differs_only_at((old self).spells, home_id)

  // A spell that goes on keeps its start and all of its problems, and any other begins now.
  claim if @homes.row(home_id) == home and @present_spell(home_id) is some(it) {
    match before.present_spell(home_id) {
      some(earlier) => it.began == earlier.began and it.problems_from <= earlier.problems_from
      none => @spells.row(home_id)?.began == now
    }
  }

  if not @threatens(home.details.level) {
    @spells.remove(home_id)
    return
  }

  spell = before.present_spell(home_id) else Spell { began: now, problems_from: now }
  if @spells.get(home_id) != spell { @spells.put(home_id, spell) }
}
