// What the saved readings say about a home at a given level. threat.stet has the rule itself.
part of state

pub fn State.threatens(self, home_level: Level) -> Bool {
  claim result == threat.follows_rule(@readings.entries().map(((_, it)) => it.level), home_level)

  threat.is_threatened(@last_two_readings().reversed().map(((_, it)) => it.level), home_level)
}

pub fn State.danger(self, home_level: Level) -> Danger {
  if not @threatens(home_level) { return :clear }
  is_up = @last_two_readings().first() is some((_, latest)) and latest.level >= home_level
  if is_up { :threatened } else { :easing }
}

// The latest reading to reach the home's level, while that's threatened.
pub fn State.latest_high(self, home_level: Level) -> (Moment, Reading)? {
  claim (result is not none) == @threatens(home_level)
  claim if result is some((high_at, high)) {
    @readings.row(high_at) == high
      and high.level >= home_level
      and every (taken_at, reading) in @readings.entries() {
        taken_at <= high_at or reading.level < home_level
      }
  }

  @last_two_readings().first_where(((_, it)) => it.level >= home_level)
}

// When the reading was taken that began the present threat, if there is one.
pub fn State.threat_began(self, home_level: Level) -> Moment? {
  spec all = @readings.entries()
  spec levels = all.map(((_, it)) => it.level)
  claim (result is not none) == threat.follows_rule(levels, home_level)
  claim if result is some(taken_at) {
    any at in 0..all.size {
      all[at].0 == taken_at and threat.began_threat(levels, home_level, at)
    }
  }

  var began: Moment? = none, was_next_low = false
  spec var left = all.size
  for row in @readings.all().reversed() {
    // The walk has passed the readings from `left` on, and `began` is the earliest high one of
    // them.
    invariant 0 <= left <= all.size
    invariant every i in 0..all.size { _rest.rows_left().has(all[i].0) == (i < left) }
    invariant was_next_low == (left < all.size and levels[left] < home_level)
    invariant not threat.has_low_pair(levels, home_level, left, all.size)
    invariant began == all[left..].first_where(((_, it)) => it.level >= home_level)?.0

    prove left > 0
    prove row.key() >= all[left - 1].0
    prove row.key() == all[left - 1].0
    spec left -= 1
    is_low = row.value().level < home_level
    if is_low and was_next_low { break }
    if not is_low { began = row.key() }
    was_next_low = is_low
  }

  began
}

// When the reading was taken that brought the present threat's latest second flood, or else that
// began the threat.
fn State.flood_began(self, home_level: Level, threat_began: Moment) -> Moment? {
  claim if result is some(began) { began >= threat_began }

  since = @readings.all().from(threat_began).map(row => (row.key(), row.value().level))
  threat.latest_flood(since.filter(((_, level)) => level >= home_level).map(((at, _)) => at))
}

// Whether the change since `before` has brought a second flood.
pub fn State.floods_again(self, before: State, home_level: Level) -> Bool {
  (last_at, _) = before.latest_high(home_level) else return false
  (latest_at, _) = @latest_high(home_level) else return false
  latest_at - last_at > threat.longest_lull
}

// The latest comes first.
pub fn State.last_two_readings(self) -> List<(Moment, Reading)> {
  spec all = @readings.entries()
  claim result.size == min(2, all.size)
  claim if all.size >= 1 { identical(result[0], all[all.size - 1]) }
  claim if all.size >= 2 { identical(result[1], all[all.size - 2]) }

  found = @readings.all().reversed().limit(2).to_list()

  // The walk skips no row, so it begins with the last entry, and goes on to the one before.
  if found.size >= 1 {
    prove found[0].0 >= all[all.size - 1].0
    prove found[0].0 == all[all.size - 1].0
  }

  if found.size >= 2 {
    prove all[all.size - 2].0 < all[all.size - 1].0
    prove found[1].0 >= all[all.size - 2].0
    prove found[1].0 == all[all.size - 2].0
  }

  found
}
