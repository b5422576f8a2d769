// When the river threatens a home. Each list of levels here is in the order that they were taken.
import ../share/levels { Level }

// A home that's `easing` is still threatened, though the latest reading was below its level.
pub type Danger = clear | threatened | easing

// The rule in the spec's words: some reading reached the home's level, and since then no two in a
// row have fallen below it.
pub spec fn follows_rule(levels: [Level], home_level: Level) -> Bool {
  any began in 0..levels.size {
    levels[began] >= home_level and every i in began + 1..levels.size {
      levels[i - 1] >= home_level or levels[i] >= home_level
    }
  }
}

// Whether the reading at `began` began the present threat. It's the first to reach the home's level
// since the last two in a row below it, or the first ever to reach it if there's no such pair.
pub spec fn began_threat(levels: [Level], home_level: Level, began: Int) -> Bool {
  0 <= began < levels.size
    and levels[began] >= home_level
    and not has_low_pair(levels, home_level, began, levels.size)
    and every earlier in 0..began {
      levels[earlier] < home_level or has_low_pair(levels, home_level, earlier, began)
    }
}

// Whether two in a row are below the home's level, among the readings in `start..end`.
pub spec fn has_low_pair(levels: [Level], home_level: Level, start: Int, end: Int) -> Bool {
  any i in start + 1..end { levels[i - 1] < home_level and levels[i] < home_level }
}

// However long the history is, the rule comes down to its last two readings.
pub fn is_threatened(levels: [Level], home_level: Level) -> Bool {
  claim result == follows_rule(levels, home_level)

  count = levels.size
  (count >= 1 and levels[count - 1] >= home_level)
    or (count >= 2 and levels[count - 2] >= home_level)
}

// What would hurt an owner, whatever the rule says.
pub proof fn does_no_harm(levels: [Level], next: Level, home_level: Level) {
  // A home isn't opened by a river that has never reached it.
  claim if levels.all(level => level < home_level) { not is_threatened(levels, home_level) }

  // The wardens aren't locked out while the river is up, or by a single low reading.
  claim if levels.last() is some(latest) and latest >= home_level {
    follows_rule(levels, home_level) and follows_rule(levels + [next], home_level)
  }

  // A low reading doesn't open a home that was locked.
  claim if next < home_level and not follows_rule(levels, home_level) {
    not follows_rule(levels + [next], home_level)
  }
}

// What would wrong a warden, or hide one who let themselves in.
pub proof fn blames_the_right_reading(levels: [Level], home_level: Level, began: Int, other: Int) {
  require began_threat(levels, home_level, began)

  // The home wasn't already open when that reading was taken, and it has been open ever since.
  claim not follows_rule(levels[..began], home_level)
  claim every count in began + 1..=levels.size { follows_rule(levels[..count], home_level) }

  // No other reading could be named in its place.
  claim if began_threat(levels, home_level, other) { other == began }
}

// A home stays open if the readings stop, so the river may come back to one that never locked.
pub const longest_lull = 168h

// Of the times of a threat's high readings, this gives the one that brought its latest second
// flood, or else the first.
pub fn latest_flood(highs: [Moment]) -> Moment? {
  claim (result is none) == highs.is_empty()
  claim if result is some(began) {
    any at in 0..highs.size {
      highs[at] == began
        and (at == 0 or highs[at] - highs[at - 1] > 168h)
        and every i in at + 1..highs.size { highs[i] - highs[i - 1] <= 168h }
    }
  }

  for at in reverse 1..highs.size {
    if highs[at] - highs[at - 1] > longest_lull { return highs[at] }
  }

  highs.first()
}
