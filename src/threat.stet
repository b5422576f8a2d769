// When the river threatens a home. Each list of levels here is in the order that they were taken.
import ../share/levels { Level }

// A home that's `easing` is still threatened, though the latest reading was below its level.
pub type Danger = clear | threatened | easing

// The rule in the spec's words: some reading reached the home's level, and since then no two in a
// row have fallen below it.
pub spec fn follows_rule(levels: [Level], home_level: Level) -> Bool {
  any began in 0..levels.size {
    levels[began] >= home_level and every i in began + 1..levels.size {
      levels[i - 1] >= home_level or levels[i] >= home_level
    }
  }
}

// However long the history is, the rule comes down to its last two readings.
pub fn is_threatened(levels: [Level], home_level: Level) -> Bool {
  claim result == follows_rule(levels, home_level)

  count = levels.size
  (count >= 1 and levels[count - 1] >= home_level)
    or (count >= 2 and levels[count - 2] >= home_level)
}

// What would hurt an owner, whatever the rule says.
pub proof fn does_no_harm(levels: [Level], next: Level, home_level: Level) {
  // A home isn't opened by a river that has never reached it.
  claim if levels.all(level => level < home_level) { not is_threatened(levels, home_level) }

  // The wardens aren't locked out while the river is up, or by a single low reading.
  claim if levels.last() is some(latest) and latest >= home_level {
    follows_rule(levels, home_level) and follows_rule(levels + [next], home_level)
  }

  // A low reading doesn't open a home that was locked.
  claim if next < home_level and not follows_rule(levels, home_level) {
    not follows_rule(levels + [next], home_level)
  }
}
