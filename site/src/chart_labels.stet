// The labels for the homes' levels on the chart. Homes whose lines are close together share one, so
// that labels never overlap.
import ../../share/levels { metres }
import ../../src/watch { WatchedHome }
import ./chart_scale { Scale }

// It goes just above the line of `highest`.
pub data Label { lowest: WatchedHome, highest: WatchedHome, others: Int }

// The height of a line of text, as a percentage of the chart's.
const text_height = 8.0

// `homes` has the lowest first.
pub fn labels_for(homes: [WatchedHome], scale: Scale) -> List<Label> {
  var labels = List<Label>()
  for home in homes {
    if edit labels.last() is some(label)
        and scale.y(label.highest.level) - scale.y(home.level) < text_height {
      label.highest = home
      label.others += 1
    } else {
      labels.push(Label { lowest: home, highest: home, others: 0 })
    }
  }

  labels
}

// Its words, in two parts, of which only the first may be cut short.
pub fn Label.parts(self) -> (Text, Text) {
  from = if @lowest.level == @highest.level { "" } else { "{@lowest.level} to " }
  levels = "{from}{metres(@highest.level)}"
  if @others == 0 { return ("{@lowest.address},", " {levels}") }
  (@lowest.address, " and {@others} more, {levels}")
}
