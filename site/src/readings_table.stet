// The readings as a list, with the latest first.
import icons { Icon }
import extra/data_table { Query, column }
import widgets/dialog
import ../../share/levels { metres }
import ../../share/village_time { day_and_time }
import ../../src/river { ListedReading }

pub view ReadingsTable(readings: List<ListedReading>) {
  var query = Query { page_size: 10 }
  live columns = [
    column("taken_at", "Taken", cell_class: "wrap"),
    column("level", "Level"),
    column("recorded_by", "Warden", cell_class: "wrap"),
    data_table.actions_column("Corrections"),
  ]
  live table = data_table.table(
    readings,
    it => it.id,
    @columns,
    @query,
    default_sort: "-taken_at",
    on.query: @query = value,
  )

  <data_table.Table
    table={@table}
    label="Readings"
    class="readings"
    cards={false}
    empty="There are no readings for this period."
  >
    view cell(reading, field) {
      match field {
        "taken_at" => "{day_and_time(reading.taken_at)}"
        "level" => <span class.struck={reading.struck_by is not none}>{metres(reading.level)}</span>
        "recorded_by" => <RecordedBy reading={reading}/>
        else => if reading.may_strike_out { <StrikeOutButton reading={reading}/> }
      }
    }
  </data_table.Table>
  if readings.size > 10 { <data_table.Footer table={@table}/> }
}

view RecordedBy(reading: ListedReading) {
  {reading.recorded_by}
  if reading.struck_by is some(name) { <small class="muted">" (struck out by {name})"</small> }
}

view StrikeOutButton(reading: ListedReading) {
  live label = "{metres(reading.level)} on {day_and_time(reading.taken_at)}"

  fn strike_out() {
    (taken_at, id) = (reading.taken_at, copy reading.id)
    is_sure = await dialog.confirm(
      "Strike out {@label}?",
      detail: "Do this only if it's a mistake. It stays in the list, but key boxes will open and lock as if it had never been taken.",
      accept: "Strike it out",
      is_destructive: true,
    )

    if is_sure { await Server.river.strike_out(taken_at, id) }
  }

  <button
    class="ghost icon small"
    aria-label="Strike out {@label}"
    data-tip="Strike out"
    on.click={await strike_out()}
  >
    <Icon name={icons.eraser}/>
  </button>
}
