// The readings as a list, with the latest first.
import extra/data_table { column }
import ../../share/levels { metres }
import ../../share/village_time { day_and_time }
import ../../src/river { ListedReading }

pub view ReadingsTable(readings: List<ListedReading>) {
  live columns = [
    column("taken_at", "Taken"),
    column("level", "Level", cell_class: "card-top"),
    column("recorded_by", "Warden"),
  ]
  live table = data_table.table(readings, it => it.id, @columns, default_sort: "-taken_at")

  <data_table.Table table={@table} label="Readings" empty="There are no readings for this period.">
    view cell(reading, field) {
      match field {
        "taken_at" => "{day_and_time(reading.taken_at)}"
        "level" => "{metres(reading.level)}"
        else => "{reading.recorded_by}"
      }
    }
  </data_table.Table>
  if @table.page_count > 1 { <data_table.Footer table={@table}/> }
}
