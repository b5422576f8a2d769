// Every time that a warden has seen one of this owner's codes, with the latest first.
import extra/data_table { column }
import ../../share/levels { metres }
import ../../share/village_time { date_and_time, day_and_time }
import ../../src/viewings { ListedViewing, OpeningReading }

pub view ViewingsTable(viewings: List<ListedViewing>) {
  live columns = [
    column("warden", "Warden"),
    column("viewed_at", "When"),
    column("address", "Home", cell_class: "wrap"),
    column("reading.level", "Opened by a reading of", sortable: false, cell_class: "wrap"),
    column("is_code_in_use", "That code", cell_class: "card-top"),
  ]
  live table = data_table.table(viewings, it => it.id, @columns, default_sort: "-viewed_at")

  <data_table.Table table={@table} label="Who has looked" empty="Nobody has seen your code.">
    view cell(viewing, field) {
      match field {
        "warden" => "{viewing.warden}"
        "viewed_at" => "{date_and_time(viewing.viewed_at)}"
        "address" => "{viewing.address}"
        "reading.level" => <Reading reading={viewing.reading}/>
        else => if viewing.is_code_in_use {
          <span class="badge warning">"Still in use"</span>
        } else {
          <span class="badge">"No longer saved"</span>
        }
      }
    }
  </data_table.Table>
  if @table.page_count > 1 { <data_table.Footer table={@table}/> }
}

view Reading(reading: OpeningReading) {
  {metres(reading.level)}

  whose = if reading.is_their_own { ", their own" } else { "" }

  <small class="muted">" ({day_and_time(reading.taken_at)}{whose}) "</small>
  if reading.is_struck_out { <span class="badge danger">"Later struck out"</span> }
}
