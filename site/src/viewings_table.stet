// Every time that a warden has seen one of this owner's codes, with the latest first.
import extra/data_table { column }
import ../../share/levels { metres }
import ../../share/village_time { date_and_time, day_and_time }
import ../../src/viewings { ListedViewing, ShownReading, ShownReadings, ShownStrike }

pub view ViewingsTable(viewings: List<ListedViewing>) {
  live columns = [
    column("warden", "Warden", cell_class: "wrap"),
    column("viewed_at", "When"),
    column("address", "Home", cell_class: "wrap"),
    column("readings", "Readings", cell_class: "wrap", has_data: false),
    column("is_code_in_use", "That code", cell_class: "card-top"),
  ]
  live table = data_table.table(viewings, it => it.id, @columns, default_sort: "-viewed_at")

  <data_table.Table table={@table} label="Who has looked" empty="Nobody has seen your code.">
    view cell(viewing, field) {
      match field {
        "warden" => {
          "{viewing.warden}"
          <NowCalled name={viewing.renamed_to}/>
        }
        "viewed_at" => "{date_and_time(viewing.viewed_at)}"
        "address" => "{viewing.address}"
        "readings" => <Readings readings={viewing.readings}/>
        else => if viewing.is_code_in_use {
          <span class="badge warning">"Still in use"</span>
        } else {
          <span class="badge">"No longer saved"</span>
        }
      }
    }
  </data_table.Table>
  if @table.page_count > 1 { <data_table.Footer table={@table}/> }
}

view NowCalled(name: Text?) {
  if name is some(it) { <span class="muted">" (now called {it})"</span> }
}

view Readings(readings: ShownReadings) {
  <dl class="viewing-readings">
    if readings.opened_by is some(it) { <Reading label="Opened by" reading={it}/> }
    if readings.latest_high is some(it) { <Reading label="Latest high reading" reading={it}/> }
    if not readings.struck_beforehand.is_empty() { <Strikes strikes={readings.struck_beforehand}/> }
  </dl>
}

view Strikes(strikes: List<ShownStrike>) {
  <div>
    <dt class="danger">"Struck out beforehand"</dt>
    for i, it in strikes key i {
      <dd>
        <b>{metres(it.level)}</b>
        " ({day_and_time(it.taken_at)}), struck out by {it.struck_by}"
        <NowCalled name={it.renamed_to}/>
      </dd>
    }
  </div>
}

view Reading(label: Str, reading: ShownReading) {
  whose = if reading.is_their_own { ", their own" } else { "" }

  <div>
    <dt>{label}</dt>
    <dd>
      <b>{metres(reading.level)}</b>
      " ({day_and_time(reading.taken_at)}{whose}) "
      if reading.is_struck_out { <span class="badge danger">"Later struck out"</span> }
    </dd>
  </div>
}
