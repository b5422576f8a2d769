// The wardens' reports on a home, and the buttons that make one.
import icons { Icon }
import widgets/dialog
import ../../share/village_time { date_and_time }
import ../../src/call_outs { CallOut }
import ../../src/reports { ListedReport }
import ../../src/state { News, Problem }

pub view ReportList(reports: List<ListedReport>) {
  <ul class="reports">
    for report in reports {
      <li>
        match report.news {
          _ if report.is_taken_back => <Icon name={icons.undo_2} class="muted"/>
          :on_my_way => <Icon name={icons.footprints} class="muted"/>
          :fitted => <Icon name={icons.shield_check} class="success"/>
          :problem(_) => <Icon name={icons.triangle_alert} class="danger"/>
        }
        <div>
          if report.is_taken_back {
            <p><b>"Taken back:"</b> " " <s class="muted">{wording(report)}</s></p>
          } else {
            <p>{wording(report)}</p>
          }
          <small class="muted">{date_and_time(report.made_at)}</small>
        </div>
      </li>
    }
  </ul>
}

fn wording(report: ListedReport) -> Text {
  match report.news {
    :on_my_way => "{report.warden} set off"
    :fitted => "{report.warden} fitted the barriers"
    :problem(what) => "{report.warden} had a problem: {what}"
  }
}

pub view ReportButtons(home: CallOut) {
  var is_explaining = false

  <div class="report-buttons" role="group" aria-label="Report on {home.address}">
    <button on.click={await Server.reports.add(home.id, :on_my_way)}>"On my way"</button>
    <button on.click={await Server.reports.add(home.id, :fitted)}>"Barriers fitted"</button>
    <button on.click={@is_explaining = true}>"Problem"</button>
  </div>
  if @is_explaining {
    <ProblemDialog home={home} on.close={@is_explaining = false}/>
  }
}

view ProblemDialog(home: CallOut, on.close) {
  fn send(what: Problem) {
    await Server.reports.add(home.id, :problem(what))
    await on.close()
  }

  <dialog.Dialog aria-label="Report a problem" on.close={on.close()}>
    <form on.submit={await send(form)}>
      <h2>"A problem at {home.address}"</h2>
      <div><label>"What happened?" <textarea name="what" rows="3" required></textarea></label></div>
      <p class="muted">
        "{home.owner} and their other wardens will see this, so leave the code out."
      </p>
      <footer>
        <button class="primary">"Send report"</button>
        <button type="button" on.click={on.close()}>"Cancel"</button>
      </footer>
    </form>
  </dialog.Dialog>
}
