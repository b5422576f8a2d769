// The wardens' reports on a home, and the buttons that make one or take it back.
import icons { Icon }
import widgets/dialog
import ../../share/village_time { date_and_time }
import ../../src/call_outs { CallOut, Entry }
import ../../src/reports { ListedReport }
import ../../src/state { News, Problem }

pub view CallOutReports(home: CallOut, entry: Entry) {
  // Later reports may have pushed a slip off the list, and it would still count.
  live earlier = entry.to_take_back.filter(report => not entry.reports.has(report))

  if entry.reports.all(report => report.is_taken_back) {
    <p class="muted">"Nobody has reported going yet."</p>
  }
  if not entry.reports.is_empty() { <ReportList reports={entry.reports} call_out={home}/> }
  if not @earlier.is_empty() {
    <details>
      <summary>"Your earlier reports"</summary>
      <ReportList reports={@earlier} call_out={home}/>
    </details>
  }
}

pub view ReportList(reports: List<ListedReport>, call_out: read CallOut? = none) {
  <ul class="reports">
    for report in reports {
      <li>
        match report.news {
          _ if report.is_taken_back => <Icon name={icons.undo_2} class="muted"/>
          :on_my_way => <Icon name={icons.footprints} class="muted"/>
          :fitted => <Icon name={icons.shield_check} class="success"/>
          :problem(_) => <Icon name={icons.triangle_alert} class="danger"/>
        }
        <div>
          if report.is_taken_back {
            <p><b>"Taken back:"</b> " " <s class="muted">{wording(report)}</s></p>
          } else {
            <p>{wording(report)}</p>
          }
          <small class="muted">{date_and_time(report.made_at)}</small>
        </div>
        if call_out is some(home) and home.entry is some(entry) and entry.to_take_back.has(report) {
          <TakeBackButton home={home} report={report}/>
        }
      </li>
    }
  </ul>
}

fn wording(report: ListedReport) -> Text {
  match report.news {
    :on_my_way => "{report.warden} set off"
    :fitted => "{report.warden} fitted the barriers"
    :problem(what) => "{report.warden} had a problem: {what}"
  }
}

view TakeBackButton(home: CallOut, report: ListedReport) {
  live kind = match report.news {
    :on_my_way => "On my way"
    :fitted => "Barriers fitted"
    :problem(_) => "Problem"
  }

  live label = "Take back \"{@kind}\" at {home.address}"

  fn take_back() {
    (home_id, id) = (copy home.id, copy report.id)
    telling = if report.news is :on_my_way { "" } else { ", and {home.owner} will be told" }
    is_sure = await dialog.confirm(
      "{@label}?",
      detail: "It will no longer count{telling}. You can't undo this, but you can report afresh.",
      accept: "Take it back",
      is_destructive: true,
    )

    if is_sure { await Server.reports.take_back(home_id, id) }
  }

  <button class="take-back" aria-label={@label} on.click={await take_back()}>"Take back"</button>
}

pub view ReportButtons(home: CallOut) {
  var is_explaining = false

  <div class="report-buttons" role="group" aria-label="Report on {home.address}">
    <button on.click={await Server.reports.add(home.id, :on_my_way)}>"On my way"</button>
    <button on.click={await Server.reports.add(home.id, :fitted)}>"Barriers fitted"</button>
    <button on.click={@is_explaining = true}>"Problem"</button>
  </div>
  if @is_explaining {
    <ProblemDialog home={home} on.close={@is_explaining = false}/>
  }
}

view ProblemDialog(home: CallOut, on.close) {
  fn send(what: Problem) {
    await Server.reports.add(home.id, :problem(what))
    await on.close()
  }

  <dialog.Dialog aria-label="Report a problem" on.close={on.close()}>
    <form on.submit={await send(form)}>
      <h2>"A problem at {home.address}"</h2>
      <div><label>"What happened?" <textarea name="what" rows="3" required></textarea></label></div>
      <p class="muted">
        "{home.owner} and their other wardens will see this, so leave the code out."
      </p>
      <footer>
        <button class="primary">"Send report"</button>
        <button type="button" on.click={on.close()}>"Cancel"</button>
      </footer>
    </form>
  </dialog.Dialog>
}
