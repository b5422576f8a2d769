// All that the wardens have reported on one home, for its owner.
import ../../src/homes
import ../../src/reports
import ./layout { Shell }
import ./reports as report_views { ReportList }

view ReportsScreen(id: Text) at "/homes/{id}/reports" in Shell {
  live home = await Server.homes.one(id)
  live listed = await Server.reports.of_home(id)

  <title>"All reports"</title>
  <header>
    <hgroup><h1>"All reports"</h1> <p>{@home.details.address}</p></hgroup>
    <a class="button" href="/homes">"Back to my home"</a>
  </header>
  if @listed.is_empty() {
    <p class="empty">"No warden has reported on this home."</p>
  } else {
    <ReportList reports={@listed}/>
  }
}
