// A householder's own homes.
import icons { Icon }
import ../../share/levels { metres }
import ../../share/village_time
import ../../src/homes { ListedHome, OwnHome }
import ../../src/viewings
import ../../src/wardens { Warden }
import ./code_dialog { CodeDialog }
import ./danger { DangerBadge, NeedsHelp }
import ./off_duty { DutyBadge }
import ./layout { Shell }
import ./phone_link { PhoneLink }
import ./reports { ReportList }
import ./viewings_table { ViewingsTable }

view HomesScreen() at "/homes" in Shell {
  live listed = await Server.homes.mine()
  live serving = await Server.wardens.others()
  live looks = await Server.viewings.mine()

  <title>"My home"</title>
  <header>
    <h1>
      if @listed.size > 1 { "My homes" } else { "My home" }
    </h1>
    if not @listed.is_empty() {
      <a class="button" href="/homes/new"><Icon name={icons.plus}/>"Add another"</a>
    }
  </header>
  if @listed.is_empty() {
    <div class="empty">
      <Icon name={icons.house}/>
      <p>"Add your home, and wardens you trust can fit its barriers if you're away in a flood."</p>
      <a class="button primary" href="/homes/new">"Add your home"</a>
    </div>
  }
  for it in @listed key it.home.id { <HomeCard listed={it} serving={@serving}/> }
  if not @listed.is_empty() or not @looks.is_empty() {
    <section>
      <h2>"Who has looked"</h2>
      <ViewingsTable viewings={@looks}/>
    </section>
  }
}

view HomeCard(listed: ListedHome, serving: List<Warden>) {
  live home = listed.home
  live chosen = serving.filter(warden => @home.details.warden_ids.has(warden.id))
  live is_threatened = listed.danger is not :clear

  <article class="card stack home" data-danger={listed.danger.name}>
    <div class="row"><h2>{@home.details.address}</h2> <DangerBadge danger={listed.danger}/></div>
    if listed.needs_help { <NeedsHelp/> }
    <p>{explanation(listed, has_wardens: not @chosen.is_empty())}</p>
    if @is_threatened {
      <SeeingToIt home={@home} is_seeing_to_it={listed.is_seeing_to_it}/>
    }
    if @home.needs_new_code { <Reminder is_threatened={@is_threatened}/> }
    if @chosen.all(warden => warden.is_off_duty) {
      <NobodyOnDuty has_wardens={not @chosen.is_empty()}/>
    }
    <Facts home={@home} chosen={@chosen}/>
    <HomeButtons home={@home} is_change_due={@home.needs_new_code and not @is_threatened}/>
    if listed.has_reports {
      <div class="progress stack">
        if not listed.reports.is_empty() {
          <h3>"Latest from your wardens"</h3>
          <ReportList reports={listed.reports}/>
        }
        <p>
          <a href="/homes/{@home.id}/reports" aria-label="All reports on {@home.details.address}">
            "All reports"
          </a>
        </p>
      </div>
    }
  </article>
}

view SeeingToIt(home: OwnHome, is_seeing_to_it: Bool) {
  live words = if is_seeing_to_it { "Take that back" } else { "I'll see to it myself" }

  <div class="row" role="group" aria-label="Seeing to {home.details.address}">
    if is_seeing_to_it { <p><b>"You're seeing to it yourself."</b></p> }
    <button on.click={await Server.homes.see_to(home.id, not is_seeing_to_it)}>{@words}</button>
  </div>
}

view NobodyOnDuty(has_wardens: Bool) {
  <p class="alert warning">
    <span>
      <b>"This home has no warden on duty."</b>
      " "
      if has_wardens {
        <span>"You may want to choose another as well."</span>
      } else {
        <span>"Nobody could get in during a flood. Choose a warden you trust."</span>
      }
    </span>
  </p>
}

view Facts(home: OwnHome, chosen: List<Warden>) {
  <dl class="facts">
    <div><dt>"Opens at"</dt><dd>{metres(home.details.level)}</dd></div>
    <div>
      <dt>"Your wardens"</dt>
      for warden in chosen {
        <dd>
          {warden.name} <DutyBadge is_off_duty={warden.is_off_duty}/> " "
          <PhoneLink phone={warden.phone}/>
        </dd>
      }
      if chosen.is_empty() { <dd>"None"</dd> }
    </div>
    <div><dt>"Code last saved"</dt><dd>{village_time.long_date(home.code_saved_at)}</dd></div>
  </dl>
}

view HomeButtons(home: OwnHome, is_change_due: Bool) {
  live address = home.details.address
  var is_changing_code = false

  <div class="row">
    <button
      class.primary={is_change_due}
      aria-label="Change code for {@address}"
      on.click={@is_changing_code = true}
    >
      <Icon name={icons.key_round}/>
      "Change code"
    </button>
    <a class="button" href="/homes/{home.id}/edit" aria-label="Edit {@address}">
      <Icon name={icons.pencil}/>
      "Edit"
    </a>
  </div>
  if @is_changing_code {
    <CodeDialog home={home} on.close={@is_changing_code = false}/>
  }
}

view Reminder(is_threatened: Bool) {
  <p class="alert warning">
    <span>
      if is_threatened {
        <b>"A warden has seen your code."</b>
        " Change it once the river has fallen and you're home."
      } else {
        <b>"Time to change your code."</b>
        " A warden has seen it. Set a new one on the box, and then save it here."
      }
    </span>
  </p>
}

fn explanation(listed: ListedHome, has_wardens: Bool) -> Text {
  level = metres(listed.home.details.level)
  match listed.danger {
    :clear => "Nobody can see your code until a reading reaches {level}."
    :threatened if has_wardens =>
      "The river has reached {level}, so your wardens can see your code."
    :threatened => "The river has reached {level}."
    :easing => "The latest reading was below {level}. One more like it will lock your code again."
  }
}
