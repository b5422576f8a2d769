// A warden's list of the homes that trust them, with the threatened ones first.
import icons { Icon }
import ../../share/levels { Height, metres }
import ../../share/village_time { day_and_time }
import ../../src/call_outs { CallOut, Entry }
import ../../src/duty
import ../../src/river { Latest }
import ./code_reveal { CodeReveal }
import ./danger { DangerBadge, NeedsHelp }
import ./layout { Shell }
import ./phone_link { PhoneLink }
import ./reports { CallOutReports, ReportButtons }

view CallOutsScreen() at "/call-outs" in Shell {
  live homes = await Server.call_outs.list()
  live latest = await Server.river.latest()
  live last_day_off = await Server.duty.last_day_off()
  live locked = @homes.filter(home => home.entry is none)

  <title>"Call-outs"</title>
  <header>
    <hgroup>
      <h1>"Call-outs"</h1>
      if @latest is some(it) {
        <p>"The gauge read {metres(it.level)} on {day_and_time(it.taken_at)}."</p>
      }
    </hgroup>
    <a href="/account">
      if @last_day_off is none { "Go off duty" } else { "You're off duty" }
    </a>
  </header>
  if @homes.is_empty() {
    <p class="empty">
      "Nobody has chosen you as their warden yet. Their homes will be listed here."
    </p>
  } else if @locked.size == @homes.size {
    <p class="alert success">"None of the homes that trust you is threatened."</p>
  }
  <div class="cards">
    for home in @homes {
      if home.entry is some(entry) { <ThreatenedHome home={home} entry={entry}/> }
    }
  </div>
  if not @locked.is_empty() {
    <section>
      <h2>"Locked"</h2>
      <ul class="list locked">
        for home in @locked { <LockedHome home={home} latest={@latest}/> }
      </ul>
    </section>
  }
}

view ThreatenedHome(home: CallOut, entry: Entry) {
  <article class="card stack home" data-danger={home.danger.name}>
    <div class="row">
      <DangerBadge danger={home.danger}/>
      <small class="muted">
        if home.danger is :easing {
          "One more reading below {metres(home.level)} locks it"
        } else {
          "Opens at {metres(home.level)}"
        }
      </small>
    </div>
    <div>
      <h2>{home.address}</h2> <p class="muted">
        "{home.owner} " <PhoneLink phone={entry.owner_phone}/>
      </p>
    </div>
    if entry.needs_help { <NeedsHelp/> }
    if entry.is_owner_seeing_to_it {
      <p class="alert success">"{home.owner} is seeing to it themselves."</p>
    }
    if not entry.directions.is_blank() { <p class="directions">{entry.directions}</p> }
    <div class="progress stack"><CallOutReports home={home} entry={entry}/></div>

    // The key hides a code that's on the screen if its owner saves another.
    <CodeReveal home={home} key={entry.code_saved_at}/>
    <ReportButtons home={home}/>
  </article>
}

view LockedHome(home: CallOut, latest: Latest?) {
  <li>
    <Icon name={icons.lock}/>
    <div>{home.address} <small>{home.owner}</small></div>
    <div class="end margin">
      "Opens at {metres(home.level)}"
      if latest is some(it) {
        margin: Height = home.level - it.level
        <small>"{metres(margin)} to go"</small>
      }
    </div>
  </li>
}
