// The coordinators' list of the homes that need help, with whom to phone about each.
import icons { Icon }
import ../../share/village_time { day_and_time }
import ../../src/ring_round { Contact, WaitingHome }
import ./layout { Shell }
import ./off_duty { DutyBadge }
import ./phone_link { PhoneLink }

view RingRoundScreen() at "/ring-round" in Shell {
  live homes = await Server.ring_round.list()

  <title>"Ring round"</title>
  <header>
    <hgroup>
      <h1>"Ring round"</h1>
      <p>
        "Homes that need help, longest waiting first. Each is here only if its owner allows it."
      </p>
    </hgroup>
  </header>
  if @homes.is_empty() {
    <div class="empty"><Icon name={icons.phone}/><p>"There's nobody to ring round for."</p></div>
  }
  <div class="cards">
    for home in @homes { <HomeToHelp home={home}/> }
  </div>
}

view HomeToHelp(home: WaitingHome) {
  <article class="card stack home" data-danger="threatened">
    <div>
      <h2>{home.address}</h2>
      <p class="muted">"Waiting since {day_and_time(home.waiting_since)}"</p>
    </div>
    <ul class="list contacts">
      <ContactRow contact={home.owner} role="Owner"/>
      for i, warden in home.wardens key i { <ContactRow contact={warden} role="Warden"/> }
    </ul>
    if home.wardens.is_empty() { <p class="muted">"It has no wardens."</p> }
  </article>
}

view ContactRow(contact: Contact, role: Str) {
  <li>
    <div>{contact.name} <DutyBadge is_off_duty={contact.is_off_duty}/> <small>{role}</small></div>
    if contact.phone.is_blank() { <span class="muted">"No number"</span> }
    <PhoneLink phone={contact.phone}/>
  </li>
}
