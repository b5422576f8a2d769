// How a householder's homes stand, beside the latest reading.
import ../../share/levels { metres }
import ../../src/watch { WatchedHome }
import ./danger { DangerBadge }

pub view OwnHomes(homes: List<WatchedHome>) {
  <div class="card stack own-homes">
    <h2>
      if homes.size > 1 { "Your homes" } else { "Your home" }
    </h2>
    if homes.is_empty() {
      <p>"Add your home, and wardens you trust can fit its barriers if you're away in a flood."</p>
      <div><a class="button primary" href="/homes/new">"Add your home"</a></div>
    } else {
      <ul class="list">
        for home in homes {
          <li>
            <div>
              <a href="/homes">{home.address}</a> <small>"Opens at {metres(home.level)}"</small>
            </div>
            <DangerBadge danger={home.danger}/>
          </li>
        }
      </ul>
    }
  </div>
}
