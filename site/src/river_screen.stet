// The first screen, which shows what the river is doing.
import ../../share/levels { metres }
import ../../share/village_time
import ../../src/river
import ./layout { Shell }

view RiverScreen() at "/" in Shell {
  live readings = await Server.river.readings()

  <h1>"The river"</h1>
  <ul class="list">
    for reading in @readings {
      <li>"{metres(reading.level)} on {village_time.day_and_time(reading.taken_at)}"</li>
    }
  </ul>
}
