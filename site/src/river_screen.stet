// The first screen, which shows what the river is doing.
import ../../share/spans { Span }
import ../../src/account
import ../../src/river
import ../../src/watch
import ./gauge_name { GaugeHeading }
import ./latest_level { LatestLevel }
import ./layout { Shell }
import ./own_homes { OwnHomes }
import ./reading_form { ReadingForm }
import ./readings_table { ReadingsTable }
import ./river_chart { RiverChart }

view RiverScreen(edit span: Span = :two_days) at "/" in Shell {
  live me = await Server.account.me()
  live gauge = await Server.river.gauge()
  live latest = await Server.river.latest()
  live readings = await Server.river.readings(@span)
  live homes = await Server.watch.homes()

  <title>"The river"</title>
  <GaugeHeading name={@gauge} may_change={@me.role is :coordinator}/>
  <div class="side-by-side">
    <LatestLevel latest={@latest}/>
    if @me.role is :householder {
      <OwnHomes homes={@homes}/>
    } else {
      <ReadingForm last_level={@latest?.level}/>
    }
  </div>
  <section>
    <header>
      <h2>"Level at the gauge, in metres"</h2>
      <div class="segmented" role="group" aria-label="How far back">
        for choice in Span.all {
          <button aria-pressed={choice == @span} on.click={@span = choice}>{choice.label}</button>
        }
      </div>
    </header>
    <RiverChart
      readings={@readings.filter(it => it.struck_by is none)}
      homes={@homes}
      span={@span}
    />
  </section>
  <section>
    <h2>"Readings"</h2>
    <ReadingsTable readings={@readings}/>
  </section>
}
