// Which gauge the readings come from, with a way for a coordinator to say so.
import editing { Draft }
import widgets/dialog
import ../../src/river
import ../../src/state { GaugeName }
import ./layout { Field }

pub view GaugeHeading(name: GaugeName, may_change: Bool) {
  var is_naming = false

  <header>
    <h1>
      if name.is_blank() { "The river" } else { "{name}" }
    </h1>
    if may_change {
      <button class="ghost" on.click={@is_naming = true}>"Name the gauge"</button>
    }
  </header>
  if @is_naming { <GaugeDialog name={name} on.close={@is_naming = false}/> }
}

view GaugeDialog(name: GaugeName, on.close) {
  var draft = Draft.of(name)

  <dialog.Dialog aria-label="The gauge's name" on.close={on.close()}>
    <form
      edits={edit @draft}
      key={1}
      on.submit={
        await Server.river.name_gauge(form)
        await on.close()
      }
    >
      <h2>"Which gauge do the wardens read?"</h2>
      <Field label="River and place" placeholder="The Avon at Mill Bridge" value={edit @draft}/>
      <footer>
        <button class="primary">"Save"</button>
        <button type="button" on.click={on.close()}>"Cancel"</button>
      </footer>
    </form>
  </dialog.Dialog>
}
