// The screens where a householder adds a home, or changes one.
import calls
import editing { Draft }
import router
import widgets/dialog
import widgets/toasts
import ../../share/levels { metres }
import ../../src/homes { OwnHome }
import ../../src/river { Latest }
import ../../src/state { HomeDetails }
import ../../src/wardens { Warden }
import ./off_duty { DutyBadge }
import ./layout { Field, Shell }

view NewHome() at "/homes/new" in Shell {
  live serving = await Server.wardens.others()
  live latest = await Server.river.latest()
  var draft = Draft<HomeDetails>.blank()

  <title>"Add a home"</title>
  <h1>"Add a home"</h1>
  <form
    class="card home-form"
    edits={edit @draft}
    key={1}
    on.submit={
      _ = await Server.homes.add(form)
      form.reset()
      router.push("/homes")
    }
  >
    <HomeFields home={edit @draft} serving={@serving} latest={@latest}/>
    <CodeField label="Key box code"/>
    <footer>
      <button class="primary">"Add home"</button>
      <button type="button" on.click={router.push("/homes")}>"Cancel"</button>
    </footer>
  </form>
}

view HomeEditor(id: Text) at "/homes/{id}/edit" in Shell {
  live home = await Server.homes.one(id)
  live serving = await Server.wardens.others()
  live latest = await Server.river.latest()
  var draft = Draft.of(@home.details)

  <title>"Edit a home"</title>
  <h1>{@home.details.address}</h1>
  <form
    class="card home-form"
    edits={edit @draft}
    key={@home.id}
    on.submit={
      await Server.homes.update(@home.id, form)
      router.push("/homes")
    }
  >
    <HomeFields home={edit @draft} serving={@serving} latest={@latest}/>
    <footer>
      <button class="primary">"Save"</button>
      <button type="button" on.click={router.push("/homes")}>"Cancel"</button>
      <RemoveButton home={@home}/>
    </footer>
  </form>
}

view HomeFields(edit home: Draft<HomeDetails>, serving: List<Warden>, latest: Latest?) {
  <Field label="Address" value={edit @home.address} required/>
  <Field
    label="River level that threatens it, in metres"
    hint={level_hint(latest)}
    value={edit @home.level}
    inputmode="decimal"
    required
  />
  if @home.level.value() is some(level) and latest is some(it) and level <= it.threatens_up_to {
    why = if level <= it.level {
      "The river is already"
    } else {
      "The reading before the latest was"
    }
    <p class="alert warning" role="status">
      "{why} that high, so your wardens would be able to see your code at once."
    </p>
  }
  <WardenChoice chosen={edit @home.warden_ids} serving={serving}/>
  <div>
    <label>
      <input
        type="checkbox"
        aria-describedby="coordinators-see"
        checked={edit @home.tells_coordinators}
      />
      "If nobody goes, tell the coordinators"
    </label>
    <small id="coordinators-see" class="muted">
      "Only while your home needs help, they'd see its address, when its wait began, and your and your wardens' names and phone numbers, so that they can ring round. This never shows them your code, your directions or the reports."
    </small>
  </div>
  <div>
    <label>
      "Directions for your wardens"
      <textarea rows="3" value={edit @home.directions}></textarea>
      <small>
        "Where the key box and the barriers are, and which doors to do. They're shown only while your home is threatened, but reading them isn't recorded, so leave the code out."
      </small>
    </label>
  </div>
}

fn level_hint(latest: Latest?) -> Text {
  advice = "Choose one that leaves time to fit the barriers."
  if latest is some(it) { "{advice} The gauge last read {metres(it.level)}." } else { advice }
}

view WardenChoice(edit chosen: Draft<List<Text>>, serving: List<Warden>) {
  live gone = (@chosen.value() else []).filter(id => not serving.any(it => it.id == id))

  <fieldset>
    <legend>"Wardens you trust"</legend>
    for warden in serving {
      <label>
        <input type="checkbox" value={warden.id} checked={edit @chosen}/>
        <span>{warden.name} <DutyBadge is_off_duty={warden.is_off_duty}/></span>
      </label>
    }
    for id in @gone {
      <label><input type="checkbox" value={id} checked={edit @chosen}/> "A former warden"</label>
    }
    <small class="muted">
      if serving.is_empty() {
        "There's nobody to choose yet. Ask the coordinator to appoint some wardens."
      } else {
        "Choose more than one if you can, in case someone is away."
      }
    </small>
  </fieldset>
}

// The code is typed in plain sight, since a slip here would lock the wardens out in a flood.
pub view CodeField(label: Str) {
  <Field
    label={label}
    hint="Check it carefully. It's never shown again, except to your wardens in a flood."
    name="code"
    class="code"
    autocomplete="off"
    spellcheck="false"
    data-never-store=""
    required
  />
}

view RemoveButton(home: OwnHome) {
  live decision = calls.deciding_on(home)

  fn remove() {
    warning = if home.needs_new_code {
      " A warden has seen it, so do change it on the box."
    } else {
      ""
    }

    is_sure = await dialog.confirm(
      "Remove {home.details.address}?",
      detail: "No warden will be called to it in a flood, or be able to see its code.{warning}",
      accept: "Remove it",
      is_destructive: true,
    )

    if not is_sure { return }
    await Server.homes.remove(@decision.seen)
    toasts.show("The home has been removed.")
    router.replace("/homes")
  }

  <button type="button" class="ghost danger end" on.click={await remove()}>
    "Remove this home"
  </button>
}
