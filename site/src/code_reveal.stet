// The button that reveals a code, and then the code. That's kept only in this view, so it goes when
// the home locks or the warden leaves the screen.
import calls
import icons { Icon }
import widgets/dialog
import ../../src/call_outs { CallOut }

// This is long enough to walk to a house where there's no signal.
const shown_for = 15m

pub view CodeReveal(home: CallOut) {
  var code: Text? = none

  task hide_later {
    run while @code is not none

    // A phone's timers stop while it sleeps, and its clock can be set back, so this goes by both.
    (shown_at, timer_start) = (Clock.now(), Clock.monotonic())
    while max(Clock.now() - shown_at, Clock.monotonic() - timer_start) < shown_for {
      await sleep(1s)
    }

    @code = none
  }

  fn ask_for_code() {
    is_sure = await dialog.confirm(
      "Reveal the code for {home.address}?",
      detail: "{home.owner} will be told that you looked, and will have to change it afterwards.",
      accept: "Reveal it",
    )

    if not is_sure { return }
    @code = await Server.call_outs.reveal_code(home.id) catch error {
      if error.kind is not :uncertain { fail error }
      fail calls.invalid(
        "The code didn't arrive, but the viewing may have been recorded. Try again."
      )
    }
  }

  if @code is some(code) {
    <div class="revealed">
      <output class="code" aria-label="Code for {home.address}">{code}</output>
      <button aria-label="Hide the code for {home.address}" on.click={@code = none}>"Hide"</button>
    </div>
  } else {
    <button
      class="primary reveal"
      aria-label="Reveal code for {home.address}"
      on.click={await ask_for_code()}
    >
      <Icon name={icons.key_round}/>
      "Reveal code"
    </button>
  }
}
