// What the screens share.
import avatar { Avatar }
import icons { Icon }
import router
import widgets/dialog
import widgets/toasts
import widgets/tooltips
import ../../src/account
import ../../src/watch
import ./attention { Attention }
import ./sign_in { SignInAgain }

// Goes around every screen.
pub view Layout(children: view()) {
  <title>"Keys When the River Rises"</title>
  if Server.session_ended { <SignInAgain/> }

  // An invisible screen keeps its typing and its scroll position.
  <div class.signed-out={Server.session_ended}>children()</div>
  <dialog.ConfirmDialog/>
  <toasts.ToastList/>
  <tooltips.Tooltips/>

  // The last title wins, and the screen's may be private.
  if Server.session_ended { <title>"Sign in again"</title> }
}

// Goes around the screens that need no account.
pub view Porch(children: view()) in Layout { <main class="flow narrow">children()</main> }

// Goes around the screens that need one.
pub view Shell(children: view()) in Layout {
  live me = await Server.account.me()
  live homes = await Server.watch.homes()

  // In a flood, several people are changing what each screen shows.
  task live { await Server.follow_changes() }

  <div class="shell">
    <header>
      <a class="brand" href="/"><Icon name={icons.key_round}/>"Keys When the River Rises"</a>
      <nav>
        <a href="/" aria-current={current("")}><Icon name={icons.waves}/>"River"</a>
        if @me.role is not :householder {
          <a href="/call-outs" aria-current={current("call-outs")}>
            <Icon name={icons.siren}/>"Call-outs"
          </a>
        }
        if @me.role is :coordinator {
          <a href="/ring-round" aria-current={current("ring-round")}>
            <Icon name={icons.phone}/>"Ring round"
          </a>
        }
        <a href="/homes" aria-current={current("homes")}><Icon name={icons.house}/>"My home"</a>
        if @me.role is :coordinator {
          <a href="/people" aria-current={current("people")}><Icon name={icons.users}/>"People"</a>
        }
      </nav>
      <a class="row account" href="/account" aria-label="Your account">
        <Avatar name={@me.name}/>
        <span class="wide-only">{@me.name}</span>
      </a>
    </header>
    <main class="flow">
      <Attention homes={@homes} section={section()}/>
      children()
    </main>
  </div>
}

fn section() -> Text { router.segments().first() else "" }

fn current(name: Str) -> Str? {
  if section() == name { "page" } else { none }
}

// An input and its label. If what's typed is refused, Stet puts the reason after the label, inside
// the div.
pub view Field(label: Str, hint: Str = "", ...input) {
  <div>
    <label>
      {label}
      <input .../>
      if not hint.is_empty() { <small>{hint}</small> }
    </label>
  </div>
}
