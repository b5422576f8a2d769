// A user's own account.
import editing { Draft }
import widgets/toasts
import ../../src/account { Me }
import ../../src/duty
import ./layout { Field, Shell }
import ./off_duty { DutyForm }

view AccountScreen() at "/account" in Shell {
  live me = await Server.account.me()
  live last_day_off = await Server.duty.last_day_off()

  <title>"Your account"</title>
  <header>
    <hgroup>
      <h1>{@me.name}</h1>
      <p>"You're a {@me.role.name}. A coordinator can correct your name."</p>
    </hgroup>

    // This waits for unfinished saves itself, and holds even if the tab is closed meanwhile.
    <button on.click={Server.sign_out("/")}>"Sign out"</button>
  </header>
  <div class="side-by-side">
    if @me.role is not :householder { <DutyForm last_day_off={@last_day_off}/> }
    <PhoneForm me={@me}/>
    <PasswordForm/>
  </div>
}

view PhoneForm(me: Me) {
  var draft = Draft.of(me.phone)

  <form
    class="card"
    edits={edit @draft}
    key={1}
    on.submit={
      await Server.account.set_phone(form)
      toasts.show("Your number is saved.", kind: :success)
    }
  >
    <h2>"Phone"</h2>
    <Field label="Your number" type="tel" autocomplete="tel" value={edit @draft}/>
    <p class="muted">
      if me.role is :householder {
        "Your wardens see it only while your home is threatened. If you allow it, so do the coordinators while it needs help."
      } else {
        "Anyone who has an account can see a warden's number."
      }
    </p>
    <button>"Save number"</button>
  </form>
}

view PasswordForm() {
  <form
    class="card"
    on.submit={
      await Server.account.change_password(form)
      form.reset()
      toasts.show("Your password has been changed.", kind: :success)
    }
  >
    <h2>"Password"</h2>
    <Field
      label="Current password"
      name="old_password"
      type="password"
      required
      autocomplete="current-password"
    />
    <Field
      label="New password"
      name="new_password"
      type="password"
      required
      autocomplete="new-password"
    />
    <button>"Change password"</button>
  </form>
}
