// Where an owner saves the code that they've set on their key box.
import calls
import widgets/dialog
import widgets/toasts
import ../../src/homes { OwnHome }
import ../../src/key_box { Code }
import ./home_forms { CodeField }

pub view CodeDialog(home: OwnHome, on.close) {
  fn save(code: Code) {
    match await Server.homes.set_code(home.id, code) {
      :saved => toasts.show("The new code is saved.", kind: :success)
      :seen_before => toasts.show("Saved, but a warden has seen that code before.", kind: :warning)
      :unchanged => fail calls.invalid("That's the code that's already saved.", field: "code")
    }

    await on.close()
  }

  <dialog.Dialog aria-label="Change the code" on.close={on.close()}>
    <form on.submit={await save(form)}>
      <h2>"Change the code for {home.details.address}"</h2>
      <p>"Set the new code on the key box first, and then save it here, so that the two match."</p>
      <p class="alert warning">
        "Many boxes take their digits in any order, so a new code needs different digits."
      </p>
      <CodeField label="New code"/>
      <footer>
        <button class="primary">"Save code"</button>
        <button type="button" on.click={on.close()}>"Cancel"</button>
      </footer>
    </form>
  </dialog.Dialog>
}
