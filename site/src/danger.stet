// How a home stands with the river, in the same words and colors on every screen.
import icons { Icon }
import ../../src/threat { Danger }

pub view DangerBadge(danger: Danger) {
  match danger {
    :clear => <span class="badge success"><Icon name={icons.lock}/>"Locked"</span>
    :threatened => <span class="badge danger"><Icon name={icons.lock_open}/>"Threatened"</span>
    :easing => <span class="badge warning"><Icon name={icons.lock_open}/>"Easing"</span>
  }
}

pub view NeedsHelp() {
  <p class="alert danger">
    <Icon name={icons.siren}/>
    <span><b>"Needs help"</b> <br/> "Nobody is seeing to this home."</span>
  </p>
}
