// What needs this person's attention, which goes above whatever else they're looking at.
import icons { Icon }
import ../../src/watch { WatchedHome }

// `section` is the part of the app that they're in, which needs no link to itself.
pub view Attention(homes: List<WatchedHome>, section: Str) {
  live call_outs = homes.count(home => not home.is_own and home.danger is not :clear)

  if @call_outs > 0 and section != "call-outs" {
    <p class="alert danger attention">
      <Icon name={icons.siren}/>
      <span>
        "The river threatens {@call_outs.with_noun("home that trusts", "homes that trust")} you."
      </span>
      <a href="/call-outs">"See call-outs"</a>
    </p>
  }
  for home in homes if home.needs_new_code and section != "homes" {
    <p class="alert warning attention">
      <Icon name={icons.eye}/>
      when = if home.danger is :clear { "now" } else { "once the river has fallen" }
      <span>"A warden has seen the code for {home.address}. Change it {when}."</span>
      <a href="/homes">"See who looked"</a>
    </p>
  }
}
