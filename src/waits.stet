// How long each home has been waiting, and whether it needs help. waiting.stet has the rule itself.
part of state

pub const longest_wait = 30m

pub fn State.is_open(self, home: Home) -> Bool {
  @threatens(home.details.level) and not @has_left(home.owner_id)
}

pub fn State.needs_help(self, home_id: Str, home: Home, now: Moment) -> Bool {
  claim if not @threatens(home.details.level) or @has_left(home.owner_id) { not result }

  @is_open(home)
    and @waits.get(home_id) is some(since)
    and since <= now
    and (now - since >= longest_wait or not @has_warden_on_duty(home, now))
}

pub fn State.is_owner_seeing_to(self, home_id: Str, home: Home) -> Bool {
  @owner_promises.has(home_id)
    and @flood_began(home.details.level) is some(began)
    and @has_promise_since(home_id, began)
}

fn State.has_promise_since(self, home_id: Str, began: Moment) -> Bool {
  @owner_promises.get(home_id) is some(said_at) and said_at >= began
}

// Brings a home's row in `waits` up to date.
pub fn State.time_wait(edit self, home_id: Str, home: Home, is_second_flood: Bool, now: Moment) {
  from = @waits_from(home_id, home, now) else {
    @waits.remove(home_id)
    return
  }

  earlier = @waits.get(home_id)
  is_unbroken = earlier is some(since) and since <= now and from == now and not is_second_flood
  if not is_unbroken and earlier != from { @waits.put(home_id, from) }
}

fn State.waits_from(self, home_id: Str, home: Home, now: Moment) -> Moment? {
  if not @is_open(home) { return none }
  began = @flood_began(home.details.level) else panic("the home is threatened")
  counted = @reports.all().under(home_id).values().filter(it => it.made_at >= began)
  waiting.waits_from(counted, @has_promise_since(home_id, began), now)
}
