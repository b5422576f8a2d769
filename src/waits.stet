// An open home waits while it has no cover, and needs help once it has waited too long. cover.stet
// says what covers a home, and cut_offs.stet says which reports and promises count.
part of state

pub const longest_wait = 30m

pub fn State.needs_help(self, home_id: Str, home: Home, now: Moment) -> Bool {
  spec is_open = @threatens(home.details.level) and not @is_disabled(home.owner_id)
  spec since = @waits.row(home_id)
  spec has_nobody = home.details.warden_ids.all(id => {
    @serving.row(id) is none or (@off_duty_until.row(id) is some(back_at) and now < back_at)
  })

  claim result == (is_open and since is some(it) and it <= now and (now - it >= 30m or has_nobody))

  @is_open(home)
    and @waits.get(home_id) is some(began)
    and began <= now
    and (now - began >= longest_wait or not @has_warden_on_duty(home, now))
}

pub fn State.is_owner_seeing_to(self, home_id: Str, home: Home) -> Bool {
  @owner_promises.has(home_id)
    and @cover_counts_from(home_id, home) is some(from)
    and @has_promise_since(home_id, from)
}

fn State.has_promise_since(self, home_id: Str, from: Moment) -> Bool {
  @owner_promises.get(home_id) is some(said_at) and said_at >= from
}

// Brings a home's row in `waits` up to date.
pub fn State.time_wait(edit self, home_id: Str, home: Home, is_second_flood: Bool, now: Moment) {
  spec was = (old self).waits.row(home_id)
  claim identical(self, State { ..old self, waits: @waits })
  claim @waits.differs_only_at((old self).waits, home_id)

  // Until the next change, the row says that the home is waiting exactly when it is.
  claim every later: Moment {
    if later >= now {
      (@waits.row(home_id) is some(it) and it <= later)
        == (old self).is_waiting(home_id, home, later)
    }
  }

  // A wait that goes on keeps its start, unless there's a second flood. No other is backdated.
  claim if was is some(it)
      and it <= now
      and (old self).is_waiting(home_id, home, now)
      and not is_second_flood {
    @waits.row(home_id) == was
  } else {
    (@waits.row(home_id) else now) >= now
  }

  // Nothing that's been taken back, or is from an earlier spell, can keep a home from waiting.
  claim if (old self).is_open(home) and (old self).has_only_problems(home_id) {
    @waits.row(home_id) is some(it) and it <= now
  }

  from = @waits_from(home_id, home, now) else {
    @waits.remove(home_id)
    return
  }

  earlier = @waits.get(home_id)
  is_unbroken = earlier is some(since) and since <= now and from == now and not is_second_flood
  if not is_unbroken and earlier != from { @waits.put(home_id, from) }
}

// In this spell its owner has promised nothing, and any report but a problem has been taken back.
spec fn State.has_only_problems(self, home_id: Str) -> Bool {
  not (@owner_promises.row(home_id) is some(said_at) and @is_in_spell(home_id, said_at))
    and every id: Text {
      if @reports.row((home_id, id)) is some(it) and @is_in_spell(home_id, it.made_at) {
        it.news is :problem(_) or @taken_back.has((home_id, id))
      }
    }
}

spec fn State.is_waiting(self, home_id: Str, home: Home, now: Moment) -> Bool {
  @is_open(home)
    and @threat_began(home.details.level) is some(threat_began)
    and @flood_began(home.details.level, threat_began) is some(began)
    and cover.is_lacking(
      @reports.all()
        .under(home_id)
        .to_list()
        .filter(((key, it)) => {
          it.made_at >= began and @is_in_spell(home_id, it.made_at) and not @taken_back.has(key)
        })
        .map(((_, it)) => it),
      @owner_promises.row(home_id) is some(said_at)
        and said_at >= began
        and @is_in_spell(home_id, said_at),
      now,
    )
}

fn State.waits_from(self, home_id: Str, home: Home, now: Moment) -> Moment? {
  claim if @is_open(home) and @has_only_problems(home_id) { result == now }

  if not @is_open(home) { return none }
  from = @cover_counts_from(home_id, home) else panic("the home is threatened")
  rows = @reports.all().under(home_id).to_list()
  counted_rows = rows.filter(((key, it)) => it.made_at >= from and not @taken_back.has(key))
  counted = counted_rows.map(((_, it)) => it)

  // If the spell has only problems, then so does whatever counts.
  prove every (key, it) in rows { key.0 == home_id and @reports.row((home_id, key.1)) == it }
  prove if @has_only_problems(home_id) { counted_rows.all(((_, it)) => it.news is :problem(_)) }
  prove if @has_only_problems(home_id) { counted.all(it => it.news is :problem(_)) }

  cover.ends_at(counted, @has_promise_since(home_id, from), now)
}
