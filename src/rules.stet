// The rules that every change has to follow, whichever mutation, job or sign-up made it. If one is
// broken, nothing is saved. Each `proved require` has the prover show that no change breaks it.
part of state

pub State is saved_state.Stored {
  keeps_members = true
  keeps_jobs = true
  staff_role = Role.coordinator.rank()

  fn add_to_change(before: State, edit after: State, edit tx: saved_state.Tx) {
    after.follow_spells(before, tx.now)
    alerts.after_change(before, edit after, edit tx)
    help.after_change(before, edit after, edit tx)
  }

  fn rules(before: State, after: State, edit tx: saved_state.Tx) {
    // A new table won't compile until it's listed here.
    State {
      gauge: _,
      people: _,
      earlier_names: _,
      serving: _,
      off_duty_until,
      readings: _,
      struck_readings: _,
      homes: _,
      key_boxes: _,
      viewings,
      reports: _,
      taken_back: _,
      spells: _,
      owner_promises: _,
      waits,
      needs: _,
      reviews: _,
      last_help_emails: _,
      last_calls: _,
      held_calls: _,
    } = after

    kept_names = tx.keeps_rule(
      "only a coordinator can change a name, or someone else's details",
      names_are_kept(before, after, tx),
    )
    proved require kept_names

    kept_recording = tx.keeps_rule(
      "only a warden records a reading, in their own name, and not for the future",
      readings_are_by_wardens(before, after, tx),
    )
    proved require kept_recording

    kept_readings = tx.keeps_rule(
      "a reading is never altered or lost, but its warden or a coordinator can strike it out",
      readings_are_kept(before, after, tx),
    )
    proved require kept_readings

    kept_homes = tx.keeps_rule(
      "only its owner can change a home or its code",
      homes_are_their_owners(before, after, tx),
    )
    proved require kept_homes

    kept_opening = tx.keeps_rule(
      "a code is only viewed by a chosen warden, in their own name, while its home is threatened",
      viewings_are_allowed(before, after, tx),
    )
    proved require kept_opening

    kept_causes = tx.keeps_rule(
      "a viewing names the reading that began the threat",
      viewings_name_their_readings(before, after),
    )
    proved require kept_causes

    kept_strikes = tx.keeps_rule(
      "a viewing names whoever had struck out a low reading since the latest high one",
      viewings_name_their_strikes(before, after),
    )
    proved require kept_strikes

    kept_viewings = tx.keeps_rule(
      "a viewing is never changed or removed",
      viewings.all_old_rows(before.viewings, _ => false),
    )
    proved require kept_viewings

    kept_viewers =
      tx.keeps_rule("the name on a viewing never changes", viewings_keep_their_names(before, after))
    proved require kept_viewers
    if not tx.skips_proof {
      proved require owners_see_the_same_names(before, after)
    }

    kept_reports = tx.keeps_rule(
      "only a chosen warden reports on a home, in their own name, while it's threatened",
      reports_are_by_wardens(before, after, tx),
    )
    proved require kept_reports

    kept_news = tx.keeps_rule(
      "a report is never changed, and is only removed with its home",
      reports_are_kept(before, after),
    )
    proved require kept_news

    kept_retractions = tx.keeps_rule(
      "only its warden takes back a report, for good, within the hour and while they could report",
      retractions_are_by_reporters(before, after, tx),
    )
    proved require kept_retractions

    kept_duty = tx.keeps_rule(
      "nobody takes someone else off duty, or puts them back on",
      off_duty_until.all_changes(before.off_duty_until, (id, _, _) => id == tx.user_id),
    )
    proved require kept_duty

    kept_promises = tx.keeps_rule(
      "only its owner says that they'll see to a home, or takes that back, while it's open",
      promises_are_by_owners(before, after, tx),
    )
    proved require kept_promises

    kept_waits = tx.keeps_rule(
      "a wait is never backdated",
      waits.all_new_values(before.waits, since => since, since => since >= tx.now),
    )
    proved require kept_waits
  }

  fn invariants(before: State, after: State, edit checks: saved_state.Checks) {
    State { readings, homes, key_boxes, .. } = after
    are_on_the_minute = readings.all_changes(before.readings, (taken_at, _, _) => {
      taken_at.round_down(1m) == taken_at
    })

    checks.guard_rule("each minute has at most one reading", are_on_the_minute)

    are_paired = homes.all_changes(before.homes, (id, _, _) => homes.has(id) == key_boxes.has(id))
      and key_boxes.all_changes(before.key_boxes, (id, _, _) => homes.has(id) == key_boxes.has(id))
    checks.guard_rule("each home has a key box, which goes when it does", are_paired)
  }
}

// Owners choose wardens by name, so a warden mustn't be able to take another's.
fn names_are_kept(before: State, after: State, tx: saved_state.Tx) -> Bool {
  if roles.is_coordinator(tx.role) { return true }
  after.gauge == before.gauge
    and after.people.all_changes(before.people, (id, old_person, new_person) => {
      id == tx.user_id and (old_person is none or old_person?.name == new_person?.name)
    })
}

fn readings_are_by_wardens(before: State, after: State, tx: saved_state.Tx) -> Bool {
  after.readings.all_changes(before.readings, (taken_at, _, new_reading) => {
    reading = new_reading else return true
    roles.is_warden(tx.role) and reading.recorded_by == tx.user_id and taken_at <= tx.now
  })
}

fn readings_are_kept(before: State, after: State, tx: saved_state.Tx) -> Bool {
  after.struck_readings.all_old_rows(before.struck_readings, _ => false)
    and after.struck_readings.all_changes(before.struck_readings, (id, _, new_struck) => {
      struck = new_struck else return true
      struck.reading.id == id
        and before.readings.get(struck.taken_at) == struck.reading
        and not after.readings.has(struck.taken_at)
    })
    and after.readings.all_changes(before.readings, (taken_at, old_reading, new_reading) => {
      reading = old_reading else return true
      is_theirs = roles.is_warden(tx.role) and reading.recorded_by == tx.user_id
      struck = StruckReading { taken_at, reading, struck_by: tx.user_id }
      new_reading is none
        and (is_theirs or roles.is_coordinator(tx.role))
        and after.struck_readings.get(reading.id) == struck
    })
}

fn homes_are_their_owners(before: State, after: State, tx: saved_state.Tx) -> Bool {
  after.homes.all_old_rows(before.homes, home => home.owner_id == tx.user_id)
    and after.homes.all_new_values(before.homes, home => home.owner_id, id => id == tx.user_id)
    and after.key_boxes.all_changes(before.key_boxes, (id, old_box, new_box) => {
      owner_id = before.homes.get(id)?.owner_id else copy tx.user_id
      old_box?.code == new_box?.code or owner_id == tx.user_id
    })
}

// This doesn't ask access.stet, or a mistake there would change the rules along with the code.
fn may_go_in(db: State, tx: saved_state.Tx, home: Home) -> Bool {
  roles.is_warden(tx.role)
    and home.details.warden_ids.has(tx.user_id)
    and not db.is_disabled(home.owner_id)
    and db.threatens(home.details.level)
}

fn viewings_are_allowed(before: State, after: State, tx: saved_state.Tx) -> Bool {
  after.viewings.all_changes(before.viewings, ((owner_id, _), _, new_viewing) => {
    viewing = new_viewing else return true
    home = before.homes.get(viewing.home_id) else return false
    may_go_in(before, tx, home)
      and (owner_id, viewing.warden_id, viewing.viewed_at) == (home.owner_id, tx.user_id, tx.now)
      and (viewing.warden_name, viewing.address)
        == (before.name_of(tx.user_id), home.details.address)
      and before.key_boxes.get(viewing.home_id)?.code == viewing.code
  })
}

fn viewings_name_their_readings(before: State, after: State) -> Bool {
  after.viewings.all_changes(before.viewings, (_, _, new_viewing) => {
    viewing = new_viewing else return true
    home = before.homes.get(viewing.home_id) else return false
    (began, reading) = viewing.opened_by else return false
    before.threat_began(home.details.level) == began and before.readings.get(began) == reading
  })
}

fn viewings_name_their_strikes(before: State, after: State) -> Bool {
  after.viewings.all_changes(before.viewings, (_, _, new_viewing) => {
    viewing = new_viewing else return true
    level = before.homes.get(viewing.home_id)?.details.level else return false
    (high_at, _) = before.latest_high(level) else return false
    viewing.latest_high_taken_at == high_at
      and before.lists_strikes(viewing.struck_beforehand, level, high_at)
  })
}

// Whether these are just the struck readings below that level since then, in the order taken.
fn State.lists_strikes(self, listed: [NamedStrike], level: Level, since: Moment) -> Bool {
  due = @struck_readings.all()
    .values()
    .filter(it => it.reading.level < level and it.taken_at > since)
  listed.size == due.size
    and due.all(struck => listed.has(NamedStrike { struck, name: @name_of(struck.struck_by) }))
    and listed.is_sorted_by(it => it.struck.taken_at)
}

// Only someone who is joining has no row in `people`.
spec fn owners_see_the_same_names(before: State, after: State) -> Bool {
  every key: (Text, Text) {
    if before.viewings.row(key) is some(viewing) and before.people.has(viewing.warden_id) {
      after.name_on(viewing) == before.name_on(viewing)
    }
  }
}

// This tests the same, but only for the people who have changed.
fn viewings_keep_their_names(before: State, after: State) -> Bool {
  after.earlier_names.all_changes(before.earlier_names, (id, _, _) => keeps_name(before, after, id))
    and after.people.all_changes(before.people, (id, _, _) => keeps_name(before, after, id))
}

fn keeps_name(before: State, after: State, id: Str) -> Bool {
  not before.people.has(id)
    or after.earlier_name_of(id) == before.earlier_name_of(id)
    or not before.has_unnamed_viewing(id)
}

fn reports_are_by_wardens(before: State, after: State, tx: saved_state.Tx) -> Bool {
  after.reports.all_changes(before.reports, ((home_id, _), _, new_report) => {
    report = new_report else return true
    home = before.homes.get(home_id) else return false
    may_go_in(before, tx, home) and (report.warden_id, report.made_at) == (tx.user_id, tx.now)
  })
}

fn reports_are_kept(before: State, after: State) -> Bool {
  after.reports.all_changes(before.reports, ((home_id, _), old_report, new_report) => {
    old_report is none or (new_report is none and not after.homes.has(home_id))
  })
}

fn retractions_are_by_reporters(before: State, after: State, tx: saved_state.Tx) -> Bool {
  after.taken_back.all_old_rows(before.taken_back, _ => false)
    and after.taken_back.all_changes(before.taken_back, (key, _, retraction) => {
      report = before.reports.get(key) else return false
      home = before.homes.get(key.0) else return false
      may_go_in(before, tx, home)
        and report.warden_id == tx.user_id
        and tx.now - report.made_at < 1h
        and retraction == Retraction { owner_id: home.owner_id, made_at: report.made_at }
    })
}

fn promises_are_by_owners(before: State, after: State, tx: saved_state.Tx) -> Bool {
  after.owner_promises.all_changes(before.owner_promises, (id, _, said_at) => {
    home = before.homes.get(id) else return false
    if home.owner_id != tx.user_id { return false }
    if said_at is none and not after.homes.has(id) { return true }
    before.threatens(home.details.level) and (said_at else tx.now) == tx.now
  })
}
