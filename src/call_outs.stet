// What a warden does for the homes that trust them.
import calls
import server/backend { Now, Tx, User }
import server/private_rows
import ../share/levels { Level }
import ./access
import ./opening
import ./reports { ListedReport }
import ./roles
import ./state { Home, State }
import ./threat { Danger }

pub data CallOut {
  key id: Text,
  address: Text,
  owner: Text,
  level: Level,
  danger: Danger,
  entry: Entry?,
}

// What a warden is told only while the home is threatened.
pub data Entry {
  directions: Text,
  owner_phone: Text,
  code_saved_at: Moment,
  needs_help: Bool,
  is_owner_seeing_to_it: Bool,
  reports: List<ListedReport>,

  // The caller's own, which may include some that `reports` leaves out.
  to_take_back: List<ListedReport>,
}

// Gives them in the order that the river would reach them.
export query list(user: User, db: State, now: Now) -> List<CallOut> {
  // privacy.stet would be satisfied by an empty list, so this says what a warden is told.
  claim succeeds == roles.is_warden(user.role)
  claim if succeeds {
    every (id, home) in db.homes.entries() {
      if home.details.warden_ids.has(user.id) and not db.is_disabled(home.owner_id) {
        result.any(listed => listed.id == id and tells_of(db, home, listed))
      }
    }
  }

  // Later reports never hide a problem, and nothing on a call-out is a week old.
  claim if succeeds {
    every listed in result { shows_what_is_current(db, now, listed) }
  }

  // A report that's been taken back is only there if it's a problem, and is marked.
  claim if succeeds {
    every listed in result {
      if listed.entry is some(it) {
        reports.marks_taken_back(it.reports, db, listed.id)
          and it.reports.all(shown => not shown.is_taken_back or shown.news is :problem(_))
      }
    }
  }

  claim if succeeds {
    every listed in result {
      if listed.entry is some(it) {
        every id: Text {
          it.to_take_back.any(shown => shown.id == id)
            == reports.is_theirs_to_take_back(db, user.id, listed.id, id, now)
        }
      }
    }
  }

  claim if succeeds {
    every listed in result {
      db.homes.row(listed.id) is some(home)
        and (listed.entry?.needs_help else false) == db.needs_help(listed.id, home, now)
    }
  }

  caller = access.reader(user)
  caller.check_warden()
  call_outs_for(caller, db, now).sorted_by(it => (it.level, it.address[..]))
}

spec fn tells_of(db: State, home: Home, listed: CallOut) -> Bool {
  (listed.address, listed.level) == (home.details.address, home.details.level)
    and (listed.entry is not none) == db.threatens(home.details.level)
    and if listed.entry is some(it) { it.directions == home.details.directions }
}

spec fn shows_what_is_current(db: State, now: Moment, listed: CallOut) -> Bool {
  if listed.entry is some(it) {
    db.threat_began(listed.level) is some(began)
      and reports.has_problems(it.reports, db, listed.id, (at, _) => {
        keeps_problem(db, listed.id, began, at) and now - at < 168h
      })
      and it.reports.all(report => {
        now - report.made_at < 168h
          and if report.news is :problem(_) {
            keeps_problem(db, listed.id, began, report.made_at)
          } else {
            report.made_at >= began and db.is_in_spell(listed.id, report.made_at)
          }
      })
  }
}

// It belongs to this threat, or did at some point in this spell.
spec fn keeps_problem(db: State, home_id: Str, threat_began: Moment, made_at: Moment) -> Bool {
  made_at >= threat_began or (db.spells.row(home_id) is some(it) and made_at >= it.problems_from)
}

pub fn call_outs_for(caller: access.Caller, db: State, now: Moment) -> List<CallOut> {
  caller.entrusted_homes(db).map(((id, home)) => call_out(caller, db, id, home, now))
}

fn call_out(caller: access.Caller, db: State, id: Str, home: Home, now: Moment) -> CallOut {
  claim if succeeds {
    (result.entry is not none) == db.threatens(home.details.level)
  }

  danger = db.danger(home.details.level)
  CallOut {
    id,
    address: home.details.address,
    owner: db.name_of(home.owner_id),
    level: home.details.level,
    danger,
    entry: if danger is :clear { none } else { entry(caller, db, id, home, now) },
  }
}

fn entry(caller: access.Caller, db: State, id: Str, home: Home, now: Moment) -> Entry {
  cut_offs = db.call_out_cut_offs(id, home) else panic("the home is threatened")
  Entry {
    directions: home.details.directions,
    owner_phone: db.phone_of(home.owner_id),
    code_saved_at: db.key_box(id).saved_at,
    needs_help: db.needs_help(id, home, now),
    is_owner_seeing_to_it: db.is_owner_seeing_to(id, home),
    reports: reports.latest(db, id, now).filter(it => cut_offs.admits(it.news, it.made_at, now)),
    to_take_back: reports.to_take_back(caller, db, id, now),
  }
}

export mutation reveal_code(edit db: State, edit tx: Tx, home_id: Text) -> Text {
  // It's refused only when the key box won't open, and in the same words.
  claim if fails { opening.open_key_box(home_id: home_id) failed }
  claim every opening.open_key_box failed refusal { fails calls.CallError(e) and e == refusal }

  // A refusal can't have the code, and a reply that has it leaves its viewing to be saved.
  claim if fails { private_rows.read_as never called }
  claim if succeeds {
    opening.adds_viewing(old db, db, home_id, old tx.user_id, result)
  }

  claim if tx.saves_nothing() { (old tx).saves_nothing() }

  // Otherwise the reply would be stored, and a repeat of the request could fetch the code again
  // with no record, even after the river had fallen.
  tx.mark_response_secret()
  opening.open_key_box(edit db, edit tx, home_id)
}
