// What wardens report from a threatened home, for its owner and for each other.
import server/backend { Tx, User }
import ./access
import ./emails
import ./outbox { Email }
import ./roles
import ./state { News, Report, Retraction, State }

pub data ListedReport {
  key id: Text,
  warden: Text,
  made_at: Moment,
  news: News,
  is_taken_back: Bool,
}

export mutation add(edit db: State, edit tx: Tx, home_id: Text, news: News) {
  // The rules would be kept by refusing every report, so this says when one is taken.
  claim succeeds
    == (roles.is_warden(old tx.role)
      and (old db).homes.row(home_id) is some(it)
      and it.details.warden_ids.has(old tx.user_id)
      and not (old db).is_disabled(it.owner_id)
      and (old db).threatens(it.details.level))
  claim if succeeds {
    any id: Text {
      (old db).reports.row((home_id, id)) is none and db.reports.row((home_id, id))?.news == news
    }
  }

  home = access.writer(tx).threatened_home(db, home_id)
  id = tx.new_id()
  db.reports.insert((home_id, id), Report { warden_id: tx.user_id, made_at: tx.now, news })
  if emails.reported(home, db.name_of(tx.user_id), news) is some(email) {
    outbox.add(edit tx, Email { ..email, only_while: :report_stands(home_id, id) })
  }
}

export mutation take_back(edit db: State, edit tx: Tx, home_id: Text, id: Text) {
  // The rules would be kept by refusing every try, so this says when one works.
  claim succeeds
    == (roles.is_warden(old tx.role)
      and (old db).homes.row(home_id) is some(it)
      and it.details.warden_ids.has(old tx.user_id)
      and not (old db).is_disabled(it.owner_id)
      and (old db).threatens(it.details.level)
      and is_theirs_to_take_back(old db, old tx.user_id, home_id, id, old tx.now))
  claim if succeeds { db.taken_back.has((home_id, id)) }

  // It touches no other report, and nothing that decides who gets a code.
  claim db.taken_back.differs_only_at((old db).taken_back, (home_id, id))
  claim identical(db, State { ..old db, taken_back: db.taken_back })

  home = access.writer(tx).threatened_home(db, home_id)
  report = access.writer(tx).report_to_take_back(db, home_id, id, tx.now)
  db.taken_back.insert((home_id, id), Retraction {
    owner_id: home.owner_id,
    made_at: report.made_at,
  })

  if emails.taken_back(home, db.name_of(tx.user_id), report) is some(email) {
    outbox.add(edit tx, email)
  }
}

pub spec fn is_theirs_to_take_back(
  db: State,
  person_id: Str,
  home_id: Str,
  id: Str,
  now: Moment,
) -> Bool {
  db.reports.row((home_id, id)) is some(it)
    and it.warden_id == person_id
    and now - it.made_at < 1h
    and not db.taken_back.has((home_id, id))
}

// Gives the latest first.
export query of_home(user: User, db: State, home_id: Text) -> List<ListedReport> {
  // Only its owner gets the list, which has each of that home's reports and no others.
  claim succeeds == (db.homes.row(home_id)?.owner_id == user.id)
  claim if succeeds { has_all(result, db, home_id) }
  claim if succeeds {
    result.all(shown => db.reports.row((home_id, shown.id)) is not none)
  }

  claim if succeeds { marks_taken_back(result, db, home_id) }

  _ = access.reader(user).own_home(db, home_id)
  all(db, home_id)
}

spec fn has_all(listed: [ListedReport], db: State, home_id: Str) -> Bool {
  every id: Text {
    if db.reports.row((home_id, id)) is some(it) {
      listed.any(shown => tells_of(db, home_id, id, it, shown))
    }
  }
}

// Whether the list has each of that home's problems that was reported at a time that counts.
// `counts` is also told whether it's been taken back.
pub spec fn has_problems(
  listed: [ListedReport],
  db: State,
  home_id: Str,
  counts: fn(Moment, Bool) -> Bool,
) -> Bool {
  every id: Text {
    if db.reports.row((home_id, id)) is some(it)
        and it.news is :problem(_)
        and counts(it.made_at, db.taken_back.has((home_id, id))) {
      listed.any(shown => tells_of(db, home_id, id, it, shown))
    }
  }
}

pub spec fn marks_taken_back(listed: [ListedReport], db: State, home_id: Str) -> Bool {
  listed.all(shown => shown.is_taken_back == db.taken_back.has((home_id, shown.id)))
}

spec fn tells_of(db: State, home_id: Str, id: Str, report: Report, listed: ListedReport) -> Bool {
  listed.id == id
    and (listed.made_at, listed.news) == (report.made_at, report.news)
    and listed.warden == db.name_of(report.warden_id)
    and listed.is_taken_back == db.taken_back.has((home_id, id))
}

const always_listed = 6
const problems_last_for = 720h

// The latest few reports that stand, and any other recent problem even if it's been taken back,
// with the latest first. Check that the caller may see this home before calling it.
pub fn latest(db: State, home_id: Str, now: Moment) -> List<ListedReport> {
  claim has_problems(result, db, home_id, (made_at, _) => now - made_at < 720h)
  claim marks_taken_back(result, db, home_id)
  claim result.all(shown => not shown.is_taken_back or shown.news is :problem(_))

  every_report = all(db, home_id)
  not_taken_back = every_report.filter(report => not report.is_taken_back)
  newest = not_taken_back[..min(always_listed, not_taken_back.size)]
  every_report.filter(report => newest.has(report) or is_recent_problem(report, now))
}

fn is_recent_problem(report: ListedReport, now: Moment) -> Bool {
  report.news is :problem(_) and now - report.made_at < problems_last_for
}

fn all(db: State, home_id: Str) -> List<ListedReport> {
  claim has_all(result, db, home_id)
  claim marks_taken_back(result, db, home_id)

  rows = db.reports.all().under(home_id).reversed().to_list()
  rows.map(((key, report)) => as_listed(db, key, report))
}

// Gives the latest first. Check that the caller could report on this home before calling it.
pub fn to_take_back(
  caller: access.Caller,
  db: State,
  home_id: Str,
  now: Moment,
) -> List<ListedReport> {
  claim result.all(shown => is_theirs_to_take_back(db, caller.id, home_id, shown.id, now))
  claim every id: Text {
    if is_theirs_to_take_back(db, caller.id, home_id, id, now) {
      result.any(shown => shown.id == id)
    }
  }

  rows = db.reports.all().under(home_id).reversed().to_list()
  rows
    .filter(((key, report)) => caller.may_take_back(db, key, report, now))
    .map(((key, report)) => as_listed(db, key, report))
}

fn as_listed(db: State, key: (Text, Text), report: Report) -> ListedReport {
  ListedReport {
    id: key.1,
    warden: db.name_of(report.warden_id),
    made_at: report.made_at,
    news: report.news,
    is_taken_back: db.taken_back.has(key),
  }
}
