// A home is covered while its barriers are up, a warden is on their way or its owner is seeing to
// it. Each list of reports here has just those that count, in the order that they were made.
import ./state { Report }

// The rule itself, which `ends_at` is proved to follow.
pub spec fn is_lacking(reports: [Report], is_owner_seeing_to_it: Bool, now: Moment) -> Bool {
  is_fitted = any i in 0..reports.size {
    reports[i].news is :fitted
      and every later in i + 1..reports.size { reports[later].news is not :problem(_) }
  }

  is_someone_coming = reports.last() is some(it) and it.news is :on_my_way and now < it.made_at + 1h
  not (is_fitted or is_someone_coming or is_owner_seeing_to_it)
}

// The first time from now on that it has no cover, if nothing more is said.
pub fn ends_at(reports: [Report], is_owner_seeing_to_it: Bool, now: Moment) -> Moment? {
  claim if result is some(from) { from >= now }
  claim every later: Moment {
    if later >= now {
      is_lacking(reports, is_owner_seeing_to_it, later) == (result is some(from) and from <= later)
    }
  }

  outcome = reports.last_where(it => it.news is not :on_my_way)
  if is_owner_seeing_to_it or outcome?.news is some(:fitted) { return none }
  if reports.last() is some(it) and it.news is :on_my_way { max(now, it.made_at + 1h) } else { now }
}

// What would leave a home to flood, whatever the rule says.
pub proof fn is_never_forgotten(reports: [Report], now: Moment) {
  // Setting off can't put off a wait for ever, and a problem always starts one at once.
  claim if reports.all(it => it.news is not :fitted and it.made_at <= now) {
    ends_at(reports, false, now) is some(from) and from <= now + 1h
  }

  claim if reports.last()?.news is some(:problem(_)) { ends_at(reports, false, now) == now }
}
