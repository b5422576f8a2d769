// Proves that no reply gives away a home's details to the wrong person. Each proof asks the real
// exports about two villages that differ only in a secret, and finds that the replies and refusals
// are the same. Nothing calls this code. If a new export reads `db.homes`, add it here.
import calls { Edit, Seen }
import server/backend { Now, Tx, User }
import server/store
import ../share/spans { Span }
import ./access
import ./call_outs
import ./homes { OwnHome }
import ./key_box { Code }
import ./opening
import ./reports
import ./ring_round
import ./river
import ./roles
import ./state { Home, HomeDetails, News, State }
import ./viewings
import ./watch

// ## The secrets
// These don't ask access.stet, or a mistake there would change the rule along with the code.

spec fn differ_in_home(one: State, other: State, id: Text) -> Bool {
  identical(other, State { ..one, homes: other.homes })
    and other.homes.differs_only_at(one.homes, id)
}

spec fn is_trusted(db: State, person_id: Text, rank: Int, home: Home) -> Bool {
  roles.is_warden(rank)
    and home.details.warden_ids.has(person_id)
    and not db.is_disabled(home.owner_id)
}

spec fn is_stranger(db: State, person_id: Text, rank: Int, id: Text) -> Bool {
  db.homes.row(id) is some(home)
    and home.owner_id != person_id
    and not is_trusted(db, person_id, rank, home)
}

// Anything about the home may differ, so long as this person neither owns it nor is trusted with
// it.
spec fn differ_in_strange_home(
  one: State,
  other: State,
  person_id: Text,
  rank: Int,
  id: Text,
) -> Bool {
  differ_in_home(one, other, id)
    and is_stranger(one, person_id, rank, id)
    and is_stranger(other, person_id, rank, id)
}

spec fn differ_only_in_directions(one: State, other: State, id: Text) -> Bool {
  differ_in_home(one, other, id)
    and one.homes.row(id) is some(home)
    and other.homes.row(id) is some(twin)
    and identical(twin, Home {
      ..home,
      details: HomeDetails { ..home.details, directions: twin.details.directions },
    })
}

// Only the directions differ, of someone else's home that the river doesn't threaten.
spec fn differ_in_directions(one: State, other: State, person_id: Text, id: Text) -> Bool {
  differ_only_in_directions(one, other, id)
    and one.homes.row(id) is some(home)
    and home.owner_id != person_id
    and not one.threatens(home.details.level)
}

spec fn differ_in_secret(one: State, other: State, person_id: Text, rank: Int, id: Text) -> Bool {
  differ_in_strange_home(one, other, person_id, rank, id)
    or differ_in_directions(one, other, person_id, id)
}

// A coordinator is told of such a home even if it doesn't trust them.
spec fn asks_for_help(db: State, id: Text, home: Home, now: Moment) -> Bool {
  home.details.tells_coordinators and db.needs_help(id, home, now)
}

// Anything may differ about a home that isn't asking for help, and the directions of one that is.
spec fn differ_in_secret_from_coordinators(
  one: State,
  other: State,
  id: Text,
  now: Moment,
) -> Bool {
  differ_in_home(one, other, id)
    and one.homes.row(id) is some(home)
    and other.homes.row(id) is some(twin)
    and (differ_only_in_directions(one, other, id)
      or not (asks_for_help(one, id, home, now) or asks_for_help(other, id, twin, now)))
}

type Outcome<T, E> = replied(T) | refused(E)

fn outcome<T, E>(ask: fn() -> T fails E) -> Outcome<T, E> {
  :replied(ask() catch refusal { return :refused(refusal) })
}

// ## Queries

pub fn own_lists_keep_secrets(
  one: State,
  other: State,
  user: User,
  now: Now,
  id: Text,
  asked_id: Text,
) -> ProofOnly<Bool> fails nothing {
  proved require differ_in_secret(one, other, user.id, user.role, id)
  claim result

  proof same_own_homes(one, other, user, id)
  lists = (outcome(() => homes.mine(user, one, now)), outcome(() => homes.mine(user, other, now)))
  forms =
    (outcome(() => homes.one(user, one, asked_id)), outcome(() => homes.one(user, other, asked_id)))
  looks = (outcome(() => viewings.mine(user, one)), outcome(() => viewings.mine(user, other)))
  proof_only(
    identical(lists.0, lists.1) and identical(forms.0, forms.1) and identical(looks.0, looks.1)
  )
}

pub fn reports_keep_secrets(
  one: State,
  other: State,
  user: User,
  id: Text,
  asked_id: Text,
) -> ProofOnly<Bool> fails nothing {
  proved require differ_in_secret(one, other, user.id, user.role, id)
  claim result

  first = outcome(() => reports.of_home(user, one, asked_id))
  second = outcome(() => reports.of_home(user, other, asked_id))
  proof_only(identical(first, second))
}

pub fn call_outs_keep_secrets(
  one: State,
  other: State,
  user: User,
  now: Now,
  id: Text,
) -> ProofOnly<Bool> fails nothing {
  proved require differ_in_secret(one, other, user.id, user.role, id)
  claim result

  proof same_entrusted_homes(one, other, user, id)
  caller = access.reader(user)
  unsorted =
    (call_outs.call_outs_for(caller, one, now), call_outs.call_outs_for(caller, other, now))
  prove identical(unsorted.0, unsorted.1)

  first = outcome(() => call_outs.list(user, one, now))
  second = outcome(() => call_outs.list(user, other, now))
  proof_only(identical(first, second))
}

pub fn watched_homes_keep_secrets(one: State, other: State, user: User, id: Text) -> ProofOnly<Bool>
    fails nothing {
  proved require differ_in_secret(one, other, user.id, user.role, id)
  claim result

  proof same_own_homes(one, other, user, id)
  proof same_entrusted_homes(one, other, user, id)
  caller = access.reader(user)
  own = (watch.own(caller, one), watch.own(caller, other))
  entrusted = (watch.entrusted(caller, one), watch.entrusted(caller, other))
  prove identical(own.0, own.1)
  prove identical(entrusted.0, entrusted.1)

  first = outcome(() => watch.homes(user, one))
  second = outcome(() => watch.homes(user, other))
  proof_only(identical(first, second))
}

pub fn ringing_round_keeps_secrets(
  one: State,
  other: State,
  user: User,
  now: Now,
  id: Text,
) -> ProofOnly<Bool> fails nothing {
  proved require differ_in_secret_from_coordinators(one, other, id, now)
  claim result

  proof same_homes_to_ring_round(one, other, user, now, id)
  caller = access.reader(user)
  unsorted =
    (ring_round.waiting_homes(caller, one, now), ring_round.waiting_homes(caller, other, now))
  prove identical(unsorted.0, unsorted.1)

  first = outcome(() => ring_round.list(user, one, now))
  second = outcome(() => ring_round.list(user, other, now))
  proof_only(identical(first, second))
}

pub fn ringing_round_has_no_codes_or_reports(
  one: State,
  other: State,
  user: User,
  now: Now,
) -> ProofOnly<Bool> fails nothing {
  proved require identical(other, State {
    ..one,
    key_boxes: other.key_boxes,
    reports: other.reports,
    taken_back: other.taken_back,
  })

  claim result

  first = outcome(() => ring_round.list(user, one, now))
  second = outcome(() => ring_round.list(user, other, now))
  proof_only(identical(first, second))
}

// Everyone may see the river, so this holds whoever asks, and whatever differs about the homes.
pub fn the_river_says_nothing_of_homes(
  one: State,
  other: State,
  user: User,
  now: Now,
  span: Span,
) -> ProofOnly<Bool> fails nothing {
  proved require identical(other, State { ..one, homes: other.homes })
  claim result

  latest = (outcome(() => river.latest(user, one)), outcome(() => river.latest(user, other)))
  first = outcome(() => river.readings(user, one, now, span))
  second = outcome(() => river.readings(user, other, now, span))
  proof_only(identical(latest.0, latest.1) and identical(first, second))
}

// ## Mutations

pub type Attempt =
  | reveal_code
  | report(News)
  | take_back(Text)
  | update(Edit<HomeDetails>)
  | set_code(Code)
  | see_to(Bool)
  | remove(Seen<OwnHome>)

fn attempt_on(edit db: State, edit tx: Tx, id: Text, attempt: Attempt) {
  proved require is_shut_out(db, tx.user_id, tx.role, id)
  proved require if attempt is :remove(seen) { seen.value.id == id }
  claim fails

  match attempt {
    // Nothing may call reveal_code, which is proved to refuse just as this does.
    :reveal_code => _ = opening.open_key_box(edit db, edit tx, id)
    :report(news) => reports.add(edit db, edit tx, id, news)
    :take_back(report_id) => reports.take_back(edit db, edit tx, id, report_id)
    :update(change) => _ = homes.update(edit db, edit tx, id, change)
    :set_code(code) => _ = homes.set_code(edit db, edit tx, id, code)
    :see_to(is_seeing_to_it) => homes.see_to(edit db, edit tx, id, is_seeing_to_it)
    :remove(seen) => homes.remove(edit db, edit tx, seen)
  }
}

spec fn is_shut_out(db: State, person_id: Text, rank: Int, id: Text) -> Bool {
  db.homes.row(id) is some(home)
    and home.owner_id != person_id
    and not (is_trusted(db, person_id, rank, home) and db.threatens(home.details.level))
}

// Whatever they try on that home is refused, and in the same words.
pub fn refusals_keep_secrets(
  edit one: State,
  edit other: State,
  edit tx: Tx,
  id: Text,
  attempt: Attempt,
) -> ProofOnly<Bool> fails nothing {
  proved require differ_in_secret(one, other, tx.user_id, tx.role, id)
  proved require if attempt is :remove(seen) { seen.value.id == id }
  claim result

  prove is_shut_out(one, tx.user_id, tx.role, id)
  prove is_shut_out(other, tx.user_id, tx.role, id)

  // Each attempt begins with one of these, and gets no further.
  caller = access.writer(tx)
  as_warden = (
    outcome(() => caller.threatened_home(one, id)),
    outcome(() => caller.threatened_home(other, id)),
  )
  as_owner = (outcome(() => caller.own_home(one, id)), outcome(() => caller.own_home(other, id)))
  prove as_warden.0 is :refused(_) and identical(as_warden.0, as_warden.1)
  prove as_owner.0 is :refused(_) and identical(as_owner.0, as_owner.1)

  first = outcome(() => attempt_on(edit one, edit tx, id, attempt))
  second = outcome(() => attempt_on(edit other, edit tx, id, attempt))
  proof_only(first is :refused(_) and identical(first, second))
}

// ## Lemmas

type Homes = store.Table<Text, Home>

proof fn filter_hides(one: Homes, other: Homes, id: Text, keep: fn((Text, Home)) -> Bool) {
  require other.differs_only_at(one, id)
  require one.row(id) is some(home) and not keep((id, home))
  require other.row(id) is some(twin) and not keep((id, twin))

  claim identical(one.entries().filter(keep), other.entries().filter(keep))
}

proof fn same_own_homes(one: State, other: State, user: User, id: Text) {
  require differ_in_secret(one, other, user.id, user.role, id)

  claim identical(access.reader(user).own_homes(one), access.reader(user).own_homes(other))

  filter_hides(one.homes, other.homes, id, ((_, home)) => home.owner_id == user.id)
}

proof fn filter_keeps_places(one: Homes, other: Homes, id: Text, keep: fn((Text, Home)) -> Bool) {
  require other.differs_only_at(one, id)
  require one.row(id) is some(home)
    and other.row(id) is some(twin)
    and keep((id, home)) == keep((id, twin))

  claim identical(
    one.entries().filter(keep).map(it => it.0),
    other.entries().filter(keep).map(it => it.0),
  )

  (ones, others) = (one.entries(), other.entries())
  prove ones.size == others.size
  prove every i in 0..ones.size { ones[i].0 == others[i].0 }
  prove every i in 0..ones.size { keep(ones[i]) == keep(others[i]) }
}

proof fn same_entrusted_homes(one: State, other: State, user: User, id: Text) {
  require differ_in_secret(one, other, user.id, user.role, id)

  claim identical(
    access.reader(user).entrusted_homes(one).map(it => it.0),
    access.reader(user).entrusted_homes(other).map(it => it.0),
  )

  filter_keeps_places(
    one.homes,
    other.homes,
    id,
    ((_, home)) => is_trusted(one, user.id, user.role, home),
  )
}

proof fn same_homes_to_ring_round(one: State, other: State, user: User, now: Moment, id: Text) {
  require differ_in_secret_from_coordinators(one, other, id, now)

  claim identical(
    access.reader(user).homes_to_ring_round(one, now).map(it => it.0),
    access.reader(user).homes_to_ring_round(other, now).map(it => it.0),
  )

  filter_keeps_places(
    one.homes,
    other.homes,
    id,
    ((key, home)) => roles.is_coordinator(user.role) and asks_for_help(one, key, home, now),
  )
}
