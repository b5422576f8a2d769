// What the server saves. Rows are held in memory, and each change is synced to a log on disk before
// the reply is sent. rules.stet has the rules that every change has to follow.
part cut_offs
part gauge
part names
part rules
part spells
part waits

import server/members
import server/private_rows { Private }
import server/saved_state
import server/store
import ../share/levels { Level }
import ./alerts
import ./changes { changed_keys, has_changed }
import ./cover
import ./help
import ./key_box { KeyBox, PlainCode }
import ./roles
import ./roles { Role }
import ./threat { Danger }

// A form shows the message that follows each `where`.
pub type UserName = Text
  where not it.is_blank() and it.char_count() <= 100, "Enter a name of up to 100 characters."

pub type Phone = Text
  where it.size <= 25 and it.bytes.all(byte => byte is '0'..='9' | ' ' | '+' | '-' | '(' | ')'),
    "Enter just the number, such as 07700 900123."

pub type GaugeName = Text where it.char_count() <= 60, "Keep the name to 60 characters."

pub type Address = Text
  where not it.is_blank() and it.char_count() <= 80, "Enter an address of up to 80 characters."

pub type Directions = Text where it.char_count() <= 1_000, "Keep this to 1,000 characters."

pub type Problem = Text
  where not it.is_blank() and it.char_count() <= 500, "Say what happened, in up to 500 characters."

// The rules can't see the accounts, so `people.set_disabled` copies `is_disabled` from theirs.
pub data Person { name: UserName, phone: Phone = "", is_disabled: Bool = false }
pub Person is store.Row { is_disabled as "has_left" }

pub data Reading { id: Text, level: Level, recorded_by: Text, recorded_at: Moment }

pub data StruckReading { taken_at: Moment, reading: Reading, struck_by: Text }

// What an owner says about their home. `level` is the reading that threatens it.
pub data HomeDetails {
  address: Address,
  level: Level,
  directions: Directions = "",
  warden_ids: List<Text> = [],
  tells_coordinators: Bool = false,  // while it needs help
}

pub data Home { owner_id: Text, details: HomeDetails }

// A viewing keeps the address, so that it still makes sense if the home is removed, and the
// warden's name, so that renaming them can't blame someone else. It keeps the code, so that its
// owner can be reminded for as long as they use that. And it keeps the reading that began the
// threat and the latest to reach the home's level, so that a warden can't cover a look by striking
// out one that opened the home or held it open. Striking out a low one can open a home too, so it
// keeps those that had been taken since the latest high one.
pub data Viewing {
  home_id: Text,
  address: Address,
  code: Private<PlainCode>,
  warden_id: Text,
  viewed_at: Moment,
  latest_high: Reading,
  latest_high_taken_at: Moment,

  // The earliest viewings were saved without these.
  opened_by: (Moment, Reading)? = none,
  warden_name: Text? = none,
  struck_beforehand: List<NamedStrike> = [],
}

// A striking out, with the name that whoever did it had at the time of a viewing.
pub data NamedStrike { struck: StruckReading, name: Text }

pub Viewing is store.Row {
  latest_high as "reading"
  latest_high_taken_at as "reading_taken_at"
}

pub type News = on_my_way | fitted | problem(Problem)
pub data Report { warden_id: Text, made_at: Moment, news: News }

// A report that's been taken back, with its home's owner and when it was made. This outlasts the
// home, since the email about that report may still be waiting to go.
pub data Retraction { owner_id: Text, made_at: Moment }

// What the board remembers while a home stays threatened. `began` is when the change was made that
// threatened it, and `problems_from` is the earliest that the threat's start has been since.
// cut_offs.stet says what each is for.
pub data Spell { began: Moment, problems_from: Moment }

// One time that a home needs help, with those who have been emailed about it.
pub data Need { began: Moment, told_ids: List<Text> = [] }

pub type State {
  pub gauge: GaugeName = "",
  pub people: store.Table<Text, Person> = store.Table(),  // by account id

  // The name on a warden's viewings that were saved without one, once they've been renamed.
  pub earlier_names: store.Table<Text, Text> = store.Table(),  // by account id

  // The wardens and coordinators who could come. Queries and rules can't see the accounts, so
  // `wardens.note_role` copies this from them.
  pub serving: store.Table<Text, Role> = store.Table(),  // by account id

  // When a warden is back on duty, which may have passed. Nobody else may be told.
  pub off_duty_until: store.Table<Text, Moment> = store.Table(),  // by account id

  // By the minute when each was taken. So they're always in that order, and two can't tie.
  pub readings: store.Table<Moment, Reading> = store.Table(),
  pub struck_readings: store.Table<Text, StruckReading> = store.Table(),  // by the reading's id

  pub homes: store.Table<Text, Home> = store.Table(),  // by id
  pub key_boxes: store.Table<Text, KeyBox> = store.Table(),  // by the home's id
  pub viewings: store.Table<(Text, Text), Viewing> = store.Table(),  // by the home's owner, and id
  pub reports: store.Table<(Text, Text), Report> = store.Table(),  // by the home's id, and id
  pub taken_back: store.Table<(Text, Text), Retraction> = store.Table(),  // by the report's key

  // By the home's id. A row may be missing or behind, so read it through `State.spell`.
  pub spells: store.Table<Text, Spell> = store.Table(),

  // When its owner last said "I'll see to it myself", unless they've taken that back.
  pub owner_promises: store.Table<Text, Moment> = store.Table(),  // by the home's id

  // When each waiting home's wait began, by its id. While a warden is on their way this is when it
  // will begin, so that it's right even if the server is stopped then.
  pub waits: store.Table<Text, Moment> = store.Table(),

  pub needs: store.Table<Text, Need> = store.Table(),  // by the home's id

  // When time alone may next change whether a home needs help, or whom that concerns, by its id.
  pub reviews: store.Table<Text, Moment, store.InMemory, ReviewIndexes> = store.Table(),
  pub last_help_emails: store.Table<Text, Moment> = store.Table(),  // by account id

  // When an owner's own change last sent a warden a call-out, by the owner and the warden.
  pub last_calls: store.Table<(Text, Text), Moment> = store.Table(),

  // When the next is due, if a change of theirs has opened a home too soon after that.
  pub held_calls: store.Table<(Text, Text), Moment, store.InMemory, HeldCallIndexes> =
    store.Table(),
}

pub State is store.Tables

pub data HeldCallIndexes { due: store.Due }

pub HeldCallIndexes is store.Indexes<(Text, Text), Moment> {
  fn add_keys(edit self, _key: (Text, Text), due_at: Moment) { @due.add(due_at) }
}

pub data ReviewIndexes { due: store.Due }

pub ReviewIndexes is store.Indexes<Text, Moment> {
  fn add_keys(edit self, _home_id: Text, due_at: Moment) { @due.add(due_at) }
}

pub const database = saved_state.Database<State>.new()

// Users sign in with an email address that they've shown is theirs. Their session is in a cookie.
pub const store_options: saved_state.Options = saved_state.Options {
  members: members.Options {
    token_transport: :cookie,
    names: :confirmed_emails,
    top_role: Role.coordinator.rank(),  // so that one who leaves can be removed by another
  },
}

pub fn State.phone_of(self, person_id: Str) -> Phone { @people.get(person_id)?.phone else "" }

pub fn State.is_disabled(self, person_id: Str) -> Bool {
  @people.get(person_id)?.is_disabled else false
}

// An open home shows its code to the wardens whom its owner chose. Any other is locked.
pub fn State.is_open(self, home: Home) -> Bool {
  @threatens(home.details.level) and not @is_disabled(home.owner_id)
}

pub fn State.is_off_duty(self, person_id: Str, now: Moment) -> Bool {
  @off_duty_until.get(person_id) is some(back_at) and now < back_at
}

pub fn State.is_on_duty(self, person_id: Str, now: Moment) -> Bool {
  @serving.has(person_id) and not @is_off_duty(person_id, now)
}

pub fn State.has_warden_on_duty(self, home: Home, now: Moment) -> Bool {
  home.details.warden_ids.any(id => @is_on_duty(id, now))
}

pub fn State.key_box(self, home_id: Str) -> KeyBox {
  @key_boxes.get(home_id) else panic("every home has a key box")
}

// A code stays seen for good, on whichever of its owner's key boxes it's set.
pub fn State.has_been_seen(self, owner_id: Str, code: Private<PlainCode>) -> Bool {
  claim result == any key: (Text, Text) { key.0 == owner_id and @viewings.row(key)?.code == code }

  @viewings.all().under(owner_id).to_list().any(((_, viewing)) => viewing.code == code)
}

// Whether the code that's saved for this home is one that was viewed, so its owner is due a
// reminder.
pub spec fn State.has_viewed_code(self, home_id: Str) -> Bool {
  @homes.row(home_id) is some(home)
    and @key_boxes.row(home_id) is some(box)
    and any key: (Text, Text) {
      key.0 == home.owner_id and @viewings.row(key)?.code == box.code
    }
}

pub fn State.needs_new_code(self, home_id: Str, home: Home) -> Bool {
  @has_been_seen(home.owner_id, @key_box(home_id).code)
}
