// What people are called now, and what a warden was called when they saw a code.
part of state

pub fn State.name_of(self, person_id: Str) -> Text { @people.get(person_id)?.name else "" }

// Who an owner is told looked. A rule in rules.stet keeps this from ever changing.
pub fn State.name_on(self, viewing: Viewing) -> Text {
  viewing.warden_name else @earlier_name_of(viewing.warden_id)
}

fn State.earlier_name_of(self, person_id: Str) -> Text {
  @earlier_names.get(person_id) else @name_of(person_id)
}

// Call this before renaming or removing someone. A viewing can't be edited, so if any of theirs was
// saved without their name, that's kept beside it.
pub fn State.keep_name_on_viewings(edit self, person_id: Str) {
  if @has_unnamed_viewing(person_id) { @earlier_names.put(person_id, @earlier_name_of(person_id)) }
}

fn State.has_unnamed_viewing(self, warden_id: Str) -> Bool {
  claim result == any key: (Text, Text) {
    @viewings.row(key) is some(it) and it.warden_id == warden_id and it.warden_name is none
  }

  @viewings.all().to_list().any(((_, it)) => it.warden_id == warden_id and it.warden_name is none)
}
