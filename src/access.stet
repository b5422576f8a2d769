// Who may see and do what. Queries and mutations get their rows from these functions, and don't
// test the user themselves.
import calls
import ./roles

pub fn check_warden(rank: Int) {
  if not roles.is_warden(rank) { fail calls.forbidden("Only a flood warden can do that.") }
}
