// The only way for a route to read what's stored. A request may have waited since it was signed in,
// so its member is looked up again. The store does the same for a change.
import error
import server/http { Request, SignedIn }
import server/members { Members }
import server/rules
import server/saved_state
import ./state { State, database }

// Runs `f` on the State, with the rank that the caller has now.
pub fn from_state<T: Copy + Owned>(
  request: Request,
  caller: SignedIn<Text>,
  f: pure fn(State, Int) -> T fails error.Error,
) -> T {
  // The State comes first, so that nothing in it is newer than the caller's rights.
  saved = database.state()
  rank = from_members(caller, (_, member) => member.role)
  saved_state.read(request, saved, state => f(state, rank))
}

// Runs `f` on all the members, and on the caller as they are now.
pub fn from_members<T: Owned>(
  caller: SignedIn<Text>,
  f: fn(Members, members.Member) -> T fails error.Error,
) -> T {
  everyone = database.members()

  // Disabling a member ends their sessions too. As in a change, the library refuses a caller whose
  // role has been lowered.
  if not everyone.list_sessions(rules.caller(caller)).any(session => session.is_current) {
    fail error.new(401)
  }

  f(everyone, everyone.get(caller.id) else panic("an account is never deleted"))
}
