// The rules on memory. Uploads are refused well before the store is full, which leaves room for
// reviewing and deleting. If something else fills it, a report may still use its reserve.
import error
import runtime
import server/rules
import server/saved_state { Tx }
import ./state { State, Visit, database }

// What the rows and their indexes take, as measured on the built server and rounded up.
const bytes_per_frame = 100
const bytes_per_visit = 900
const copies_of_text = 3

// The server's memory limit, and how much of it is in lasting use.
pub data Memory { limit: Int, in_use: Int }

// A change can't call this. It returns none if there's no limit.
pub fn measure() -> Memory? {
  Memory { limit: try runtime.read(:memory_limit), in_use: try runtime.read(:memory_long_lived) }
}

// Runs `add_frames`, and fails if it added any to a server that had no room for them. So an
// upload's other refusals come first, and one whose frames were all sent before is still accepted.
pub inline fn limit_upload<T: Owned>(
  edit state: State,
  memory: Memory?,
  add_frames: fn(edit State) -> T fails error.Error,
) -> T {
  (had_room, frames_before) = (is_left_for_frames(state, memory), state.frames.size())
  added = add_frames(edit state)
  if not had_room and state.frames.size() > frames_before {
    // The message is for the log. A client gets the code, with the library's sentence for a 507.
    fail error.new(507, "there's no room for more frames", code: "memory")
  }

  added
}

// Uploads get half of the memory, since deleting the largest visit takes much of the rest. Their
// share is counted from the rows, so those that arrive together can't all take the last of it, and
// a deletion gives some back at once. They stop sooner if votes and accounts have taken a lot too.
fn is_left_for_frames(state: State, memory: Memory?) -> Bool {
  Memory { limit, in_use } = memory else return true
  uploaded = state.frames.size() * bytes_per_frame
    + state.frame_text_size * copies_of_text
    + state.visits.size() * bytes_per_visit

  uploaded < limit / 2 and in_use < limit / 5 * 3
}

// Lets a change use some of the store's reserve if it's about to save a visit's first report.
pub fn allow_new_report(edit tx: Tx, state: State, id: Str, visit: Visit) {
  if visit.review.report is not none
      and state.visits.get(id) is some(was)
      and was.review.report is none {
    tx.allow_when_full()
  }
}

// Data from before `frame_text_size` has frames that it doesn't count.
pub fn count_old_frames(saved: State) {
  if saved.frame_text_size > 0 or saved.frames.size() == 0 { return }
  var size = 0
  for row in saved.frames.all() { size += row.value().text_size() }
  database.change(rules.no_caller(), (state, tx) => {
    tx.allow_when_full()
    state.frame_text_size = size
  })
}
