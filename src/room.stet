// Refuses uploads well before the store is full, which leaves room for reviewing and deleting.
import error
import runtime
import server/rules
import ./state { State, database }

// What the rows and their indexes take, as measured on the built server and rounded up.
const bytes_per_frame = 100
const bytes_per_visit = 900
const copies_of_text = 3

// The server's memory limit, and how much of it is in lasting use.
pub data Memory { limit: Int, in_use: Int }

// A change can't call this. It returns none if there's no limit.
pub fn measure() -> Memory? {
  Memory { limit: try runtime.read(:memory_limit), in_use: try runtime.read(:memory_long_lived) }
}

// Uploads get half of the memory, since deleting the largest visit takes much of the rest. Their
// share is counted from the rows, so those that arrive together can't all take the last of it, and
// a deletion gives some back at once. They stop sooner if votes and accounts have taken a lot too.
pub fn is_left_for_frames(state: State, memory: Memory?) -> Bool {
  Memory { limit, in_use } = memory else return true
  uploaded = state.frames.size() * bytes_per_frame
    + state.frame_text_size * copies_of_text
    + state.visits.size() * bytes_per_visit

  uploaded < limit / 2 and in_use < limit / 5 * 3
}

pub fn refusal() -> error.Error {
  error.new(507, "there's no room for more frames", code: "memory")
}

// Data from before `frame_text_size` has frames that it doesn't count.
pub fn count_old_frames(saved: State) {
  if saved.frame_text_size > 0 or saved.frames.size() == 0 { return }
  var size = 0
  for row in saved.frames.all() { size += row.value().text_size() }
  database.change(rules.no_caller(), (state, tx) => {
    tx.allow_when_full()
    state.frame_text_size = size
  })
}
