// Hands each member the visits that most need their vote. Choosing and holding them is one change,
// so those who ask at the same moment see each other's holds.
import error
import json { Json }
import server/http { Request, Response, SignedIn }
import server/verbs { Verbs }
import ./access
import ./names { Slug }
import ./state { State, database, pile_key }
import ./visits { FrameReply }

const max_frames_shown = 20

pub fn add_routes(edit router: http.Router<Text>) { router.write("POST /work", ask) }

type Limit = Int where 1 <= it <= 20

data WorkForm is Json { limit: Limit = 10, area: Slug? = none }

// This shows nothing of the review, so that nobody is swayed before they vote.
pub data Item is Json {
  id: Text,
  camera: Text,
  area: Text,
  first_at: Moment,
  last_at: Moment,
  frame_count: Int,
  frames: List<FrameReply>,
}

data WorkReply is Json { items: List<Item> }

fn ask(
  caller: SignedIn<Text>,
  request: Request,
  body: http.Body,
  sent: http.Later<WorkForm>,
) -> Response {
  form = if body.bytes.is_empty() { WorkForm {} } else { sent.read() }
  database.write(request, caller, (state, tx) => {
    access.permit(tx.role, :vote)
    if form.area is some(area) {
      _ = error.check_field("area", state.areas.get(area), "isn't an area")
    }

    asking = Asking { member: tx.user_id, area: form.area, limit: form.limit, now: tx.now }
    ids = hand_out(edit state, asking)
    http.json_of(200, WorkReply { items: ids.map(id => item(state, id)) })
  })
}

pub fn item(state: State, id: Str) -> Item {
  visit = state.visits.get(id) else panic("the visit was just chosen")
  frames = state.frames.all_by(it => it.in_visit).under(id).limit(max_frames_shown).to_list()
  Item {
    id,
    camera: visit.camera,
    area: visit.area,
    first_at: visit.first_at,
    last_at: visit.last_at,
    frame_count: visit.frame_count,
    frames: frames.map(((frame_id, frame)) => visits.frame_reply(frame_id, frame)),
  }
}

// What a member has asked for, and when.
data Asking { member: Str, area: Text?, limit: Limit, now: Moment }

// Ends the member's holds, and has them hold the visits whose ids it returns.
fn hand_out(edit state: State, asking: Asking) -> List<Text> {
  for id in state.visits.all_with_key(it => it.held, asking.member).keys() {
    _ = state.visits.update(id, visit => { _ = visit.holds.swap_remove(asking.member) })
  }

  ids = choose(state, asking)
  for id in ids {
    _ = state.visits.update(id, visit => visit.hold(asking.member, asking.now))
  }

  ids
}

// The most urgent come first.
fn choose(state: State, asking: Asking) -> List<Text> {
  sanctuaries = state.sanctuaries().filter(id => asking.area is none or asking.area == id)

  // A later group's piles also have visits of the earlier groups. By then, all of those that can be
  // handed out have been chosen.
  var chosen = List<Text>()
  fill(edit chosen, state, sanctuaries.map(id => pile_key(:unvoted, id)), asking)
  fill(edit chosen, state, [pile_key(:with_ranger, asking.area)], asking)
  fill(edit chosen, state, sanctuaries.map(id => pile_key(:wanting, id)), asking)
  fill(edit chosen, state, [pile_key(:wanting, asking.area)], asking)
  chosen
}

// Adds visits from these piles in the order that they arrived, until there are enough.
fn fill(edit chosen: List<Text>, state: State, piles: [(Text, Text)], asking: Asking) {
  var found = List<Text>()
  for pile in piles { found.append(first_in_pile(state, pile, chosen, asking)) }
  found.sort()
  chosen.extend(found.first_items(asking.limit - chosen.size))
}

// Returns as many of a pile's earliest visits as could be added to those chosen.
fn first_in_pile(state: State, pile: (Text, Text), chosen: [Text], asking: Asking) -> List<Text> {
  var ids = List<Text>()
  for row in state.visits.all_with_key(it => it.piles, pile) {
    if chosen.size + ids.size >= asking.limit { break }
    if row.value().can_go_to(asking.member, asking.now) and not chosen.has(row.key()) {
      ids.push(row.key())
    }
  }

  ids
}
