// Hands each member the visits that most need their vote.
import error
import json { Json }
import server/http { Request, Response, SignedIn }
import server/verbs { Verbs }
import ./access
import ./names { Slug }
import ./state { State, database, pile_key }
import ./visits { FrameReply }

const max_frames_shown = 20

pub fn add_routes(edit router: http.Router<Text>) { router.write("POST /work", ask) }

type Limit = Int where 1 <= it <= 20

data WorkForm is Json { limit: Limit = 10, area: Slug? = none }

// This shows nothing of the review, so that nobody is swayed before they vote.
pub data Item is Json {
  id: Text,
  camera: Text,
  area: Text,
  first_at: Moment,
  last_at: Moment,
  frame_count: Int,
  frames: List<FrameReply>,
}

data WorkReply is Json { items: List<Item> }

fn ask(
  caller: SignedIn<Text>,
  request: Request,
  body: http.Body,
  sent: http.Later<WorkForm>,
) -> Response {
  form = if body.bytes.is_empty() { WorkForm {} } else { sent.read() }
  database.write(request, caller, (state, tx) => {
    access.permit(tx.role, :vote)
    if form.area is some(area) {
      _ = error.check_field("area", state.areas.get(area), "isn't an area")
    }

    ids = choose(state, tx.user_id, form.area, form.limit)
    http.json_of(200, WorkReply { items: ids.map(id => item(state, id)) })
  })
}

pub fn item(state: State, id: Str) -> Item {
  visit = state.visits.get(id) else panic("the visit was just chosen")
  frames = state.frames.all_by(it => it.in_visit).under(id).limit(max_frames_shown).to_list()
  Item {
    id,
    camera: visit.camera,
    area: visit.area,
    first_at: visit.first_at,
    last_at: visit.last_at,
    frame_count: visit.frame_count,
    frames: frames.map(((frame_id, frame)) => visits.frame_reply(frame_id, frame)),
  }
}

// Returns the ids of the visits to hand to a member, with the most urgent first.
fn choose(state: State, member: Str, area: Text?, limit: Limit) -> List<Text> {
  sanctuaries = state.sanctuaries().filter(id => area is none or area == id)

  // A later group's piles also have visits of the earlier groups. By then, all of those that can be
  // handed out have been chosen.
  var chosen = List<Text>()
  fill(edit chosen, state, sanctuaries.map(id => pile_key(:unvoted, id)), member, limit)
  fill(edit chosen, state, [pile_key(:with_ranger, area)], member, limit)
  fill(edit chosen, state, sanctuaries.map(id => pile_key(:wanting, id)), member, limit)
  fill(edit chosen, state, [pile_key(:wanting, area)], member, limit)
  chosen
}

// Adds visits from these piles in the order that they arrived, until there are `limit`.
fn fill(edit chosen: List<Text>, state: State, piles: [(Text, Text)], member: Str, limit: Limit) {
  room = limit - chosen.size
  var found = List<Text>()
  for pile in piles {
    found.append(first_in_pile(state, pile, chosen, member, room))
  }

  found.sort()
  chosen.extend(found.first_items(room))
}

fn first_in_pile(
  state: State,
  pile: (Text, Text),
  chosen: [Text],
  member: Str,
  count: Int,
) -> List<Text> {
  var ids = List<Text>()
  for row in state.visits.all_with_key(it => it.piles, pile) {
    if ids.size >= count { break }
    if row.value().can_go_to(member) and not chosen.has(row.key()) { ids.push(row.key()) }
  }

  ids
}
