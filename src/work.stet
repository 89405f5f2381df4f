// Hands each member the visits that most need their vote. Choosing and holding them is one change,
// so those who ask at the same moment see each other's holds.
import error
import json { Json }
import server/http { Request, Response, SignedIn }
import server/verbs { Verbs }
import ./access
import ./names { Slug }
import ./state { State, Visit, database, may_be_handed, other_holders, pile_key }
import ./visits { FrameReply }

const max_frames_shown = 20

pub fn add_routes(edit router: http.Router<Text>) { router.write("POST /work", ask) }

type Limit = Int where 1 <= it <= 20

data WorkForm is Json { limit: Limit = 10, area: Slug? = none }

// This shows nothing of the review, so that nobody is swayed before they vote.
data Item is Json {
  id: Text,
  camera: Text,
  area: Text,
  first_at: Moment,
  last_at: Moment,
  frame_count: Int,
  frames: List<FrameReply>,
}

data WorkReply is Json { items: List<Item> }

fn ask(
  caller: SignedIn<Text>,
  request: Request,
  body: http.Body,
  sent: http.Later<WorkForm>,
) -> Response {
  form = if body.bytes.is_empty() { WorkForm {} } else { sent.read() }
  database.write(request, caller, (state, tx) => {
    access.permit(tx, :vote)
    if form.area is some(area) {
      _ = error.check_field("area", state.areas.get(area), "isn't an area")
    }

    asking = Asking { member: tx.user_id, area: form.area, limit: form.limit, now: tx.now }
    ids = hand_out(edit state, asking)
    http.json_of(200, WorkReply { items: ids.map(id => item(state, id)) })
  })
}

fn item(state: State, id: Str) -> Item {
  visit = state.visits.get(id) else panic("the visit was just chosen")
  frames = state.frames.all_by(it => it.in_visit).under(id).limit(max_frames_shown).to_list()
  Item {
    id,
    camera: visit.camera,
    area: visit.area,
    first_at: visit.first_at,
    last_at: visit.last_at,
    frame_count: visit.frame_count,
    frames: frames.map(((frame_id, frame)) => visits.frame_reply(frame_id, frame)),
  }
}

// What a member has asked for, and when.
data Asking { member: Str, area: Slug?, limit: Limit, now: Moment }

// Ends the member's holds, and has them hold the visits whose ids it returns.
fn hand_out(edit state: State, asking: Asking) -> List<Text> {
  claim result.size <= asking.limit
  claim every id in result { is_available(old state, id, asking) }
  claim if result.size < asking.limit {
    every id: Text {
      if is_free_in(old state, pile_key(:wanting, asking.area), id, asking) { result.has(id) }
    }
  }

  claim every id in result {
    state.visits.row(id) is some(visit) and visit.holds.get(asking.member) == asking.now + 10m
  }

  claim identical(state, State { ..old state, visits: state.visits })
  claim only_holds(old state, state, asking)

  ids = choose(state, asking)
  end_holds(edit state, asking)
  hold_all(edit state, ids, asking)
  ids
}

fn end_holds(edit state: State, asking: Asking) {
  claim identical(state, State { ..old state, visits: state.visits })
  claim every id: Text {
    identical((old state).visits.row(id), state.visits.row(id))
      or ((old state).visits.row(id) is some(was)
        and state.visits.row(id) is some(now)
        and is_same_to_others(was, now, asking)
        and not now.holds.has(asking.member))
  }

  for id in state.visits.all_with_key(it => it.held, asking.member).keys() {
    _ = state.visits.update(id, visit => visit.release(asking.member))
  }
}

fn hold_all(edit state: State, ids: [Text], asking: Asking) {
  proved require every id in ids { is_available(state, id, asking) }
  claim identical(state, State { ..old state, visits: state.visits })
  claim only_holds(old state, state, asking)
  claim every id in ids {
    state.visits.row(id) is some(visit) and visit.holds.get(asking.member) == asking.now + 10m
  }

  for id in ids {
    _ = state.visits.update(id, visit => visit.hold(asking.member, asking.now))
  }
}

// The most urgent come first.
fn choose(state: State, asking: Asking) -> List<Text> {
  claim result.size <= asking.limit
  claim every id in result { is_available(state, id, asking) }
  claim if result.size < asking.limit {
    every id: Text {
      if is_free_in(state, pile_key(:wanting, asking.area), id, asking) { result.has(id) }
    }
  }

  sanctuaries = state.sanctuaries().filter(id => asking.area is none or asking.area == id)

  prove every id: Text, pile: (Text, Text) {
    if is_free_in(state, pile, id, asking) and (asking.area is none or asking.area == pile.1) {
      is_available(state, id, asking)
    }
  }

  // A later group's piles also have visits of the earlier groups. By then, all of those that can be
  // handed out have been chosen.
  var chosen = List<Text>()
  fill(edit chosen, state, sanctuaries.map(id => pile_key(:unvoted, id)), asking)
  fill(edit chosen, state, [pile_key(:with_ranger, asking.area)], asking)
  fill(edit chosen, state, sanctuaries.map(id => pile_key(:wanting, id)), asking)
  fill(edit chosen, state, [pile_key(:wanting, asking.area)], asking)
  chosen
}

// Adds visits from these piles in the order that they arrived, until there are enough.
fn fill(edit chosen: List<Text>, state: State, piles: [(Text, Text)], asking: Asking) {
  proved require chosen.size <= asking.limit
  claim (old chosen).size <= chosen.size <= asking.limit
  claim every id in chosen {
    (old chosen).has(id) or any pile in piles { is_free_in(state, pile, id, asking) }
  }

  claim if chosen.size < asking.limit {
    every pile in piles {
      every id: Text {
        if is_free_in(state, pile, id, asking) { chosen.has(id) }
      }
    }
  }

  var found = List<Text>()
  for done, pile in piles {
    invariant if chosen.size + found.size < asking.limit {
      every i in 0..done {
        every id: Text {
          if is_free_in(state, piles[i], id, asking) { chosen.has(id) or found.has(id) }
        }
      }
    }

    found.append(first_in_pile(state, pile, chosen, asking))
  }

  found.sort()
  chosen.extend(found.first_items(asking.limit - chosen.size))
}

// Returns as many of a pile's earliest visits as could be added to those chosen.
fn first_in_pile(state: State, pile: (Text, Text), chosen: [Text], asking: Asking) -> List<Text> {
  claim every id in result { is_free_in(state, pile, id, asking) }
  claim if chosen.size + result.size < asking.limit {
    every id: Text {
      if is_free_in(state, pile, id, asking) { chosen.has(id) or result.has(id) }
    }
  }

  var ids = List<Text>()
  for row in state.visits.all_with_key(it => it.piles, pile) {
    invariant every id: Text {
      if is_free_in(state, pile, id, asking) {
        chosen.has(id) or ids.has(id) or _rest.rows_left().has(id)
      }
    }

    if chosen.size + ids.size >= asking.limit { break }
    if row.value().can_go_to(asking.member, asking.now) and not chosen.has(row.key()) {
      ids.push(row.key())
    }
  }

  ids
}

// ## Terms for claims

spec fn is_available(state: State, id: Str, asking: Asking) -> Bool {
  state.visits.row(id) is some(visit)
    and (asking.area is none or asking.area == visit.area)
    and may_be_handed(visit, asking.member, asking.now)
}

// Whether the visit is filed in this pile, and may be handed to the member.
spec fn is_free_in(state: State, pile: (Text, Text), id: Str, asking: Asking) -> Bool {
  state.visits.rows_with(it => it.piles, pile).get(id) is some(visit)
    and may_be_handed(visit, asking.member, asking.now)
}

// Each visit that has changed is the same but for its holds, and any that the member has is new.
spec fn only_holds(was: State, now: State, asking: Asking) -> Bool {
  every id: Text {
    identical(was.visits.row(id), now.visits.row(id))
      or (was.visits.row(id) is some(visit)
        and now.visits.row(id) is some(later)
        and is_same_to_others(visit, later, asking)
        and if later.holds.get(asking.member) is some(ends_at) {
          ends_at == asking.now + 10m and may_be_handed(later, asking.member, asking.now)
        })
  }
}

// The case isn't closed, and nothing has changed but holds. Nobody else has gained one, and as many
// others are holding it.
spec fn is_same_to_others(was: Visit, now: Visit, asking: Asking) -> Bool {
  was.review.field_check is none
    and identical(now, Visit { ..was, holds: now.holds })
    and other_holders(now, asking.member, asking.now)
      == other_holders(was, asking.member, asking.now)
    and every holder: Text {
      if holder != asking.member and now.holds.has(holder) {
        was.holds.get(holder) == now.holds.get(holder)
      }
    }
}
