// The routes that show visits.
import error
import json { Json }
import server/http { Request, SignedIn }
import server/verbs { Verbs }
import ./labels { Label }
import ./names { Slug }
import ./paging { Page, PageSize, Wanted }
import ./reading
import ./review { Status }
import ./state { Frame, State, Visit, queue_key }

pub fn add_routes(edit router: http.Router<Text>) {
  router.read("GET /visits", list_visits)
  router.read("GET /visits/:id", show_visit)
  router.read("GET /visits/:id/frames", list_frames)
}

// Returns a visit with its current id. A visit's id is also one of its frames', so the id of one
// that was merged away still leads to the visit that took it in.
pub fn find(state: State, id: Str) -> (Text, Visit) {
  current_id = error.found(state.frames.get(id)).visit
  (current_id, state.visits.get(current_id) else panic("every frame is in a visit"))
}

pub data Tally is Json { label: Text, votes: Int }

// Any member may see this. privacy.stet proves that it gives away no note, and nobody's name.
pub data VisitReply {
  id: Text,
  camera: Text,
  area: Text,
  first_at: Moment,
  last_at: Moment,
  frame_count: Int,
  status: Status,
  label: Text?,
  tally: List<Tally>,
  my_vote: Text?,
  passes: Int,
  my_pass: Bool,
}

pub VisitReply is Json { writes_null = true }

fn tally_of(taxa: [Str]) -> List<Tally> {
  var counts = Map<Text, Int>()
  for taxon in taxa { counts.increment(taxon) }
  tally = counts.map((label, votes) => Tally { label, votes })
  tally.sorted_by(line => (-line.votes, line.label[..]))
}

pub fn reply(id: Str, visit: Visit, viewer: Str) -> VisitReply {
  VisitReply {
    id,
    camera: visit.camera,
    area: visit.area,
    first_at: visit.first_at,
    last_at: visit.last_at,
    frame_count: visit.frame_count,
    status: visit.review.status(),
    label: visit.review.label()?.id(),
    tally: tally_of(visit.review.votes.map((_, label) => label.id())),
    my_vote: visit.review.votes.get(viewer)?.id(),
    passes: visit.passes.size,
    my_pass: visit.passes.has(viewer),
  }
}

data Search is http.Query {
  status: Status?,
  area: Slug?,
  unvoted: Bool = false,
  stuck: Bool = false,
  unlisted: Bool = false,
  from: Text = "",
  limit: PageSize = 50,
}

// Each of a search's flags is a filter, which may narrow the queue that's read, and then keeps or
// drops each visit in it. `unlisted` holds the predators, which take too long to look up for each.
pub type Filter = unvoted | stuck | unlisted(predators: List<Label>)

fn Search.filters(self, state: State) -> List<Filter> {
  var filters = List<Filter>()
  if @unvoted { filters.push(:unvoted) }
  if @stuck { filters.push(:stuck) }
  if @unlisted { filters.push(:unlisted(state.predators())) }
  filters
}

// Visits that an index can find. None stands for any status or area.
data Queue { status: Status?, area: Slug?, only_stuck: Bool = false }

// Returns none if the filter would keep nothing in this queue.
fn Filter.narrow(self, take queue: Queue) -> Queue? {
  match self {
    :unvoted => queue
    :stuck => Queue { ..queue, only_stuck: true }
    :unlisted(_) if queue.status is none | some(:closed) => Queue { ..queue, status: :closed }
    :unlisted(_) => none
  }
}

fn Filter.keeps(self, state: State, visit: Visit, viewer: Str) -> Bool {
  match self {
    :unvoted => not visit.review.votes.has(viewer)
    :stuck => true  // Its queue has no others.
    :unlisted(predators) => state.is_unlisted_case(visit, predators)
  }
}

// Visits are listed in the order that they arrived, so that a wrong clock can't bury one.
fn list_visits(caller: SignedIn<Text>, request: Request, search: Search) -> Page<VisitReply> {
  reading.from_state(request, caller, (state, _) => {
    // A mistyped area mustn't look like one with no reports.
    if search.area is some(area) {
      _ = error.check_field("area", state.areas.get(area), "isn't an area")
    }

    filters = search.filters(state)
    var queue = Queue { status: search.status, area: search.area }
    for filter in filters {
      queue = filter.narrow(queue) else return Page { items: [], next: none }
    }

    key = queue_key(queue.status, queue.area)
    rows = if queue.only_stuck {
      state.visits.all_with_key(it => it.stuck, key)
    } else {
      state.visits.all_with_key(it => it.queue, key)
    }

    page = rows.page(search.from, search.limit, (id, visit) => {
      list_item(state, id, visit, caller.id, filters)
    })

    paging.reply(page)
  })
}

pub fn list_item(
  state: State,
  id: Str,
  visit: Visit,
  viewer: Str,
  filters: [Filter],
) -> VisitReply? {
  if filters.all(filter => filter.keeps(state, visit, viewer)) {
    reply(id, visit, viewer)
  } else {
    none
  }
}

fn show_visit(caller: SignedIn<Text>, request: Request, id: Str) -> VisitReply {
  reading.from_state(request, caller, (state, _) => show(state, id, caller.id))
}

pub fn show(state: State, id: Str, viewer: Str) -> VisitReply {
  (current_id, visit) = find(state, id)
  reply(current_id, visit, viewer)
}

pub data FrameReply is Json { id: Text, taken_at: Moment, image_url: Text }

pub fn frame_reply(id: Str, frame: Frame) -> FrameReply {
  FrameReply { id, taken_at: frame.taken_at, image_url: frame.image_url }
}

fn list_frames(
  caller: SignedIn<Text>,
  request: Request,
  id: Str,
  wanted: Wanted,
) -> Page<FrameReply> {
  reading.from_state(request, caller, (state, _) => {
    rows = state.frames.all_by(it => it.in_visit).under(find(state, id).0)
    page = rows.page(wanted.from, wanted.limit, (frame_id, frame) => {
      some(frame_reply(frame_id, frame))
    })

    paging.reply(page)
  })
}
