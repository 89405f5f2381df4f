import ./first_taxa
import ./review { Ruling }
import ./samples { sample_visit }
import ./small_tree { Kind }
import ./state { Area, Visit }

const now = Moment.from_seconds(1_800_000_000)

table Age      | last_at: Moment      | is_recent: Bool {
  in_1970      | Moment.epoch()       | false
  just_too_old | now - 90 * 24h - 1ms | false
  at_the_limit | now - 90 * 24h       | true
  yesterday    | now - 24h            | true
  in_future    | now + 36_500 * 24h   | true
}

// One id begins with another, as a walk over keys mustn't take them for the same.
table Site   | id: Str {
  valley     | "valley"
  valley_two | "valley-2"
  hills      | "hills"
}

type Votes = List<Kind> where it.size <= 8
type Limit = Int where 8 <= it <= 30

data Seen { site: Site, age: Age, votes: Votes, ruling: Kind? }

fn Seen.is_due(self) -> Bool {
  said = @votes + [@ruling].filter_map(ruling => ruling)
  @site != :hills
    and @age.is_recent
    and said.any(kind => kind is :animal | :mammal | :mustelid | :stoat | :weasel)
}

// Reviews each visit, and only then makes both valleys sanctuaries.
fn newly_marked(seen: [Seen]) -> State {
  var state = State {}
  first_taxa.plant(edit state)
  for site in Site.all {
    state.areas.put(site.id, Area { name: "Area", is_sanctuary: false })
  }

  place = state.place("hills")
  for id, it in seen {
    var visit = Visit { ..sample_visit(it.site.id), last_at: it.age.last_at, frame_count: 2 }
    for voter, kind in it.votes { visit.review.vote("{voter}", kind.label(), place, now) }
    if it.ruling is some(kind) {
      visit.review.decide(Ruling { by: "eva", at: now, label: kind.label(), note: "" }, place)
    }

    state.visits.put("{id}", visit)
  }

  for id in ["valley", "valley-2"] {
    state.areas.put(id, Area { name: "Area", is_sanctuary: true })
  }

  state
}

fn with_ranger(state: State) -> List<Visit> {
  state.visits.all().values().filter(visit => visit.review.status() == :with_ranger)
}

fn votes_in(visits: [Visit]) -> Int { visits.sum(visit => max(visit.review.votes.size, 5)) }

test "each save keeps to its limit, and repeats report just the recent possible predators" (
  seen: List<Seen>,
  limit: Limit,
) {
  var state = newly_marked(seen)
  due = seen.count(it => it.is_due())
  loop {
    before = with_ranger(state)
    outcome = report_recent(edit state, state.sanctuaries(), now, limit)
    after = with_ranger(state)
    expect outcome.reported == after.size - before.size and outcome.more == (after.size < due)
    expect votes_in(after) - votes_in(before) <= limit
    if not outcome.more { break }

    // It stops early only if another visit might not fit.
    expect votes_in(after) - votes_in(before) > limit - 8
  }

  for id, it in seen {
    expect (state.visits.get("{id}")?.review.status() == :with_ranger) == it.is_due()
  }
}

test "a visit is recent until its last frame is more than 90 days old" {
  age = each(Age.all)
  var state = newly_marked([Seen { site: :valley, age, votes: [:stoat], ruling: none }])
  expect report_recent(edit state, ["valley"], now) == Outcome { reported: Int(age.is_recent) }
}
