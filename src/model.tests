// Runs generated reviews on the server and on a plain model, and compares them after each step.
import server/scenarios { kill, start }
import ./scenes { Team, add_visit, cast, rule_on, standing, with_network }
import ./small_tree { Kind }

// The first two visits are in the ordinary area, and the third is in the sanctuary.
type Which = first | second | in_sanctuary
type Reviewer = Int where 0 <= it < 5

type Step =
  | vote(Which, Reviewer, Kind)
  | three_vote(Which, Kind)
  | withdraw(Which, Reviewer)
  | rule(Which, Kind)
  | field_check(Which)
  | crash

type Steps = List<Step> where it.size <= 14

data ModelVisit {
  votes: [Kind?; 5] = [none; 5],
  ruling: Kind? = none,
  report: Kind? = none,
  is_closed: Bool = false,
}

// Each animal in `known` is paired with whether it's known in the sanctuary or in the other area.
data Model { visits: List<ModelVisit>, known: List<(Bool, Kind)> = [] }

fn is_alarm(which: Which, kind: Kind) -> Bool {
  which == :in_sanctuary and kind is :animal | :mammal | :mustelid | :stoat | :weasel
}

// This and the next two return the HTTP status that the server should give.
fn Model.set_vote(edit self, which: Which, reviewer: Reviewer, kind: Kind?) -> Int {
  edit visit = @visits[Int(which)]
  if visit.is_closed { return 409 }
  visit.votes[reviewer] = kind
  if kind is some(seen) and is_alarm(which, seen) and visit.report is none { visit.report = seen }
  200
}

fn Model.rule(edit self, which: Which, kind: Kind) -> Int {
  if @visits[Int(which)].report is not none { return 409 }
  if is_alarm(which, kind) {
    @visits[Int(which)].report = kind
  } else {
    @visits[Int(which)].ruling = kind
    @known.push((which == :in_sanctuary, kind))
  }

  200
}

fn Model.close(edit self, which: Which) -> Int {
  edit visit = @visits[Int(which)]
  if visit.is_closed or visit.report is none { return 409 }
  visit.is_closed = true
  200
}

fn Model.standing(self, which: Which) -> Text {
  visit = @visits[Int(which)]
  if visit.is_closed { return "closed bat" }
  if visit.report is some(kind) { return "with_ranger {kind.name}" }
  if visit.ruling is some(kind) { return "decided {kind.name}" }
  outcome = small_tree.outcome(visit.votes.filter_map(vote => vote))
  agreed = Kind.from_name(outcome)
    else return if outcome == "disputed" { "disputed" } else { "open" }
  is_known = @known.any(((area, kind)) => area == (which == :in_sanctuary) and kind.is_a(agreed))
  if is_known or agreed is :nothing | :animal {
    "settled {outcome}"
  } else {
    "new_to_area {outcome}"
  }
}

fn take_step(edit model: Model, team: Team, visits: [Text], step: Step) {
  [ann, bo, cy] = team.volunteers
  reviewers = [ann, bo, cy, team.expert, team.ranger]
  match step {
    :vote(which, by, kind) => {
      reply = cast(reviewers[by], visits[Int(which)], kind.name)
      expect reply.status() == model.set_vote(which, by, kind)
    }
    :three_vote(which, kind) => for by in 0..3 {
      take_step(edit model, team, visits, :vote(which, by, kind))
    }
    :withdraw(which, by) => {
      reply = reviewers[by].delete("{visits[Int(which)]}/vote")
      expect reply.status() == model.set_vote(which, by, none)
    }
    :rule(which, kind) => {
      expect rule_on(team.expert, visits[Int(which)], kind.name).status() == model.rule(which, kind)
    }
    :field_check(which) => {
      finding = `{"label":"bat","found_predator":false}`
      reply = team.ranger.post("{visits[Int(which)]}/field-check", finding)
      expect reply.status() == model.close(which)
    }
    :crash => {
      kill()
      start([])
    }
  }
}

test "the server agrees with a plain model of reviewing" (steps: Steps) with scenarios {
  with_network(team => {
    visits = [
      add_visit(team.admin, "ridge", 0),
      add_visit(team.admin, "ridge", 600),
      add_visit(team.admin, "fence", 0),
    ]

    var model = Model { visits: List.filled(3, ModelVisit {}) }
    for step in steps {
      take_step(edit model, team, visits, step)
      for which in Which.all {
        visit = team.admin.get(visits[Int(which)])
        expect standing(visit) == model.standing(which)
        queue = team.admin.get("/visits?status={visit.text_at("status")}")
        expect queue.contains(visit.text_at("id"))
      }
    }
  })
}
