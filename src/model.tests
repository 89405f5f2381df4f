// Runs generated steps on the server and on a plain model, and compares them after each one.
import json
import server/scenarios { Reply, kill, start, wait }
import ./scenes {
  Team, ask_for_work, cast, close_case, pass_on, paths, rule_on, save_area, save_taxon, send_frames,
  send_with_count, standing, with_network,
}
import ./small_tree { Kind }

table Site | camera: Str {
  hills    | "ridge"
  valley   | "fence"
}

// A step names a visit by one of its frames, counting round them in the order that they were sent.
type Which = Int where 0 <= it < 8
type Reviewer = Int where 0 <= it < 6
type Limit = Int where 1 <= it <= 5
type Count = Int where 1 <= it <= 3
type Minute = Int where 0 <= it < 5

// Minutes count from 1970, and this one is about two weeks before a scene begins.
const lately = 30_045_000

type Step =
  | vote(Which, Reviewer, Kind)
  | counted_vote(Which, Reviewer, Kind, Count)
  | three_vote(Which, Kind)
  | two_and_one_vote(Which, Kind, Kind)
  | withdraw(Which, Reviewer)
  | pass(Which, Reviewer)
  | five_pass(Which)
  | ask(Reviewer, Site?, Limit)
  | wait_six_minutes
  | rule(Which, Kind)
  | counted_rule(Which, Kind, Count)
  | field_check(Which, Kind)
  | delete(Which)
  | list(Site, Kind)
  | unlist(Site, Kind)
  | flip_sanctuary(Site)
  | flip_predator(Kind)
  | send_frame(Site, Minute)
  | send_recent_frame(Site, Minute)
  | crash

type Steps = List<Step> where it.size <= 30

// ## The model
// A method that returns an Int gives the HTTP status that the server should.

// - `reported` has several labels if several old votes came to need a ranger at once. Any may be
//   shown.
// - `was_listed` is whether the votes have named no unlisted animal at any time since the last one.
// - `held_for` is how many minutes are left of each reviewer's hold.
data ModelVisit {
  site: Site,
  minutes: List<Int>,
  is_reviewed: Bool = false,
  votes: [Kind?; 6] = [none; 6],
  passed: [Bool; 6] = [false; 6],
  held_for: [Int; 6] = [0; 6],
  was_listed: Bool = false,
  ruling: Kind? = none,
  reported: List<Kind> = [],
  closed_as: Kind? = none,
}

data SentFrame { site: Site, minute: Int, path: Text }

// `deleted` has the paths that used to lead to a visit.
data Model {
  frames: List<SentFrame> = [],
  deleted: List<Text> = [],
  visits: List<ModelVisit> = [],
  listed: List<(Site, Kind)> = [],
  sanctuaries: List<Site> = [:valley],
  predators: List<Kind> = [:mustelid],
}

fn ModelVisit.is_closed(self) -> Bool { @closed_as is not none }

fn ModelVisit.ballot(self) -> List<Kind> { @votes.filter_map(vote => vote) }

// Every standing that the server may show.
fn ModelVisit.standings(self) -> List<Text> {
  if @closed_as is some(kind) { return ["closed {kind.name}"] }
  if not @reported.is_empty() { return @reported.map(kind => "with_ranger {kind.name}") }
  if @ruling is some(kind) { return ["decided {kind.name}"] }
  match small_tree.outcome(@ballot()) {
    "undecided" => ["open"]
    "disputed" => ["disputed"]
    agreed => if @was_listed { ["settled {agreed}"] } else { ["new_to_area {agreed}"] }
  }
}

fn Model.frame(self, which: Which) -> SentFrame { @frames[which % @frames.size] }

fn Model.position_of(self, frame: SentFrame) -> Int {
  @visits.find_where(visit => visit.site == frame.site and visit.minutes.has(frame.minute))
    else panic("every frame is in a visit")
}

fn Model.position_of_path(self, path: Str) -> Int {
  @position_of(@frames.first_where(frame => frame.path == path) else panic("a frame began it"))
}

// The server's tree has rats and cats too, so a mammal may always be a predator.
fn Model.is_possible_predator(self, kind: Kind) -> Bool {
  kind is :animal | :mammal or @predators.any(it => it.is_a(kind) or kind.is_a(it))
}

fn Model.needs_ranger(self, site: Site, kind: Kind) -> Bool {
  @sanctuaries.has(site) and @is_possible_predator(kind)
}

// Reports what a reviewer has just seen if it needs a ranger, or else an older vote or ruling that
// does.
fn Model.raise_report(edit self, at: Int, seen: Kind?) {
  site = @visits[at].site
  if not @visits[at].reported.is_empty() { return }
  @visits[at].reported = if seen is some(kind) and @needs_ranger(site, kind) {
    [kind]
  } else {
    earlier = @visits[at].ballot() + [@visits[at].ruling].filter_map(ruling => ruling)
    earlier.filter(kind => @needs_ranger(site, kind))
  }
}

// Reports the recent visits at these sites that need a ranger, and counts them.
fn Model.report_recent(edit self, sites: [Site]) -> Int {
  before = @visits.count(visit => not visit.reported.is_empty())
  for at in 0..@visits.size {
    is_recent = @visits[at].minutes.any(minute => minute >= lately)
    if is_recent and sites.has(@visits[at].site) { @raise_report(at, none) }
  }

  @visits.count(visit => not visit.reported.is_empty()) - before
}

fn Model.set_vote(edit self, which: Which, reviewer: Reviewer, kind: Kind?) -> Int {
  at = @position_of(@frame(which))
  if @visits[at].is_closed() { return 409 }
  @raise_report(at, kind)
  edit visit = @visits[at]
  if kind is none and visit.votes[reviewer] is none { return 200 }
  visit.votes[reviewer] = kind
  if kind is not none {
    visit.passed[reviewer] = false
    visit.held_for[reviewer] = 0
  }

  visit.is_reviewed = true
  visit.was_listed = false
  200
}

fn Model.pass(edit self, which: Which, reviewer: Reviewer) -> Int {
  edit visit = @visits[@position_of(@frame(which))]
  if visit.is_closed() or visit.votes[reviewer] is not none { return 409 }
  visit.passed[reviewer] = true
  visit.held_for[reviewer] = 0
  200
}

fn ModelVisit.passes(self) -> Int { @passed.count(has_passed => has_passed) }

fn ModelVisit.wanted_but_for_passes(self) -> Int {
  if @ruling is none and not @is_closed() { small_tree.wanted(@ballot()) } else { 0 }
}

fn Model.group_of(self, visit: ModelVisit) -> Int {
  is_in_sanctuary = @sanctuaries.has(visit.site)
  if is_in_sanctuary and visit.ballot().is_empty() { return 1 }
  if not visit.reported.is_empty() { return 2 }
  if is_in_sanctuary { 3 } else { 4 }
}

// Returns the paths of the visits that are handed out. `listed` has those of GET /visits.
fn Model.ask(
  edit self,
  listed: [Text],
  reviewer: Reviewer,
  site: Site?,
  limit: Limit,
) -> List<Text> {
  for edit visit in @visits { visit.held_for[reviewer] = 0 }
  var handed = List<Text>()
  for group in 1..=4 {
    for path in listed {
      at = @position_of_path(path)
      visit = @visits[at]
      is_handed = handed.size < limit
        and @group_of(visit) == group
        and (site is none or site == visit.site)
        and visit.votes[reviewer] is none
        and not visit.passed[reviewer]
        and visit.passes() < 5
        and visit.wanted_but_for_passes() > visit.held_for.count(minutes => minutes > 0)

      if is_handed {
        @visits[at].held_for[reviewer] = 10
        handed.push(path)
      }
    }
  }

  handed
}

fn Model.rule(edit self, which: Which, kind: Kind) -> Int {
  at = @position_of(@frame(which))
  if not @visits[at].reported.is_empty() { return 409 }
  @raise_report(at, kind)
  @visits[at].ruling = kind
  @visits[at].is_reviewed = true
  if @visits[at].reported.is_empty() { _ = @list(@visits[at].site, kind) }
  200
}

// Makes a vote or a ruling that gives a count. It's undone if that's wrong and it raised no report.
fn Model.with_count(edit self, which: Which, count: Count, review: fn(edit Model) -> Int) -> Int {
  at = @position_of(@frame(which))
  var after = copy self
  status = review(edit after)
  has_raised = @visits[at].reported.is_empty() and not after.visits[at].reported.is_empty()
  if count != @visits[at].minutes.size and not has_raised { return 409 }
  self = after
  status
}

fn Model.close(edit self, which: Which, kind: Kind) -> Int {
  edit visit = @visits[@position_of(@frame(which))]
  if visit.is_closed() or visit.reported.is_empty() { return 409 }
  visit.closed_as = kind
  200
}

fn Model.delete(edit self, which: Which) -> Int {
  at = @position_of(@frame(which))
  visit = @visits[at]
  said = visit.ballot() + [visit.ruling].filter_map(ruling => ruling)
  if not visit.reported.is_empty() or said.any(kind => @needs_ranger(visit.site, kind)) {
    return 409
  }

  gone = @frames.filter(frame => @position_of(frame) == at)
  @deleted += gone.map(frame => frame.path)
  @frames.retain(frame => not gone.has(frame))
  _ = @visits.remove(at)
  200
}

fn Model.list(edit self, site: Site, kind: Kind) -> Int {
  if kind is :nothing | :animal { return 400 }
  @listed.push_unique((site, kind))
  for at in 0..@visits.size {
    is_waiting = @visits[at].standings()[0].starts_with("new_to_area")
    if is_waiting and not @has_unlisted(@visits[at]) { @raise_report(at, none) }
  }

  204
}

fn Model.unlist(edit self, site: Site, kind: Kind) -> Int {
  _ = @listed.remove(@listed.find((site, kind)) else return 404)
  204
}

fn Model.add_frame(edit self, frame: SentFrame) {
  if @frames.has(frame) { return }
  @frames.push(frame)
  var joined = ModelVisit { site: frame.site, minutes: [frame.minute] }, others = List<ModelVisit>()
  for visit in @visits {
    is_near = visit.site == frame.site and visit.minutes.any(it => (it - frame.minute).abs() <= 1)
    if is_near and not visit.is_reviewed {
      joined.minutes += visit.minutes
    } else {
      others.push(visit)
    }
  }

  @visits = others + [joined]
}

fn Model.is_unlisted(self, site: Site, kind: Kind) -> Bool {
  kind is not :nothing | :animal and not @listed.any(it => it.0 == site and it.1.is_a(kind))
}

fn Model.has_unlisted(self, visit: ModelVisit) -> Bool {
  agreed = Kind.from_name(small_tree.outcome(visit.ballot())) else return false
  Kind.all.any(kind => {
    kind.is_a(agreed)
      and @is_unlisted(visit.site, kind)
      and visit.ballot().count(vote => vote.is_a(kind)) >= 2
  })
}

fn Model.note_what_is_listed(edit self) {
  for at in 0..@visits.size {
    if not @has_unlisted(@visits[at]) { @visits[at].was_listed = true }
  }
}

// Adds the item or removes it, and returns whether it's now there.
fn flip<T: Equal + Copy>(edit items: List<T>, take item: T) -> Bool {
  at = items.find(item) else {
    items.push(item)
    return true
  }

  _ = items.remove(at)
  false
}

// ## Comparing it with the server

fn send_frame(edit model: Model, team: Team, site: Site, minute: Int) {
  id = send_frames(team.admin, site.camera, [minute * 60]).text_at("frames.0.id")
  model.add_frame(SentFrame { site, minute, path: "/visits/{id}" })
}

fn expect_reported(reply: Reply, count: Int) {
  expect reply.status() == 200
  expect reply.int_at("reported") == count and reply.json_at("more") == "false"
}

fn take_step(edit model: Model, team: Team, step: Step) {
  [ann, bo, cy] = team.volunteers
  reviewers = [ann, bo, cy, team.expert, team.ranger, team.admin]
  match step {
    :vote(which, by, kind) => {
      reply = cast(reviewers[by], model.frame(which).path, kind.name)
      expect reply.status() == model.set_vote(which, by, kind)
    }
    :counted_vote(which, by, kind, count) => {
      reply = send_with_count(reviewers[by], model.frame(which).path, "vote", kind.name, count)
      expect reply.status() == model.with_count(which, count, it => it.set_vote(which, by, kind))
    }
    :three_vote(which, kind) => for by in 0..3 {
      take_step(edit model, team, :vote(which, by, kind))
    }
    :two_and_one_vote(which, pair, other) => for by, kind in [pair, pair, other] {
      take_step(edit model, team, :vote(which, by, kind))
    }
    :withdraw(which, by) => {
      reply = reviewers[by].delete("{model.frame(which).path}/vote")
      expect reply.status() == model.set_vote(which, by, none)
    }
    :pass(which, by) => {
      expect pass_on(reviewers[by], model.frame(which).path).status() == model.pass(which, by)
    }
    :five_pass(which) => for by in 0..5 { take_step(edit model, team, :pass(which, by)) }
    :ask(by, site, limit) => {
      expected = model.ask(paths(team.admin.get("/visits")), by, site, limit)
      body = json.object().put("limit", limit).put("area", site?.name)
      expect paths(ask_for_work(reviewers[by], body.finish())) == expected
    }
    :wait_six_minutes => {
      wait(6m)
      for edit visit in model.visits {
        for edit minutes in visit.held_for { minutes -= 6 }
      }
    }
    :rule(which, kind) => {
      reply = rule_on(team.expert, model.frame(which).path, kind.name)
      expect reply.status() == model.rule(which, kind)
    }
    :counted_rule(which, kind, count) => {
      reply = send_with_count(team.expert, model.frame(which).path, "ruling", kind.name, count)
      expect reply.status() == model.with_count(which, count, it => it.rule(which, kind))
    }
    :field_check(which, kind) => {
      reply = close_case(team.ranger, model.frame(which).path, kind.name)
      expect reply.status() == model.close(which, kind)
    }
    :delete(which) => {
      (reply, frames_before) = (team.admin.delete(model.frame(which).path), model.frames.size)
      expect reply.status() == model.delete(which)
      if reply.status() == 200 {
        expect reply.int_at("frames_deleted") == frames_before - model.frames.size
      }

      // Later steps need a visit to name.
      if model.frames.is_empty() { send_frame(edit model, team, :hills, 0) }
    }
    :list(site, kind) => {
      reply = team.expert.put("/areas/{site.name}/species/{kind.name}", "")
      expect reply.status() == model.list(site, kind)
    }
    :unlist(site, kind) => {
      reply = team.expert.delete("/areas/{site.name}/species/{kind.name}")
      expect reply.status() == model.unlist(site, kind)
    }
    :flip_sanctuary(site) => {
      is_sanctuary = flip(edit model.sanctuaries, site)
      reply = save_area(team.admin, site.name, is_sanctuary)
      expect_reported(reply, if is_sanctuary { model.report_recent([site]) } else { 0 })
    }
    :flip_predator(kind) => if kind.path.split('/').list() is [.., parent, _] {
      is_predator = flip(edit model.predators, kind)
      reply = save_taxon(team.expert, kind.name, parent, is_predator)
      expect_reported(reply, if is_predator { model.report_recent(Site.all) } else { 0 })
    }
    :send_frame(site, minute) => send_frame(edit model, team, site, minute)
    :send_recent_frame(site, minute) => send_frame(edit model, team, site, lately + minute)
    :crash => {
      kill()
      start([])
    }
  }

  model.note_what_is_listed()
}

fn column(page: Reply, field: Str) -> List<Text> {
  List.filled_by(page.int_at("items.size"), i => page.text_at("items.{i}.{field}"))
}

fn compare(model: Model, team: Team) {
  all = paths(team.admin.get("/visits"))
  expect all.size == model.visits.size
  expect paths(team.admin.get("/visits?stuck=true")) == all.filter(path => {
    visit = model.visits[model.position_of_path(path)]
    visit.passes() >= 5 and visit.wanted_but_for_passes() > 0
  })

  expect paths(team.admin.get("/visits?unlisted=true")) == all.filter(path => {
    visit = model.visits[model.position_of_path(path)]
    visit.closed_as is some(kind)
      and model.is_unlisted(visit.site, kind)
      and not model.is_possible_predator(kind)
  })

  for path in model.deleted { expect team.admin.get(path).status() == 404 }
  for frame in model.frames {
    (shown, expected) = (team.admin.get(frame.path), model.visits[model.position_of(frame)])
    expect expected.standings().has(standing(shown))
    expect shown.int_at("frame_count") == expected.minutes.size
    expect shown.int_at("passes") == expected.passes()
    expect shown.json_at("my_pass") == "{expected.passed[5]}"
    expect column(team.admin.get("{frame.path}/frames"), "image_url")
      == expected.minutes.sorted().map(minute => "https://img.example/{minute * 60}")

    status = shown.text_at("status")
    queue = column(team.admin.get("/visits?status={status}"), "id")
    expect queue.has(shown.text_at("id"))
    expect queue.size == model.visits.count(visit => visit.standings()[0].starts_with(status))
  }

  for site in Site.all {
    listed = model.listed.filter(it => it.0 == site).map(it => copy it.1.name)
    expect column(team.admin.get("/areas/{site.name}/species"), "taxon") == listed.sorted()
  }
}

// At the start, visits 0 and 1 are two minutes apart in the hills, and visit 2 is in the valley.
fn play(steps: [Step]) {
  with_network(team => {
    var model = Model {}
    for (site, minute) in [(Site.hills, 0), (:hills, 2), (:valley, 0)] {
      take_step(edit model, team, :send_frame(site, minute))
    }

    for step in steps {
      take_step(edit model, team, step)
      compare(model, team)
    }
  })
}

test "the server agrees with a plain model of reviewing" (steps: Steps) with scenarios {
  set_time_limit(120s)
  play([Step.send_recent_frame(:hills, 0), :send_recent_frame(:valley, 0)] + steps)
}

type Rounds = List<(Step, Reviewer, Limit)> where it.size <= 15

test "they agree on what's handed out after each step" (rounds: Rounds) with scenarios {
  set_time_limit(120s)
  more_visits = [Step.send_frame(:valley, 2), :send_frame(:hills, 4), :send_frame(:valley, 4)]
  play(more_visits + rounds.flat_map(((step, by, limit)) => [step, Step.ask(by, none, limit)]))
}

// Generated steps seldom line up as they do in the rest.

test "they agree as an animal goes on and off an area's list" with scenarios {
  play([
    :three_vote(0, :stoat),
    :three_vote(1, :mustelid),
    :list(:valley, :stoat),
    :list(:hills, :weasel),
    :list(:hills, :stoat),
    :unlist(:hills, :stoat),
    :withdraw(0, 4),
    :crash,
    :vote(0, 0, :stoat),
    :vote(1, 3, :mammal),
  ])
}

test "they agree on a visit with two unlisted animals, whichever is listed or taken off first"
    with scenarios {
  (first, second) = each((Kind.stoat, Kind.weasel), (:weasel, :stoat))
  play([
    :two_and_one_vote(0, :stoat, :weasel),
    :vote(0, 3, :weasel),
    :two_and_one_vote(1, first, :animal),
    :list(:hills, :mustelid),
    :list(:hills, first),
    :unlist(:hills, first),
    :list(:hills, second),
    :crash,
    :list(:hills, first),
  ])
}

test "they agree when a new sanctuary or predator catches up with old votes" with scenarios {
  play([
    :vote(0, 0, :stoat),
    :vote(0, 1, :weasel),
    :three_vote(1, :stoat),
    :three_vote(2, :bird),
    :flip_sanctuary(:hills),
    :withdraw(0, 4),
    :flip_predator(:mustelid),
    :vote(1, 3, :stoat),
    :flip_predator(:kiwi),
    :rule(2, :bat),
    :flip_sanctuary(:valley),
    :field_check(2, :bat),
  ])
}

test "they agree on which old and recent visits a new sanctuary or predator reports"
    with scenarios {
  kind = each(Kind.nothing, :animal, :mustelid, :stoat, :bird, :kiwi)
  mark = each(Step.flip_sanctuary(:hills), :flip_predator(:kiwi), :flip_predator(:bird))
  play([
    :send_recent_frame(:hills, 0),
    :send_recent_frame(:hills, 2),
    :send_recent_frame(:valley, 0),
    :vote(0, 0, kind),
    :vote(2, 0, kind),
    :two_and_one_vote(3, :nothing, kind),
    :rule(4, kind),
    :vote(5, 0, kind),
    mark,
  ])
}

test "they agree on whatever next happens to a predator that was seen before its sanctuary"
    with scenarios {
  seen = each(Step.three_vote(0, :stoat), :rule(0, :weasel))
  next = each(
    Step.vote(0, 3, :nothing),
    :withdraw(0, 0),
    :rule(0, :bat),
    :rule(1, :bat),
    :list(:hills, :stoat),
    :list(:hills, :kiwi),
  )

  play([seen, :flip_sanctuary(:hills), next])
}

test "they agree on a frame that arrives between two visits, whatever was said of them"
    with scenarios {
  said = each(Step.vote(0, 0, :kiwi), :rule(1, :kiwi), :withdraw(0, 0))
  play([said, :withdraw(0, 0), :send_frame(:hills, 1), :vote(3, 1, :bat), :send_frame(:hills, 3)])
}

test "they agree on the order of reports with and without votes, whichever areas are sanctuaries"
    with scenarios {
  site = each<Site?>(none, :hills, :valley)
  ask = Step.ask(5, site, each(2, 5))
  play([
    :send_frame(:valley, 2),
    :send_frame(:hills, 4),
    :send_frame(:valley, 4),
    :vote(1, 0, :kiwi),
    :vote(2, 0, :kiwi),
    :vote(3, 0, :stoat),
    :vote(5, 0, :stoat),
    :withdraw(5, 0),
    ask,
    :flip_sanctuary(:hills),
    ask,
    :flip_sanctuary(:valley),
    ask,
  ])
}

test "they agree on what ends a hold" with scenarios {
  next = each(
    Step.vote(0, 3, :kiwi),
    :withdraw(0, 3),
    :withdraw(0, 0),
    :pass(0, 3),
    :pass(0, 5),
    :ask(3, :valley, 1),
    :send_frame(:hills, 1),
    :wait_six_minutes,
    :crash,
  )

  play([
    :two_and_one_vote(0, :stoat, :mammal),
    :ask(3, :hills, 1),
    :wait_six_minutes,
    next,
    :ask(4, :hills, 1),
    :ask(5, :hills, 1),
  ])
}

test "they agree on which visits may be deleted, and on sending their frames again" with scenarios {
  said = each(
    Step.ask(0, :hills, 2),
    :five_pass(0),
    :three_vote(0, :kiwi),
    :vote(0, 0, :mammal),
    :rule(0, :stoat),
    :send_frame(:hills, 1),
  )

  mark = each(Step.flip_sanctuary(:hills), :flip_predator(:kiwi))
  play([said, mark, :delete(0), :send_frame(:hills, 1), :send_frame(:hills, 0), :ask(0, none, 5)])
}

test "they agree on a count from before a merge, whatever older vote is due a report"
    with scenarios {
  earlier = each(Step.ask(3, :hills, 2), :vote(0, 0, :stoat), :rule(0, :weasel))
  (kind, count) = (each(Kind.kiwi, :stoat), each(1, 3))
  next = each(Step.counted_vote(0, 3, kind, count), :counted_rule(0, kind, count))
  play([:send_frame(:hills, 1), earlier, :flip_sanctuary(:hills), next, :ask(4, :hills, 1)])
}

test "they agree on which closed cases are unlisted, as lists and predators change" with scenarios {
  next = each(
    Step.list(:valley, :kiwi),
    :list(:valley, :bird),
    :list(:hills, :kiwi),
    :flip_predator(:kiwi),
    :flip_predator(:mustelid),
    :flip_sanctuary(:valley),
  )

  play([:vote(2, 0, :animal), :field_check(2, each(Kind.all)), next, :unlist(:valley, :kiwi)])
}
