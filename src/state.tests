// These break each rule in state_rules.stet and visit_rules.stet on purpose. The routes never do,
// so no other test would notice if a rule were weakened or removed.
import server/members
import ./consensus { Consensus }
import ./review { Ruling }
import ./samples { add_frame, change_review, close, now, sample_state, vote }
import ./small_tree { Kind }

const unlisted =
  "an agreed visit waits exactly if two votes name an unlisted animal within its label"

const unreported = "a vote or ruling for a possible predator in a sanctuary raises a report"

// Returns the name of the rule that stops Bo from making this edit in that role, or else "".
fn broken_by(role: Role, make_edit: fn(edit State)) -> Text {
  broken_from(sample_state(), role, make_edit)
}

fn broken_from(before: State, role: Role, make_edit: fn(edit State)) -> Text {
  var after = copy before, tx = saved_state.fake_tx("bo", now, role.rank)
  make_edit(edit after)
  saved_state.run_rules(before, after, edit tx)
  if tx.broken_rule is some(rule) { "{rule.text()}" } else { "" }
}

test "the rules go by the role that a member has now, and not the one that they signed in with" {
  var after = sample_state(), tx = saved_state.fake_tx("", now, Role.ranger.rank)
  volunteer = members.add_account(edit tx, "rua", members.no_password(), database)
  saved_state.act_as(edit tx, volunteer.id)
  close(edit after, "reported")
  saved_state.run_rules(sample_state(), after, edit tx)
  expect tx.broken_rule is some(rule) and "{rule.text()}" == "only a ranger can close a case"
}

test "areas, cameras and taxa stay where they are" {
  expect broken_by(:admin, state => state.areas.remove("island")) == "an area is never removed"
  expect broken_by(:admin, state => state.cameras.put("fence", Camera {
    name: "Fence",
    area: "island",
  })) == "a camera stays in the area that it was added to"

  expect broken_by(:admin, state => state.taxa.remove("kea")) == "a taxon is never moved or removed"
}

test "only an admin ends a sanctuary, and only they or an expert unmark a predator" {
  role = each(Role.all)
  unmapped = if role is :admin | :head_admin {
    ""
  } else {
    "only an admin can add or edit an area or a camera"
  }

  expect broken_by(role, state => {
    _ = state.areas.update("valley", area => { area.is_sanctuary = false })
  }) == unmapped

  jetty = Camera { name: "Jetty", area: "island" }
  expect broken_by(role, state => state.cameras.put("jetty", jetty)) == unmapped

  expect broken_by(role, state => {
    _ = state.taxa.update("mustelid", taxon => { taxon.is_predator = false })
  })
    == if role is :expert | :admin | :head_admin {
      ""
    } else {
      "only an expert or an admin can edit a taxon"
    }
}

test "a visit can't be moved out of its sanctuary" {
  rule = "a visit stays with its camera, in that camera's area"
  expect broken_by(:admin, state => {
    _ = state.visits.update("voted", visit => { visit.area = "island" })
  }) == rule

  expect broken_by(:admin, state => {
    state.cameras.put("jetty", Camera { name: "Jetty", area: "island" })
    _ = state.visits.update("voted", visit => {
      visit.camera = "jetty"
      visit.area = "island"
    })
  }) == rule
}

test "a predator can't be hidden by giving it the wrong path" {
  polecat = Taxon { name: "Polecat", ancestors: ["animal", "mustelid"], is_predator: false }
  expect broken_by(:expert, state => state.taxa.put("polecat", polecat))
    == "a taxon has its parent's path"

  rule = "a vote or ruling has a label from the tree"
  label = Label { path: ["animal", "stoat"] }
  ruling = Ruling { by: "bo", at: now, label, note: "" }
  expect broken_by(
    :expert,
    state => change_review(edit state, "voted", review => review.votes["bo"] = label),
  ) == rule
  expect broken_by(
    :expert,
    state => change_review(edit state, "voted", review => review.ruling = ruling),
  ) == rule
}

test "frames stay in their visits, and a reviewed visit takes no more" {
  expect broken_by(:uploader, state => add_frame(edit state, "new", "fresh")) == ""
  expect broken_by(:uploader, state => add_frame(edit state, "new", "voted"))
    == "no frame moves into or out of a reviewed visit"
  expect broken_by(:admin, state => state.frames.remove("fresh"))
    == "a frame stays in one of its camera's visits, or goes with its own"
  expect broken_by(:admin, state => state.visits.remove("fresh"))
    == "a visit counts the frames that are in it"
}

test "a reviewed visit can't pass for one that may take frames" {
  rule = "a reviewed visit is marked so for good"
  expect broken_by(
    :admin,
    state => change_review(edit state, "voted", review => review.has_begun = false),
  ) == rule
  expect broken_by(
    :admin,
    state => change_review(edit state, "voted", review => review = Review {}),
  ) == rule
  expect broken_by(:volunteer, state => {
    change_review(edit state, "fresh", review => review.votes["bo"] = Kind.kiwi.label())
  }) == rule
}

test "a reviewer can change only their own vote" {
  rule = "a reviewer can change only their own vote"
  expect broken_by(:volunteer, state => vote(edit state, "voted", "bo", :bat)) == ""
  expect broken_by(:admin, state => vote(edit state, "voted", "ann", :bat)) == rule
  expect broken_by(:admin, state => vote(edit state, "voted", "cy", :bat)) == rule
  expect broken_by(
    :admin,
    state => change_review(edit state, "voted", review => review.votes.clear()),
  ) == rule
}

test "a vote or ruling for a possible predator in a sanctuary raises a report" {
  kind = each(Kind.all)
  expected = if kind is :animal | :mammal | :mustelid | :stoat | :weasel { unreported } else { "" }
  expect broken_by(:volunteer, state => vote(edit state, "voted", "bo", kind)) == ""
  expect broken_by(
    :volunteer,
    state => change_review(edit state, "voted", review => review.votes["bo"] = kind.label()),
  ) == expected

  ruling = Ruling { by: "bo", at: now, label: kind.label(), note: "" }
  expect broken_by(
    :expert,
    state => change_review(edit state, "voted", review => review.ruling = ruling),
  ) == expected
}

test "a vote from before its label was a predator can't be outvoted or withdrawn unreported" {
  var before = sample_state()
  vote(edit before, "fresh", "bo", :kiwi)
  expect before.taxa.update("brown-kiwi", taxon => { taxon.is_predator = true })

  expect broken_from(before, :volunteer, state => vote(edit state, "voted", "bo", :nothing)) == ""
  expect broken_from(before, :volunteer, state => {
    change_review(edit state, "voted", review => review.votes["bo"] = Kind.nothing.label())
  }) == unreported

  expect broken_from(before, :volunteer, state => {
    change_review(edit state, "fresh", review => review.votes.clear())
  }) == unreported
}

// The sample, where three people have voted on "fresh". The last of them is Bo.
fn sample_with_votes(kinds: [Kind; 3]) -> State {
  var state = sample_state()
  for i, reviewer in ["ann", "cy", "bo"] { vote(edit state, "fresh", reviewer, kinds[i]) }
  state
}

test "nobody takes a dispute from the experts, except by a vote that ends it" {
  rule = "a visit shows what its current votes add up to"
  disputed = sample_with_votes([:nothing, :nothing, :kiwi])
  (role, consensus) = (each(Role.all), each(Consensus.undecided, :agreed(Kind.nothing.label())))
  expect broken_from(disputed, role, state => {
    change_review(edit state, "fresh", review => review.consensus = consensus)
  }) == rule

  expect broken_from(disputed, role, state => vote(edit state, "fresh", "bo", :nothing)) == ""
}

test "a visit can't stay settled once a vote puts it in dispute" {
  settled = sample_with_votes([:nothing, :nothing, :nothing])
  expect broken_from(settled, :volunteer, state => vote(edit state, "fresh", "bo", :kiwi)) == ""
  expect broken_from(settled, :volunteer, state => {
    change_review(edit state, "fresh", review => review.votes["bo"] = Kind.kiwi.label())
  }) == "a visit shows what its current votes add up to"
}

fn list(edit state: State, area: Str, kind: Kind) {
  state.listings.put((area, kind.name), Listing { label: kind.label(), by: "bo", at: now })
}

test "a waiting visit is settled only by listing something within its label, in its own area" {
  waiting = sample_with_votes([:bird, :bird, :bird])
  (area, kind) = (each("valley", "island"), each(Kind.all))
  expect broken_from(waiting, :expert, state => {
    list(edit state, area, kind)
    change_review(edit state, "fresh", review => review.is_news = false)
  }) == if area == "valley" and kind is :bird | :kiwi { "" } else { unlisted }
}

test "a visit can't settle at a group while two votes name an unlisted animal within it" {
  waiting = sample_with_votes([:kiwi, :kiwi, :bird])
  kind = each(Kind.bird, :kiwi)
  expect broken_from(waiting, :expert, state => {
    list(edit state, "valley", kind)
    change_review(edit state, "fresh", review => review.is_news = false)
  }) == if kind == :kiwi { "" } else { unlisted }
}

test "a visit with an old vote or ruling for a predator can't change in any way unreported" {
  var before = sample_with_votes([:bird, :bird, :bird])
  ruling = Ruling { by: "bo", at: now, label: Kind.kiwi.label(), note: "" }
  vote(edit before, "voted", "ann", :nothing)
  change_review(edit before, "voted", review => review.ruling = ruling)
  expect before.taxa.update("kiwi", taxon => { taxon.is_predator = true })

  expect broken_from(before, :expert, state => {
    list(edit state, "valley", :kiwi)
    change_review(edit state, "fresh", review => review.is_news = false)
  }) == unreported

  expect broken_from(before, :expert, state => {
    change_review(edit state, "voted", review => review.ruling = none)
  }) == unreported

  expect broken_from(before, :volunteer, state => {
    change_review(edit state, "voted", review => review.votes["bo"] = Kind.nothing.label())
  }) == unreported
}

test "one animal can't be listed under another's name" {
  stoat = Listing { label: Kind.stoat.label(), by: "bo", at: now }
  expect broken_by(:expert, state => state.listings.put(("valley", "kiwi"), stoat))
    == "a listing has its taxon's label"
}

test "a visit has to match its area's list only when its review changes" {
  var settled = sample_state()
  list(edit settled, "valley", :kiwi)
  for reviewer in ["cy", "di"] { vote(edit settled, "voted", reviewer, :kiwi) }
  expect broken_from(settled, :expert, state => {
    change_review(edit state, "voted", review => review.is_news = true)
  }) == unlisted

  expect broken_from(settled, :expert, state => state.listings.remove(("valley", "kiwi"))) == ""
  expect broken_from(settled, :expert, state => {
    state.listings.remove(("valley", "kiwi"))
    change_review(edit state, "voted", review => review.votes["bo"] = Kind.kiwi.label())
  }) == unlisted
}

test "only a ranger ends a report, and then for good" {
  expect broken_by(:ranger, state => close(edit state, "reported")) == ""
  expect broken_by(:ranger, state => close(edit state, "voted"))
    == "only a reported visit can be closed"
  for role in [Role.volunteer, :uploader, :expert, :admin, :head_admin] {
    expect broken_by(role, state => close(edit state, "reported"))
      == "only a ranger can close a case"
  }

  expect broken_by(
    :ranger,
    state => change_review(edit state, "reported", review => review.report = none),
  ) == "a predator report is never changed or removed"
  expect broken_by(
    :ranger,
    state => change_review(edit state, "closed", review => review.field_check = none),
  ) == "a closed case never changes"
}

test "only an expert rules on a visit or lists an animal" {
  ruling = Ruling { by: "bo", at: now, label: Kind.kiwi.label(), note: "" }
  listing = Listing { label: Kind.kiwi.label(), by: "bo", at: now }
  for role in Role.all {
    ruled =
      broken_by(role, state => change_review(edit state, "voted", review => review.ruling = ruling))
    expect ruled == if role == :expert { "" } else { "only an expert can rule on a visit" }
    listed = broken_by(role, state => state.listings.put(("valley", "kiwi"), listing))
    expect listed == if role == :expert { "" } else { "only an expert can edit an area's list" }
  }
}

// ## Passes and holds

fn change_visit(edit state: State, visit: Str, make_edit: fn(edit Visit)) {
  expect state.visits.update(visit, it => make_edit(edit it))
}

// Returns the rule that stops Bo from making this edit to "voted", which these others hold.
fn broken_while_held(holders: [Str], since: Moment, make_edit: fn(edit Visit)) -> Text {
  var before = sample_state()
  for holder in holders {
    change_visit(edit before, "voted", visit => visit.hold(holder, since))
  }

  broken_from(before, :volunteer, state => change_visit(edit state, "voted", make_edit))
}

test "nobody takes a hold while others hold the visit for all the votes that it wants" {
  rule = "a member takes a hold only on a visit that wants their vote"
  expect broken_while_held(["cy"], now, visit => visit.hold("bo", now)) == ""
  expect broken_while_held(["cy", "di"], now, visit => visit.hold("bo", now)) == rule
  expect broken_while_held(["cy", "di"], now - 10m, visit => visit.hold("bo", now)) == ""
  expect broken_while_held([], now, visit => visit.hold("cy", now)) == rule
  expect broken_while_held([], now, visit => visit.hold("bo", now + 1ms)) == rule
  expect broken_while_held([], now, visit => {
    visit.pass("bo")
    visit.hold("bo", now)
  }) == rule
}

test "a pass or a hold can't come with a change to the review" {
  is_pass = each(true, false)
  expect broken_by(:volunteer, state => {
    change_visit(edit state, "fresh", visit => {
      if is_pass { visit.pass("bo") } else { visit.hold("bo", now) }
      visit.review.has_begun = true
    })
  }) == "a pass or a hold leaves the review as it was"
}

test "only a new frame clears another member's pass or hold, and it has to" {
  rule = "a new frame clears all passes and holds, and nothing else changes another's"
  var before = sample_state()
  change_visit(edit before, "fresh", visit => {
    visit.pass("cy")
    visit.hold("di", now)
  })

  (has_frame, clears_passes, clears_holds) =
    (each(true, false), each(true, false), each(true, false))
  expect broken_from(before, :admin, state => {
    if has_frame { add_frame(edit state, "new", "fresh") }
    if clears_passes {
      change_visit(edit state, "fresh", visit => visit.passes.clear())
    }

    if clears_holds {
      change_visit(edit state, "fresh", visit => visit.holds.clear())
    }
  }) == if clears_passes == has_frame and clears_holds == has_frame { "" } else { rule }

  expect broken_by(:admin, state => change_visit(edit state, "fresh", visit => visit.pass("cy")))
    == rule
}

// ## Deleting

// Each of the sample's visits has one frame, with the same id.
fn delete(edit state: State, visit: Str) {
  state.frames.remove(visit)
  state.visits.remove(visit)
}

test "only an admin deletes a visit, and its votes and ruling go with it" {
  var before = sample_state()
  ruling = Ruling { by: "eva", at: now, label: Kind.kiwi.label(), note: "" }
  change_review(edit before, "voted", review => review.ruling = ruling)
  (role, visit) = (each(Role.all), each("fresh", "voted"))
  expect broken_from(before, role, state => delete(edit state, visit))
    == if role is :admin | :head_admin { "" } else { "only an admin can delete a frame" }
}

test "a visit is deleted whole or not at all" {
  var before = sample_state()
  add_frame(edit before, "second", "voted")
  expect broken_from(before, :admin, state => delete(edit state, "voted"))
    == "a visit counts the frames that are in it"

  expect broken_from(before, :admin, state => {
    state.frames.remove("second")
    change_visit(edit state, "voted", visit => { visit.frame_count -= 1 })
  }) == "a frame stays in one of its camera's visits, or goes with its own"

  expect broken_from(before, :admin, state => {
    state.frames.remove("second")
    add_frame(edit state, "second", "fresh")
    delete(edit state, "voted")
  }) == "no frame moves into or out of a reviewed visit"
}

test "not even an admin deletes a report, a closed case or a vote that's due a report" {
  (role, visit) = (each(Role.admin, :head_admin), each("reported", "closed"))
  expect broken_by(role, state => delete(edit state, visit))
    == "a predator report is never changed or removed"

  var before = sample_state()
  expect before.taxa.update("kiwi", taxon => { taxon.is_predator = true })
  expect broken_from(before, role, state => delete(edit state, "voted")) == unreported
}
