// How a visit may change. Each rule is two functions, side by side. `enforce_x` has its wording and
// says whether it's proved, as state_rules.stet explains, and `x` is its test of one visit.
//
// They can't be one function. The tests have to share a pass over the changed visits, which takes a
// closure, and the prover doesn't allow a `proved require` in a closure.
part of state

// A new rule goes in both of these lists.
fn rules_on_visits(before: State, after: State, rank: Int, edit tx: Tx) {
  // Each pass over the changed visits compares all of their votes, and one change may settle
  // thousands. So one pass tries every test, and they're tried singly only to name a broken rule.
  are_all_kept = all_visit_changes(before, after, rank, tx, change => {
    visits_stay(change)
      and reviews_are_marked(change)
      and only_own_vote(change)
      and votes_are_counted(change)
      and unlisted_animals_wait(change)
      and only_experts_decide(change)
      and labels_are_real(change)
      and reports_stay(change)
      and predators_are_reported(change)
      and only_rangers_close(change)
      and only_reports_close(change)
      and closed_cases_stay(change)
      and holds_are_wanted(change)
      and work_is_no_review(change)
      and only_own_work(change)
  })

  changes = VisitChanges { before, after, rank, are_all_kept }
  enforce_visits_stay(changes, edit tx)
  enforce_reviews_are_marked(changes, edit tx)
  enforce_only_own_vote(changes, edit tx)
  enforce_votes_are_counted(changes, edit tx)
  enforce_unlisted_animals_wait(changes, edit tx)
  enforce_only_experts_decide(changes, edit tx)
  enforce_labels_are_real(changes, edit tx)
  enforce_reports_stay(changes, edit tx)
  enforce_predators_are_reported(changes, edit tx)
  enforce_only_rangers_close(changes, edit tx)
  enforce_only_reports_close(changes, edit tx)
  enforce_closed_cases_stay(changes, edit tx)
  enforce_holds_are_wanted(changes, edit tx)
  enforce_work_is_no_review(changes, edit tx)
  enforce_only_own_work(changes, edit tx)

  // This has to stay here. A function hands the proofs above on to the routes only if it has a
  // `proved require` of its own.
  if not tx.skips_proof {
    proved require if before.is_valid() { after.has_valid_visits() }
  }
}

data VisitChanges { before: read State, after: read State, rank: Int, are_all_kept: Bool }

inline fn VisitChanges.all(self, tx: Tx, allows: fn(VisitChange) -> Bool) -> Bool {
  @are_all_kept or all_visit_changes(@before, @after, @rank, tx, allows)
}

// A visit that was added, edited or removed. `member` made the change, at `now`, and has `rank`.
// `predators` is `after.predators()`, which takes too long to look up again for each visit.
data VisitChange {
  old_visit: read Visit?,
  new_visit: read Visit?,
  old_review: read Review,
  new_review: read Review,
  after: read State,
  predators: [Label],
  member: Str,
  rank: Int,
  now: Moment,
}

inline fn all_visit_changes(
  before: State,
  after: State,
  rank: Int,
  tx: Tx,
  allows: fn(VisitChange) -> Bool,
) -> Bool {
  predators = after.predators()
  after.visits.all_changes(before.visits, (_, old_visit, new_visit) => {
    allows(VisitChange {
      old_visit,
      new_visit,
      old_review: review_of(old_visit),
      new_review: review_of(new_visit),
      after,
      predators,
      member: tx.user_id,
      rank,
      now: tx.now,
    })
  })
}

const unreviewed = Review {}

// A visit that doesn't exist yet, or no longer does, counts as unreviewed.
fn review_of(visit: Visit?) -> read Review {
  if visit is some(it) { it.review } else { unreviewed }
}

// An admin's deletion takes the visit's votes and its ruling with it.
fn VisitChange.is_deletion(self) -> Bool { @new_visit is none and is_admin_rank(@rank) }

// ## Cameras and frames

fn enforce_visits_stay(changes: VisitChanges, edit tx: Tx) {
  holds = changes.all(tx, visits_stay)
  tx.guard_rule("a visit stays with its camera, in that camera's area", holds)
  if not tx.skips_proof {
    proved require if changes.before.is_valid() { holds }
  }
}

fn visits_stay(change: VisitChange) -> Bool {
  visit = change.new_visit else return true
  change.after.cameras.get(visit.camera)?.area == visit.area
    and (change.old_visit is none or change.old_visit?.camera == visit.camera)
}

// This mark is what keeps frames out of a reviewed visit.
fn enforce_reviews_are_marked(changes: VisitChanges, edit tx: Tx) {
  holds = changes.all(tx, reviews_are_marked)
  tx.guard_rule("a reviewed visit is marked so for good", holds)
  if not tx.skips_proof {
    proved require if changes.before.is_valid() { holds }
  }
}

fn reviews_are_marked(change: VisitChange) -> Bool {
  change.is_deletion()
    or change.new_review.has_begun
    or (change.new_review == unreviewed and not change.old_review.has_begun)
}

// ## Votes and rulings

fn enforce_only_own_vote(changes: VisitChanges, edit tx: Tx) {
  holds = changes.all(tx, only_own_vote)
  is_kept = tx.keeps_rule("a reviewer can change only their own vote", holds)
  proved require is_kept
}

fn only_own_vote(change: VisitChange) -> Bool {
  change.is_deletion()
    or (keeps_votes(change.old_visit, change.new_visit, change.member)
      and keeps_votes(change.new_visit, change.old_visit, change.member))
}

// Whether each vote in one version of a visit is also in the other, apart from one reviewer's.
fn keeps_votes(one: Visit?, other: Visit?, reviewer: Str) -> Bool {
  visit = one else return true
  visit.review.votes.all((id, label) => {
    id == reviewer or (other is some(it) and it.review.votes.get(id) == label)
  })
}

fn enforce_votes_are_counted(changes: VisitChanges, edit tx: Tx) {
  holds = changes.all(tx, votes_are_counted)
  is_kept = tx.keeps_rule("a visit shows what its current votes add up to", holds)
  proved require is_kept
}

fn votes_are_counted(change: VisitChange) -> Bool {
  VisitChange { old_review, new_review, .. } = change

  // Votes that haven't changed aren't counted again.
  (old_review.votes == new_review.votes and old_review.consensus == new_review.consensus)
    or new_review.consensus == consensus.of(new_review.votes.values())
}

// This looks only at reviews that change, so taking an animal off a list unsettles no visit.
fn enforce_unlisted_animals_wait(changes: VisitChanges, edit tx: Tx) {
  holds = changes.all(tx, unlisted_animals_wait)
  is_kept = tx.keeps_rule(
    "an agreed visit waits exactly if two votes name an unlisted animal within its label",
    holds,
  )
  proved require is_kept
}

fn unlisted_animals_wait(change: VisitChange) -> Bool {
  visit = change.new_visit else return true
  status = change.new_review.status()
  if status is not :settled | :new_to_area { return true }
  if change.old_review.status() == status and change.old_review == change.new_review { return true }
  (status == :new_to_area) == change.after.has_unlisted(visit)
}

fn enforce_only_experts_decide(changes: VisitChanges, edit tx: Tx) {
  holds = changes.all(tx, only_experts_decide)
  is_kept = tx.keeps_rule("only an expert can rule on a visit", holds)
  proved require is_kept
}

fn only_experts_decide(change: VisitChange) -> Bool {
  change.is_deletion()
    or change.new_review.ruling == change.old_review.ruling
    or change.rank == Role.expert.rank
}

// A stoat with any other path wouldn't be recognized as a predator.
fn enforce_labels_are_real(changes: VisitChanges, edit tx: Tx) {
  holds = changes.all(tx, labels_are_real)
  is_kept = tx.keeps_rule("a vote or ruling has a label from the tree", holds)
  proved require is_kept
}

fn labels_are_real(change: VisitChange) -> Bool {
  VisitChange { old_review, new_review, after, member, .. } = change
  after.is_old_or_in_tree(old_review.votes.get(member), new_review.votes.get(member))
    and after.is_old_or_in_tree(old_review.ruling?.label, new_review.ruling?.label)
}

fn State.is_old_or_in_tree(self, old_label: Label?, new_label: Label?) -> Bool {
  label = new_label else return true
  old_label == label or @label(label.id()) == label
}

// ## Reports and field checks
// None of these makes an exception for a deletion.

fn enforce_reports_stay(changes: VisitChanges, edit tx: Tx) {
  holds = changes.all(tx, reports_stay)
  is_kept = tx.keeps_rule("a predator report is never changed or removed", holds)
  proved require is_kept
}

fn reports_stay(change: VisitChange) -> Bool {
  change.old_review.report is none or change.old_review.report == change.new_review.report
}

fn enforce_predators_are_reported(changes: VisitChanges, edit tx: Tx) {
  holds = changes.all(tx, predators_are_reported)
  is_kept =
    tx.keeps_rule("a vote or ruling for a possible predator in a sanctuary raises a report", holds)
  proved require is_kept
}

fn predators_are_reported(change: VisitChange) -> Bool {
  VisitChange { old_review, new_review, after, predators, .. } = change
  area = (change.new_visit?.area else change.old_visit?.area) else return true
  new_review.report is not none
    or old_review == new_review
    or not after.either_needs_ranger(area, predators, old_review, new_review)
}

// The claim holds this to the rows, so a slip in a lookup can't blind the rule along with the
// routes.
fn State.either_needs_ranger(
  self,
  area_id: Str,
  predators: [Label],
  old_review: Review,
  new_review: Review,
) -> Bool {
  claim if predators == @predators() {
    result
      == (@is_sanctuary(area_id)
        and (@names_possible_predator_spec(old_review)
          or @names_possible_predator_spec(new_review)))
  }

  if @areas.get(area_id)?.is_sanctuary != true { return false }
  names_possible_predator(old_review, predators) or names_possible_predator(new_review, predators)
}

fn names_possible_predator(review: Review, predators: [Label]) -> Bool {
  (review.ruling is some(ruling) and ruling.label.is_possible_predator(predators))
    or review.votes.any((_, label) => label.is_possible_predator(predators))
}

fn enforce_only_rangers_close(changes: VisitChanges, edit tx: Tx) {
  holds = changes.all(tx, only_rangers_close)
  is_kept = tx.keeps_rule("only a ranger can close a case", holds)
  proved require is_kept
}

fn only_rangers_close(change: VisitChange) -> Bool {
  change.new_review.field_check == change.old_review.field_check or change.rank == Role.ranger.rank
}

// Otherwise a field check could take a dispute or an unlisted animal away from the experts.
fn enforce_only_reports_close(changes: VisitChanges, edit tx: Tx) {
  holds = changes.all(tx, only_reports_close)
  is_kept = tx.keeps_rule("only a reported visit can be closed", holds)
  proved require is_kept
}

fn only_reports_close(change: VisitChange) -> Bool {
  change.new_review.field_check is none or change.new_review.report is not none
}

fn enforce_closed_cases_stay(changes: VisitChanges, edit tx: Tx) {
  holds = changes.all(tx, closed_cases_stay)
  is_kept = tx.keeps_rule("a closed case never changes", holds)
  proved require is_kept
}

fn closed_cases_stay(change: VisitChange) -> Bool { change.old_review.field_check is none }

// ## Passes and holds

fn enforce_holds_are_wanted(changes: VisitChanges, edit tx: Tx) {
  holds = changes.all(tx, holds_are_wanted)
  is_kept = tx.keeps_rule("a member takes a hold only on a visit that wants their vote", holds)
  proved require is_kept
}

fn holds_are_wanted(change: VisitChange) -> Bool {
  visit = change.new_visit else return true
  visit.holds.all((holder, ends_at) => {
    (change.old_visit is some(it) and it.holds.get(holder) == ends_at)
      or (holder == change.member
        and ends_at == change.now + hold_time
        and visit.can_go_to(holder, change.now))
  })
}

fn enforce_work_is_no_review(changes: VisitChanges, edit tx: Tx) {
  holds = changes.all(tx, work_is_no_review)
  is_kept = tx.keeps_rule("a pass or a hold leaves the review as it was", holds)
  proved require is_kept
}

fn work_is_no_review(change: VisitChange) -> Bool {
  new_visit = change.new_visit else return true
  old_visit =
    change.old_visit else return new_visit.passes.is_empty() and new_visit.holds.is_empty()
  not gains_work(old_visit, new_visit, change.member) or change.old_review == change.new_review
}

// Whether the member has a pass or a hold that they didn't have before.
fn gains_work(old_visit: Visit, new_visit: Visit, member: Str) -> Bool {
  (new_visit.passes.has(member) and not old_visit.passes.has(member))
    or (new_visit.holds.has(member) and new_visit.holds.get(member) != old_visit.holds.get(member))
}

// This isn't proved.
fn enforce_only_own_work(changes: VisitChanges, edit tx: Tx) {
  holds = changes.all(tx, only_own_work)
  tx.guard_rule(
    "a new frame clears all passes and holds, and nothing else changes another's",
    holds,
  )
}

fn only_own_work(change: VisitChange) -> Bool {
  old_visit = change.old_visit else return true
  new_visit = change.new_visit else return true
  if old_visit.frame_count != new_visit.frame_count {
    return new_visit.passes.is_empty() and new_visit.holds.is_empty()
  }

  keeps_work(old_visit, new_visit, change.member, change.now)
}

// Whether everyone but this member has the same pass, and still has any hold that hasn't run out.
fn keeps_work(old_visit: Visit, new_visit: Visit, member: Str, now: Moment) -> Bool {
  old_visit.passes.all(id => id == member or new_visit.passes.has(id))
    and new_visit.passes.all(id => id == member or old_visit.passes.has(id))
    and old_visit.holds.all(
      (id, ends_at) => id == member or ends_at <= now or new_visit.holds.get(id) == ends_at
    )
}
