// How one visit may change. `State.rules` gives each of these its wording, and has it proved.
part of state

type VisitRule =
  | visits_stay
  | reviews_are_marked
  | only_own_vote
  | votes_are_counted
  | unlisted_animals_wait
  | only_experts_decide
  | labels_are_real
  | reports_stay
  | predators_are_reported
  | only_rangers_close
  | only_reports_close
  | closed_stay
  | holds_are_wanted
  | work_is_no_review
  | only_own_work

inline fn keeps(rule: VisitRule, before: State, after: State, tx: Tx) -> Bool {
  (predators, rank) = (after.predators(), access.rank_in(tx))
  after.visits.all_changes(before.visits, (_, was, now) => {
    rule.allows(was, now, after, predators, rank, tx)
  })
}

// `predators` is `after.predators()` and `rank` is `access.rank_in(tx)`, which take too long to
// look up again for each visit.
inline fn VisitRule.allows(
  self,
  was: Visit?,
  now: Visit?,
  after: State,
  predators: [Label],
  rank: Int,
  tx: Tx,
) -> Bool {
  earlier = review_of(was)
  review = review_of(now)

  // A deleted visit takes its votes and its ruling with it. The rules on reports make no exception.
  is_deleted = now is none and is_admin_rank(rank)
  match self {
    :visits_stay => {
      visit = now else return true
      after.cameras.get(visit.camera)?.area == visit.area
        and (was is none or was?.camera == visit.camera)
    }

    // This mark is what keeps frames out of a reviewed visit.
    :reviews_are_marked =>
      is_deleted or review.has_begun or (review == unreviewed and not earlier.has_begun)
    :only_own_vote =>
      is_deleted or (keeps_votes(was, now, tx.user_id) and keeps_votes(now, was, tx.user_id))

    // Votes that haven't changed aren't counted again.
    :votes_are_counted => (earlier.votes == review.votes and earlier.consensus == review.consensus)
      or review.consensus == consensus.of(review.votes.values())

    // This looks only at reviews that change, so taking an animal off a list unsettles no visit.
    :unlisted_animals_wait => {
      visit = now else return true
      status = review.status()
      if status is not :settled | :new_to_area { return true }
      if earlier.status() == status and earlier == review { return true }
      (status == :new_to_area) == after.has_unlisted(visit)
    }
    :only_experts_decide =>
      is_deleted or review.ruling == earlier.ruling or rank == Role.expert.rank

    // A stoat with any other path wouldn't be recognized as a predator.
    :labels_are_real => after.is_old_or_in_tree(
      earlier.votes.get(tx.user_id),
      review.votes.get(tx.user_id),
    ) and after.is_old_or_in_tree(earlier.ruling?.label, review.ruling?.label)
    :reports_stay => earlier.report is none or earlier.report == review.report
    :predators_are_reported => {
      area = (now?.area else was?.area) else return true
      review.report is not none
        or earlier == review
        or not after.either_needs_ranger(area, predators, earlier, review)
    }
    :only_rangers_close => review.field_check == earlier.field_check or rank == Role.ranger.rank

    // Otherwise a field check could take a dispute or a new animal away from the experts.
    :only_reports_close => review.field_check is none or review.report is not none
    :closed_stay => earlier.field_check is none
    :holds_are_wanted => {
      visit = now else return true
      visit.holds.all((member, ends_at) => {
        (was is some(it) and it.holds.get(member) == ends_at)
          or (member == tx.user_id
            and ends_at == tx.now + hold_time
            and visit.can_go_to(member, tx.now))
      })
    }
    :work_is_no_review => {
      visit = now else return true
      before = was else return visit.passes.is_empty() and visit.holds.is_empty()
      not gains_work(before, visit, tx.user_id) or earlier == review
    }
    :only_own_work => {
      before = was else return true
      visit = now else return true
      if before.frame_count != visit.frame_count {
        return visit.passes.is_empty() and visit.holds.is_empty()
      }

      keeps_work(before, visit, tx.user_id, tx.now)
    }
  }
}

const unreviewed = Review {}

// A visit that doesn't exist yet, or no longer does, counts as unreviewed.
fn review_of(visit: Visit?) -> read Review {
  if visit is some(it) { it.review } else { unreviewed }
}

fn State.is_old_or_in_tree(self, was: Label?, now: Label?) -> Bool {
  label = now else return true
  was == label or @label(label.id()) == label
}

// The claim holds this to the rows, so a slip in a lookup can't blind the rule along with the
// routes.
fn State.either_needs_ranger(
  self,
  area_id: Str,
  predators: [Label],
  was: Review,
  now: Review,
) -> Bool {
  claim if predators == @predators() {
    result
      == (@is_sanctuary(area_id)
        and (@names_possible_predator_spec(was) or @names_possible_predator_spec(now)))
  }

  if @areas.get(area_id)?.is_sanctuary != true { return false }
  names_possible_predator(was, predators) or names_possible_predator(now, predators)
}

fn names_possible_predator(review: Review, predators: [Label]) -> Bool {
  (review.ruling is some(ruling) and ruling.label.is_possible_predator(predators))
    or review.votes.any((_, label) => label.is_possible_predator(predators))
}

// Whether each vote in one version of a visit is also in the other, apart from one reviewer's.
fn keeps_votes(one: Visit?, other: Visit?, reviewer: Str) -> Bool {
  visit = one else return true
  visit.review.votes.all((id, label) => {
    id == reviewer or (other is some(it) and it.review.votes.get(id) == label)
  })
}

// Whether the member has a pass or a hold that they didn't have before.
fn gains_work(was: Visit, now: Visit, member: Str) -> Bool {
  (now.passes.has(member) and not was.passes.has(member))
    or (now.holds.has(member) and now.holds.get(member) != was.holds.get(member))
}

// Whether everyone but this member has the same pass, and still has any hold that hasn't run out.
fn keeps_work(was: Visit, now: Visit, member: Str, at: Moment) -> Bool {
  was.passes.all(id => id == member or now.passes.has(id))
    and now.passes.all(id => id == member or was.passes.has(id))
    and was.holds.all(
      (id, ends_at) => id == member or ends_at <= at or now.holds.get(id) == ends_at
    )
}
