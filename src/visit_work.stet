// Whether a visit wants votes, and who has passed or holds it. Passes and holds are kept out of its
// review, so they can't change what the visit shows.
part of state

// This keeps a visit quick to save.
const max_passes = 100

const passes_to_give_up = 5
const hold_time = 10m

pub fn Visit.votes_wanted(self) -> Int {
  if @passes.size >= passes_to_give_up { 0 } else { @review.votes_wanted() }
}

// Whether it would want votes but for its passes.
pub fn Visit.is_stuck(self) -> Bool {
  claim result == (@passes.size >= 5 and lacking_votes(@review) > 0)

  @passes.size >= passes_to_give_up and @review.votes_wanted() > 0
}

// Whether it may be handed to this member, who may be holding it already.
pub fn Visit.can_go_to(self, member: Str, now: Moment) -> Bool {
  claim result == may_be_handed(self, member, now)

  if @review.votes.has(member) or @passes.has(member) { return false }
  @votes_wanted() > @holds.count((holder, ends_at) => holder != member and now < ends_at)
}

// Dropping the holds that have run out leaves at most three, however many members never come back.
pub fn Visit.hold(edit self, member: Str, now: Moment) {
  claim @holds.get(member) == now + 10m
  claim other_holders(self, member, now) == other_holders(old self, member, now)

  @holds.retain((_, ends_at) => now < ends_at)
  @holds[member] = now + hold_time
}

// Ends any hold of this member's.
pub fn Visit.release(edit self, member: Str) {
  claim not @holds.has(member)
  claim every now: Moment {
    other_holders(self, member, now) == other_holders(old self, member, now)
  }

  _ = @holds.swap_remove(member)
}

// Casts a member's vote, which takes the place of any pass or hold of theirs. `frames_seen` is how
// many frames they say that they looked at.
pub fn Visit.vote(
  edit self,
  member: Str,
  label: Label,
  place: Place,
  now: Moment,
  frames_seen: Int? = none,
) {
  claim if succeeds { is_seen_or_reported(old self, self, frames_seen) }
  claim if fails { identical(self, old self) }
  claim if fails Refusal.visit_changed { is_wrong_count(old self, frames_seen) }
  claim if succeeds { not @passes.has(member) and not @holds.has(member) }
  claim if succeeds { is_counted(@review, place) }
  claim @area == old @area

  @review.vote(member, label, place, now, @differs_from(frames_seen))
  @passes.swap_remove(member)
  @release(member)
}

pub fn Visit.decide(edit self, ruling: Ruling, place: Place, frames_seen: Int?) {
  claim if succeeds { is_seen_or_reported(old self, self, frames_seen) }
  claim if fails { identical(self, old self) }
  claim if fails Refusal.visit_changed { is_wrong_count(old self, frames_seen) }

  @review.decide(ruling, place, @differs_from(frames_seen))
}

fn Visit.differs_from(self, frames_seen: Int?) -> Bool {
  frames_seen is some(count) and count != @frame_count
}

// Records that a member can't tell what the visit shows.
pub fn Visit.pass(edit self, member: Str) {
  claim succeeds
    == (old @review.field_check is none
      and not (old @review.votes).has(member)
      and ((old @passes).size < 100 or (old @passes).has(member)))
  claim if succeeds { @passes.has(member) and not @holds.has(member) }
  claim identical(@review, old @review)

  if @review.field_check is not none { fail Refusal.case_closed }
  if @review.votes.has(member) { fail Refusal.already_voted }
  if @passes.size >= max_passes and not @passes.has(member) { fail Refusal.too_many_passes }
  @passes.add(member)
  @release(member)
}

// ## Terms for claims

// If the reviewer gave a count, the visit has that many frames, or has just had its first report.
spec fn is_seen_or_reported(was: Visit, now: Visit, frames_seen: Int?) -> Bool {
  if frames_seen is some(count) {
    count == now.frame_count or (was.review.report is none and now.review.status() == :with_ranger)
  }
}

spec fn is_wrong_count(visit: Visit, frames_seen: Int?) -> Bool {
  frames_seen is not none and frames_seen != visit.frame_count
}

spec fn wants(visit: Visit) -> Int {
  if visit.passes.size < 5 { lacking_votes(visit.review) } else { 0 }
}

pub spec fn other_holders(visit: Visit, member: Str, now: Moment) -> Int {
  visit.holds.count((holder, ends_at) => holder != member and now < ends_at)
}

pub spec fn may_be_handed(visit: Visit, member: Str, now: Moment) -> Bool {
  not visit.review.votes.has(member)
    and not visit.passes.has(member)
    and other_holders(visit, member, now) < wants(visit)
}
