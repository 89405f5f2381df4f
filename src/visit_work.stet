// Whether a visit wants votes, and who has passed or holds it. Passes and holds are kept out of its
// review, so they can't change what the visit shows.
part of state

// This keeps a visit quick to save.
const max_passes = 100

const passes_to_give_up = 5
const hold_time = 10m

pub fn Visit.votes_wanted(self) -> Int {
  if @passes.size >= passes_to_give_up { 0 } else { @review.votes_wanted() }
}

// Whether it would want votes but for its passes.
pub fn Visit.is_stuck(self) -> Bool {
  claim result == (@passes.size >= 5 and lacking_votes(@review) > 0)

  @passes.size >= passes_to_give_up and @review.votes_wanted() > 0
}

// Whether it may be handed to this member, who may be holding it already.
pub fn Visit.can_go_to(self, member: Str, now: Moment) -> Bool {
  claim result == may_be_handed(self, member, now)

  if @review.votes.has(member) or @passes.has(member) { return false }
  @votes_wanted() > @holds.count((holder, ends_at) => holder != member and now < ends_at)
}

// Dropping the holds that have run out leaves at most three, however many members never come back.
pub fn Visit.hold(edit self, member: Str, now: Moment) {
  claim @holds.get(member) == now + 10m
  claim other_holders(self, member, now) == other_holders(old self, member, now)

  @holds.retain((_, ends_at) => now < ends_at)
  @holds[member] = now + hold_time
}

// Ends any hold of this member's.
pub fn Visit.release(edit self, member: Str) {
  claim not @holds.has(member)
  claim every now: Moment {
    other_holders(self, member, now) == other_holders(old self, member, now)
  }

  _ = @holds.swap_remove(member)
}

// Records that a member can't tell what the visit shows.
pub fn Visit.pass(edit self, member: Str) {
  claim succeeds
    == (old @review.field_check is none
      and not (old @review.votes).has(member)
      and ((old @passes).size < 100 or (old @passes).has(member)))
  claim if succeeds { @passes.has(member) and not @holds.has(member) }
  claim identical(@review, old @review)

  if @review.field_check is not none { fail Refusal.case_closed }
  if @review.votes.has(member) { fail Refusal.already_voted }
  if @passes.size >= max_passes and not @passes.has(member) { fail Refusal.too_many_passes }
  @passes.add(member)
  @release(member)
}

// ## Terms for claims

spec fn wants(visit: Visit) -> Int {
  if visit.passes.size < 5 { lacking_votes(visit.review) } else { 0 }
}

pub spec fn other_holders(visit: Visit, member: Str, now: Moment) -> Int {
  visit.holds.count((holder, ends_at) => holder != member and now < ends_at)
}

pub spec fn may_be_handed(visit: Visit, member: Str, now: Moment) -> Bool {
  not visit.review.votes.has(member)
    and not visit.passes.has(member)
    and other_holders(visit, member, now) < wants(visit)
}
