// Whether a visit wants votes, and who has passed or holds it. Passes and holds are kept out of its
// review, so they can't change what the visit shows.
part of state

// This keeps a visit quick to save.
const max_passes = 100

const passes_to_give_up = 5
const hold_time = 10m

pub fn Visit.votes_wanted(self) -> Int {
  if @passes.size >= passes_to_give_up { 0 } else { @review.votes_wanted() }
}

// Whether it would want votes but for its passes.
pub fn Visit.is_stuck(self) -> Bool {
  @passes.size >= passes_to_give_up and @review.votes_wanted() > 0
}

// Whether it may be handed to this member.
pub fn Visit.can_go_to(self, member: Str, now: Moment) -> Bool {
  if @review.votes.has(member) or @passes.has(member) { return false }
  @votes_wanted() > @holds.count((holder, ends_at) => holder != member and now < ends_at)
}

// Dropping the holds that have run out leaves at most three, however many members never come back.
pub fn Visit.hold(edit self, member: Str, now: Moment) {
  @holds.retain((_, ends_at) => now < ends_at)
  @holds[member] = now + hold_time
}

// Casts a member's vote, which takes the place of any pass or hold of theirs.
pub fn Visit.vote(edit self, member: Str, label: Label, place: Place, now: Moment) {
  @review.vote(member, label, place, now)
  @passes.swap_remove(member)
  _ = @holds.swap_remove(member)
}

// Records that a member can't tell what the visit shows.
pub fn Visit.pass(edit self, member: Str) {
  if @review.field_check is not none { fail Refusal.case_closed }
  if @review.votes.has(member) { fail Refusal.already_voted }
  if @passes.size >= max_passes and not @passes.has(member) { fail Refusal.too_many_passes }
  @passes.add(member)
  _ = @holds.swap_remove(member)
}
