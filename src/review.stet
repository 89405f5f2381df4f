// What people have said about one visit, and where that leaves it.
import json { Json }
import ./consensus { Consensus }
import ./labels { Label }

// This keeps a visit quick to count and to save.
pub const max_votes = 100

// - `votes` has each reviewer's current vote, by their id.
// - `has_begun` stays true once anyone has reviewed the visit, which then takes no more frames.
// - `consensus` is what the votes add up to. It's kept so that lists don't have to count them.
pub data Review {
  votes: Map<Text, Label> = Map(),
  has_begun: Bool = false,
  consensus: Consensus = :undecided,
}

pub type Status = open | settled | disputed
pub Status is Json

pub type Refusal = too_many_votes

pub fn Review.status(self) -> Status {
  match @consensus {
    :undecided => :open
    :disputed => :disputed
    :agreed(_) => :settled
  }
}

// The label that goes with the status.
pub fn Review.label(self) -> Label? {
  if @consensus is :agreed(label) { label } else { none }
}

// Casts a reviewer's vote, in place of any that they had.
pub fn Review.vote(edit self, reviewer: Str, label: Label) {
  if @votes.size >= max_votes and not @votes.has(reviewer) { fail Refusal.too_many_votes }

  @votes[reviewer] = label
  @has_begun = true
  @recount()
}

// Takes back a reviewer's vote, if they have one.
pub fn Review.withdraw(edit self, reviewer: Str) {
  if @votes.swap_remove(reviewer) is not none { @recount() }
}

fn Review.recount(edit self) { @consensus = consensus.of(@votes.values()) }
