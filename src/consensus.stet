// What a visit's votes add up to.
//
// A vote supports its label and every group above it. It's against a label only if one animal
// couldn't be both, so "mammal" is neither for "stoat" nor against it.
import ./labels { Label, conflict, lies_in }

const min_support = 3
const support_per_opponent = 3
const min_support_if_unlisted = 2
const max_votes_to_deepen = 5

pub type Consensus = undecided | disputed | agreed(Label)

fn support(votes: [Label], group: Label) -> Int {
  claim result == votes_for(votes, group)

  votes.count(vote => vote.is_within(group))
}

fn opposition(votes: [Label], group: Label) -> Int {
  claim result == votes_against(votes, group)

  votes.count(vote => not vote.fits_with(group))
}

fn has_enough_support(votes: [Label], group: Label) -> Bool {
  support(votes, group) >= max(min_support, support_per_opponent * opposition(votes, group))
}

// Whether so many back this group that only the votes against it hold it back.
fn is_contested(votes: [Label], group: Label) -> Bool {
  support(votes, group) >= min_support and not has_enough_support(votes, group)
}

// Every label that some vote supports, once each.
fn supported_groups(votes: [Label]) -> List<Label> {
  claim every group: Label {
    if votes.any(vote => lies_in(vote, group)) { result.has(group) }
  }

  var groups = List<Label>()
  for vote in votes {
    for depth in 1..=vote.path.size { groups.push_unique(vote.group_at(depth)) }
  }

  groups
}

// There's never a tie, since two labels that conflict can't both have enough support.
fn deepest_supported(votes: [Label]) -> Label? {
  claim if result is some(label) { is_backed(votes, label) }
  claim every group: Label {
    if is_backed(votes, group) { result is some(label) and group.path.size <= label.path.size }
  }

  supported = supported_groups(votes).filter(group => has_enough_support(votes, group))
  supported.max_by(group => group.path.size)
}

fn has_conflict_within(votes: [Label], group: Label) -> Bool {
  claim result == is_split(votes, group)

  votes.any(a => a.is_within(group) and votes.any(b => b.is_within(group) and not a.fits_with(b)))
}

pub fn of(votes: [Label]) -> Consensus {
  claim adds_up_to(votes, result)

  // Three reviewers who saw something else are never overruled without an expert.
  claim if result is :agreed(label) {
    every rival: Label {
      if conflict(rival, label) { votes_for(votes, rival) < 3 }
    }
  }

  // Votes that differ only in how precise they are don't need an expert.
  claim if result is :disputed {
    any a in votes {
      any b in votes { conflict(a, b) }
    }
  }

  if votes.size < min_support { return :undecided }
  if supported_groups(votes).first_where(group => is_contested(votes, group)) is some(contested) {
    proof opposition_is_a_conflict(votes, contested)
    return :disputed
  }

  label = deepest_supported(votes) else {
    proof opposition_is_a_conflict(votes, votes[0].group_at(1))
    proof no_vote_is_above_a_top(votes, votes[0].group_at(1))
    return :disputed
  }

  prove every group: Label {
    if is_backed(votes, group) { lies_in(label, group) }
  } by {
    backed_groups_fit(votes, label, group)
  }

  // Those who say "kiwi" and "stoat" both say "animal", but that's no agreement.
  if label.is_top() and has_conflict_within(votes, label) { :disputed } else { :agreed(label) }
}

// How many more votes could bring these to an agreement, or to a deeper one. `consensus` is theirs.
pub fn votes_wanted(votes: [Label], consensus: Consensus) -> Int {
  if votes.size < min_support { return min_support - votes.size }
  if votes.size > max_votes_to_deepen { return 0 }
  :agreed(label) = consensus else return 0
  Int(votes.any(vote => vote.is_within(label) and vote.path.size > label.path.size))
}

// The most specific groups within `label` that two votes support. None lies within another.
pub fn named_twice(votes: [Label], label: Label) -> List<Label> {
  claim every group in result { is_named_twice(votes, group, label) }
  claim every group: Label {
    if is_named_twice(votes, group, label) {
      any named in result { lies_in(named, group) }
    }
  }

  var found = List<Label>()
  for vote in votes {
    if found.any(named => named.is_within(vote)) { continue }
    group = deepest_named_twice(votes, vote) else continue
    if group.is_within(label) and not found.any(named => named.is_within(group)) {
      found.retain(named => not group.is_within(named))
      found.push(group)
    }
  }

  found
}

// The first group on the way up from this vote that two votes support.
fn deepest_named_twice(votes: [Label], vote: Label) -> Label? {
  claim if result is some(found) { votes_for(votes, found) >= 2 }
  claim every group: Label {
    if lies_in(vote, group) and votes_for(votes, group) >= 2 {
      result is some(found) and lies_in(found, group)
    }
  }

  for depth in reverse 1..=vote.path.size {
    group = vote.group_at(depth)
    if support(votes, group) >= min_support_if_unlisted { return group }
  }

  none
}

// ## Terms for claims
// These restate the rules, numbers and all, so that one slip can't change both them and the code.

spec fn votes_for(votes: [Label], group: Label) -> Int { votes.count(vote => lies_in(vote, group)) }

spec fn votes_against(votes: [Label], group: Label) -> Int {
  votes.count(vote => conflict(vote, group))
}

spec fn is_backed(votes: [Label], group: Label) -> Bool {
  votes_for(votes, group) >= 3 and votes_for(votes, group) >= 3 * votes_against(votes, group)
}

pub spec fn is_named_twice(votes: [Label], group: Label, within: Label) -> Bool {
  lies_in(group, within) and votes_for(votes, group) >= 2
}

spec fn is_split(votes: [Label], group: Label) -> Bool {
  any a in votes {
    lies_in(a, group) and any b in votes { lies_in(b, group) and conflict(a, b) }
  }
}

// The label has enough support, and so has every group that three reviewers back. It lies within
// all of those, and isn't just the top of the tree standing in for a disagreement.
pub spec fn settles_at(votes: [Label], label: Label) -> Bool {
  is_backed(votes, label)
    and (every group: Label {
      if votes_for(votes, group) >= 3 { is_backed(votes, group) and lies_in(label, group) }
    })
    and not (label.path.size == 1 and is_split(votes, label))
}

// Three reviewers back a group that too many are against, or no three share more than a top of the
// tree that they disagree within.
pub spec fn are_in_dispute(votes: [Label]) -> Bool {
  is_any_contested = any group: Label {
    votes_for(votes, group) >= 3 and not is_backed(votes, group)
  }

  is_nothing_shared = every group: Label {
    if votes_for(votes, group) >= 3 { group.path.size == 1 and is_split(votes, group) }
  }

  votes.size >= 3 and (is_any_contested or is_nothing_shared)
}

pub spec fn adds_up_to(votes: [Label], consensus: Consensus) -> Bool {
  (consensus is :undecided) == (votes.size < 3)
    and (consensus is :disputed) == are_in_dispute(votes)
    and every label: Label { (consensus == :agreed(label)) == settles_at(votes, label) }
}

// ## Proofs

pub proof fn a_broad_vote_never_counts_against(votes: [Label], broad: Label, species: Label) {
  require lies_in(species, broad)

  claim votes_against(votes + [broad], species) == votes_against(votes, species)
  claim if settles_at(votes, species) { settles_at(votes + [broad], species) }
}

proof fn backed_groups_fit(votes: [Label], a: Label, b: Label) {
  claim if is_backed(votes, a) and is_backed(votes, b) { not conflict(a, b) }

  if conflict(a, b) {
    prove votes_for(votes, a) <= votes_against(votes, b)
    prove votes_for(votes, b) <= votes_against(votes, a)
  }
}

proof fn opposition_is_a_conflict(votes: [Label], group: Label) {
  claim if votes_for(votes, group) > 0 and votes_against(votes, group) > 0 {
    any a in votes {
      any b in votes { conflict(a, b) }
    }
  }
}

proof fn no_vote_is_above_a_top(votes: [Label], top: Label) {
  require top.path.size == 1

  claim votes_for(votes, top) + votes_against(votes, top) == votes.size
}
