// What a visit's votes add up to.
//
// A vote supports its label and every group above it. It's against a label only if one animal
// couldn't be both, so "mammal" is neither for "stoat" nor against it.
import ./labels { Label }

const min_support = 3
const support_per_opponent = 3

pub type Consensus = undecided | disputed | agreed(Label)

pub fn support(votes: [Label], group: Label) -> Int { votes.count(vote => vote.is_within(group)) }

pub fn opposition(votes: [Label], group: Label) -> Int {
  votes.count(vote => not vote.fits_with(group))
}

fn has_enough_support(votes: [Label], group: Label) -> Bool {
  support(votes, group) >= max(min_support, support_per_opponent * opposition(votes, group))
}

// Whether so many back this group that only the votes against it hold it back.
fn is_contested(votes: [Label], group: Label) -> Bool {
  support(votes, group) >= min_support and not has_enough_support(votes, group)
}

// Every label that some vote supports, once each.
pub fn supported_groups(votes: [Label]) -> List<Label> {
  var groups = List<Label>()
  for vote in votes {
    for depth in 1..=vote.path.size { groups.push_unique(vote.group_at(depth)) }
  }

  groups
}

// There's never a tie, since two labels that conflict can't both have enough support.
fn deepest_supported(votes: [Label]) -> Label? {
  supported = supported_groups(votes).filter(group => has_enough_support(votes, group))
  supported.max_by(group => group.path.size)
}

fn has_conflict(votes: [Label]) -> Bool { votes.any(vote => opposition(votes, vote) > 0) }

pub fn of(votes: [Label]) -> Consensus {
  if votes.size < min_support { return :undecided }
  if supported_groups(votes).any(group => is_contested(votes, group)) { return :disputed }
  label = deepest_supported(votes) else return :disputed

  // Those who say "kiwi" and "stoat" both say "animal", but that's no agreement.
  is_hollow = label.is_top() and has_conflict(votes.filter(vote => vote.is_within(label)))
  if is_hollow { :disputed } else { :agreed(label) }
}
