// A small part of the species tree, and a plain model of how votes on it add up. The model is
// written from the rules in README.md, and calls none of the service's code.
import ./labels { Label }

pub table Kind | path: Str {
  nothing      | "nothing"
  animal       | "animal"
  mammal       | "animal/mammal"
  mustelid     | "animal/mammal/mustelid"
  stoat        | "animal/mammal/mustelid/stoat"
  weasel       | "animal/mammal/mustelid/weasel"
  bat          | "animal/mammal/bat"
  bird         | "animal/bird"
  kiwi         | "animal/bird/kiwi"
}

pub fn Kind.label(self) -> Label { Label { path: @path.split('/').map(id => copy id) } }

pub fn Kind.is_a(self, group: Kind) -> Bool { @path.contains(group.name) }

fn clash(a: Kind, b: Kind) -> Bool { not a.is_a(b) and not b.is_a(a) }

// Returns the name of the agreed label, or else "undecided" or "disputed".
pub fn outcome(votes: [Kind]) -> Str {
  if votes.size < 3 { return "undecided" }
  var agreed: Kind? = none

  // A group comes before its members, so the last to pass is the most specific.
  for kind in Kind.all {
    (yes, no) = (votes.count(vote => vote.is_a(kind)), votes.count(vote => clash(vote, kind)))
    if yes < 3 { continue }
    if yes * 100 < (yes + no) * 75 { return "disputed" }
    agreed = kind
  }

  animals = votes.filter(vote => vote != :nothing)
  if agreed == :animal and animals.any(a => animals.any(b => clash(a, b))) { return "disputed" }
  agreed?.name else "disputed"
}

// How many votes a visit with these wants, if it has no ruling, field check or passes.
pub fn wanted(votes: [Kind]) -> Int {
  if votes.size <= 2 { return 3 - votes.size }
  agreed = Kind.from_name(outcome(votes)) else return 0
  if votes.size <= 5 and votes.any(vote => vote != agreed and vote.is_a(agreed)) { 1 } else { 0 }
}
