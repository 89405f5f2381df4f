import ./small_tree { Kind }

fn outcome(kinds: [Kind]) -> Text {
  match of(kinds.map(kind => kind.label())) {
    :undecided => "undecided"
    :disputed => "disputed"
    :agreed(label) => copy label.id()
  }
}

test outcome {
  []                                         => "undecided"
  [:stoat, :stoat]                           => "undecided"
  [:stoat, :kiwi]                            => "undecided"
  [:stoat, :stoat, :stoat]                   => "stoat"
  [:stoat, :stoat, :mustelid]                => "mustelid"
  [:stoat, :mustelid, :mammal]               => "mammal"
  [:stoat, :weasel, :stoat]                  => "mustelid"
  [:stoat, :stoat, :stoat, :weasel]          => "stoat"
  [:stoat, :stoat, :stoat, :mammal, :mammal, :mammal, :animal] => "stoat"
  [:stoat, :stoat, :stoat, :weasel, :weasel] => "disputed"
  [:kiwi, :kiwi, :stoat]                     => "disputed"
  [:kiwi, :kiwi, :nothing]                   => "disputed"
  [:kiwi, :kiwi, :animal]                    => "animal"
  [:nothing, :nothing, :nothing]             => "nothing"
  [:nothing, :nothing, :nothing, :kiwi]      => "nothing"
  [:nothing, :nothing, :nothing, :kiwi, :kiwi] => "disputed"
}

fn wanted(kinds: [Kind]) -> Int {
  votes = kinds.map(kind => kind.label())
  votes_wanted(votes, of(votes))
}

test wanted {
  []                            => 3
  [:stoat, :kiwi]               => 1
  [:stoat, :stoat, :stoat]      => 0
  [:mammal, :mammal, :mammal]   => 0
  [:stoat, :stoat, :mammal]     => 1
  [:stoat, :stoat, :nothing]    => 0
  [:bird, :bird, :bird, :stoat] => 0
  [:stoat, :stoat, :mammal, :mammal, :mammal] => 1
  [:stoat, :stoat, :mammal, :mammal, :mammal, :mammal] => 0
}

test "a vote for a group above the agreed label changes nothing" (kinds: List<Kind>, broad: Kind) {
  votes = kinds.map(kind => kind.label())
  if of(votes) is :agreed(label) and label.is_within(broad.label()) {
    expect of(votes + [broad.label()]) == :agreed(label)
  }
}

test "every way of casting up to six votes agrees with the model" {
  var ballots: List<List<Kind>> = [[]]
  for _ in 0..6 {
    // Each ballot is in the order of Kind, so that no mix of votes comes twice.
    ballots = ballots.flat_map(ballot => {
      later = Kind.all.filter(kind => ballot.all(earlier => Int(earlier) <= Int(kind)))
      later.map(kind => ballot + [kind])
    })

    for ballot in ballots {
      expect outcome(ballot) == small_tree.outcome(ballot)
      expect wanted(ballot) == small_tree.wanted(ballot)
    }
  }
}

test "any votes, in any order, agree with the model" (kinds: List<Kind>) {
  expect outcome(kinds) == small_tree.outcome(kinds)
}
