import ./small_tree { Kind }

test "a full visit takes no new voter, but its voters may change their minds" {
  var review = Review {}
  for i in 0..100 { review.vote("voter-{i}", Kind.kiwi.label()) }
  expect review.vote("late", Kind.kiwi.label()) fails Refusal.too_many_votes

  review.vote("voter-0", Kind.bird.label())
  expect review.votes.size == 100 and review.votes["voter-0"] == Kind.bird.label()
}
