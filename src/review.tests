import ./samples { now }
import ./small_tree { Kind }

fn sanctuary() -> Place {
  Place { is_sanctuary: true, predators: [Kind.mustelid.label()], listed: [] }
}

fn full_review() -> Review {
  var review = Review {}
  for i in 0..100 {
    review.vote("voter-{i}", Kind.kiwi.label(), sanctuary(), now)
  }

  review
}

test "a full visit takes no new voter, but its voters may change their minds" {
  var review = full_review()
  expect review.vote("late", Kind.kiwi.label(), sanctuary(), now) fails Refusal.too_many_votes

  review.vote("voter-0", Kind.bird.label(), sanctuary(), now)
  expect review.votes.size == 100 and review.votes["voter-0"] == Kind.bird.label()
}

test "a full visit still takes a predator report" {
  var review = full_review()
  review.vote("late", Kind.stoat.label(), sanctuary(), now)
  expect review.status() == :with_ranger
  expect review.vote("later", Kind.stoat.label(), sanctuary(), now) fails Refusal.too_many_votes
}
