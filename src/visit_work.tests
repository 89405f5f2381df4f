import ./samples { now, sample_state, sample_visit }
import ./small_tree { Kind }

test "a pass is refused on a closed case, else to a voter, else after 100 others" {
  var visit = sample_visit()
  for i in 0..100 { visit.pass("member-{i}") }
  visit.pass("member-0")
  expect visit.passes.size == 100
  expect visit.pass("late") fails Refusal.too_many_passes

  visit.vote("late", Kind.stoat.label(), sample_state().place("valley"), now)
  expect visit.pass("late") fails Refusal.already_voted

  visit.review = review_of(sample_state().visits.get("closed"))
  for member in ["ann", "member-0", "later"] { expect visit.pass(member) fails Refusal.case_closed }
}

test "a hold ends at ten minutes, and isn't kept once another is added" {
  var visit = sample_visit()
  for member in ["ann", "bo", "cy"] { visit.hold(member, now) }
  expect not visit.can_go_to("di", now + 10m - 1ms)
  expect visit.can_go_to("di", now + 10m)

  visit.hold("di", now + 10m)
  expect visit.holds.keys() == ["di"]
}
