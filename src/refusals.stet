// The reply for each way in which a visit can refuse a review, a pass or a deletion.
import error
import ./review { Refusal }

pub fn refuse(refusal: Refusal) -> error.Error {
  match refusal {
    :too_many_votes => error.conflict("This visit has enough votes.", code: "too_many_votes")
    :case_closed => error.conflict("A ranger has closed this case.", code: "case_closed")
    :no_report => error.conflict("No predator has been reported in this visit.", code: "no_report")
    :with_ranger =>
      error.conflict("Only a field check can end a predator report.", code: "with_ranger")
    :needs_ranger =>
      error.conflict("A ranger has yet to hear of a possible predator here.", code: "needs_ranger")
    :already_voted => error.conflict("You have a vote on this visit.", code: "already_voted")
    :too_many_passes => error.conflict("This visit has enough passes.", code: "too_many_passes")
    :visit_changed => error.conflict("This visit now has other frames.", code: "visit_changed")
  }
}
