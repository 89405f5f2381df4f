// A vote or a ruling on a visit. review.stet decides what it does, and this adds what depends on
// the rest of the visit. `frames_seen` is any `frame_count` that the reviewer sent.
part of state

// Casts a member's vote, which takes the place of any pass or hold of theirs.
pub fn Visit.vote(
  edit self,
  member: Str,
  label: Label,
  place: Place,
  now: Moment,
  frames_seen: Int? = none,
) {
  claim if succeeds { is_seen_or_reported(old self, self, frames_seen) }
  claim if fails { identical(self, old self) }
  claim if fails Refusal.visit_changed { (old self).is_wrong_count_spec(frames_seen) }
  claim if succeeds { not @passes.has(member) and not @holds.has(member) }
  claim if succeeds { is_counted(@review, place) }
  claim @area == old @area

  @review.vote(member, label, place, now, @is_wrong_count(frames_seen))
  @passes.swap_remove(member)
  @release(member)
}

pub fn Visit.decide(edit self, ruling: Ruling, place: Place, frames_seen: Int?) {
  claim if succeeds { is_seen_or_reported(old self, self, frames_seen) }
  claim if fails { identical(self, old self) }
  claim if fails Refusal.visit_changed { (old self).is_wrong_count_spec(frames_seen) }

  @review.decide(ruling, place, @is_wrong_count(frames_seen))
}

fn Visit.is_wrong_count(self, frames_seen: Int?) -> Bool {
  frames_seen is some(count) and count != @frame_count
}

// ## Terms for claims

// If the reviewer gave a count, the visit has that many frames, or has just had its first report.
spec fn is_seen_or_reported(was: Visit, now: Visit, frames_seen: Int?) -> Bool {
  if frames_seen is some(count) {
    count == now.frame_count or (was.review.report is none and now.review.status() == :with_ranger)
  }
}

spec fn Visit.is_wrong_count_spec(self, frames_seen: Int?) -> Bool {
  frames_seen is not none and frames_seen != @frame_count
}
