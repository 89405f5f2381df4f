// What people have said about one visit, and where that leaves it.
import json { Json }
import ./consensus { Consensus, are_in_dispute, is_named_twice, settles_at }
import ./labels { Label, conflict, lies_in }

// This keeps a visit quick to count and to save.
pub const max_votes = 100

// The first word of a possible predator in a sanctuary. It outlasts the vote that raised it.
pub data Report { by: Text, at: Moment, label: Label }

pub type Note = Text where it.size <= 4_000

// An expert's decision on what a visit shows.
pub data Ruling { by: Text, at: Moment, label: Label, note: Note }

// `label` is what the ranger takes the pictures to show, and `found_predator` is whether they found
// one, or signs of one, on the ground.
pub data FieldCheck { by: Text, at: Moment, label: Label, found_predator: Bool, note: Note }

// What matters about a visit's area at the moment that someone reviews it. `listed` is its list.
pub data Place { is_sanctuary: Bool, predators: List<Label>, listed: List<Label> }

// Whether this label is a possible predator in a sanctuary.
pub fn Place.needs_ranger(self, label: Label) -> Bool {
  @is_sanctuary and label.is_possible_predator(@predators)
}

// Whether nothing within this group is on the list. "animal" and "nothing" are never unlisted.
fn Place.is_unlisted(self, group: Label) -> Bool {
  not group.is_top() and not @listed.any(animal => animal.is_within(group))
}

// Whether two of the votes support something within `label` that's unlisted here.
fn Place.has_unlisted(self, votes: [Label], label: Label) -> Bool {
  claim result == @has_unlisted_spec(votes, label)

  consensus.named_twice(votes, label).any(group => @is_unlisted(group))
}

// - `votes` has each reviewer's current vote, by their id.
// - `has_begun` stays true once anyone has reviewed the visit, which then takes no more frames.
// - `consensus` is what the votes add up to. It's kept so that lists don't have to count them.
// - `is_news` is the saved name for what `has_unlisted` said of the votes. They agree on a label,
//   and two support an unlisted animal within it.
pub data Review {
  votes: Map<Text, Label> = Map(),
  has_begun: Bool = false,
  consensus: Consensus = :undecided,
  is_news: Bool = false,
  ruling: Ruling? = none,
  report: Report? = none,
  field_check: FieldCheck? = none,
}

pub type Status = open | settled | disputed | new_to_area | decided | with_ranger | closed
pub Status is Json

pub type Refusal =
  | too_many_votes
  | case_closed
  | no_report
  | with_ranger
  | needs_ranger
  | already_voted
  | too_many_passes
  | visit_changed

pub fn Review.status(self) -> Status {
  // No votes, and no ruling, take a report away from the rangers.
  claim (result == :with_ranger) == (@report is not none and @field_check is none)
  claim (result == :closed) == (@field_check is not none)
  claim (result == :decided) == (@ruling is not none and @report is none and @field_check is none)

  if @field_check is not none { return :closed }
  if @report is not none { return :with_ranger }
  if @ruling is not none { return :decided }
  match @consensus {
    :undecided => :open
    :disputed => :disputed
    :agreed(_) => if @is_news { :new_to_area } else { :settled }
  }
}

// The label that goes with the status.
pub fn Review.label(self) -> Label? {
  // No votes change what an expert or a ranger said, or what was reported.
  claim if @status() == :closed { result == @field_check?.label }
  claim if @status() == :with_ranger { result == @report?.label }
  claim if @status() == :decided { result == @ruling?.label }

  if @field_check is some(field_check) { return field_check.label }
  if @report is some(report) { return report.label }
  if @ruling is some(ruling) { return ruling.label }
  if @consensus is :agreed(label) { label } else { none }
}

// How many more votes would help. A report doesn't change that, but a ruling or a field check does.
pub fn Review.votes_wanted(self) -> Int {
  claim result == lacking_votes(self)

  if @ruling is not none or @field_check is not none { return 0 }
  consensus.votes_wanted(@votes.values(), @consensus)
}

// The ids of the taxa that the current votes and the ruling name.
pub fn Review.named_taxa(self) -> List<Text> {
  claim every id: Text { result.has(id) == names_taxon(self, id) }

  var ids = List<Text>()
  if @ruling is some(ruling) { ids.push(ruling.label.id()) }
  for _, label in @votes { ids.push_unique(label.id()) }
  ids
}

// Casts a reviewer's vote, in place of any that they had. It can't overturn a ruling, but may still
// report a predator that the expert missed. `is_wrong_count` is whether the reviewer gave a
// `frame_count` that isn't the visit's.
pub fn Review.vote(
  edit self,
  reviewer: Str,
  label: Label,
  place: Place,
  now: Moment,
  is_wrong_count: Bool = false,
) {
  claim if old @field_check is none and place.needs_ranger_spec(label) { @status() == :with_ranger }
  claim if succeeds and (old self).needs_ranger_spec(place) { @status() == :with_ranger }
  claim if not place.needs_ranger_spec(label) and not (old self).needs_ranger_spec(place) {
    @report == old @report
  }

  claim if old @field_check is none and ((old @votes).size < 100 or (old @votes).has(reviewer)) {
    succeeds == (not is_wrong_count or (old self).raises_any_report_spec(label, place))
  }

  claim if succeeds { @votes.get(reviewer) == label and is_counted(self, place) }
  claim if fails { identical(self, old self) }

  if @field_check is not none { fail Refusal.case_closed }

  // A full visit takes one more voter if they've seen a possible predator, or a crowd of votes
  // could keep that from the ranger. Older labels don't count here, since refusing this vote loses
  // none.
  reports_own_label = @report is none and place.needs_ranger(label)
  if @votes.size >= max_votes and not @votes.has(reviewer) and not reports_own_label {
    fail Refusal.too_many_votes
  }

  // Older labels do count here. A count is checked so that no predator goes unseen, and any report
  // has a ranger look at all of the frames.
  if is_wrong_count and not @raises_any_report(label, place) { fail Refusal.visit_changed }

  if reports_own_label { @report = Report { by: reviewer, at: now, label } }
  @report_older_label(place, now)
  @votes[reviewer] = label
  @has_begun = true
  @recount(place)
}

// Takes back a reviewer's vote, if they have one.
pub fn Review.withdraw(edit self, reviewer: Str, place: Place, now: Moment) {
  claim succeeds == (old @field_check is none)
  claim if succeeds { not @votes.has(reviewer) }
  claim if succeeds and (old self).needs_ranger_spec(place) { @status() == :with_ranger }
  claim if succeeds and (old @votes).has(reviewer) { is_counted(self, place) }
  claim if not (old self).needs_ranger_spec(place) { @report == old @report }

  if @field_check is not none { fail Refusal.case_closed }
  @report_older_label(place, now)
  if @votes.swap_remove(reviewer) is not none { @recount(place) }
}

// Records an expert's ruling, in place of any earlier one.
pub fn Review.decide(edit self, ruling: Ruling, place: Place, is_wrong_count: Bool = false) {
  claim succeeds
    == (old @field_check is none
      and old @report is none
      and (not is_wrong_count or (old self).raises_any_report_spec(ruling.label, place)))
  claim if succeeds {
    identical(@ruling, some(ruling)) and identical(@votes, old @votes)
  }

  claim if succeeds {
    @status()
      == if place.needs_ranger_spec(ruling.label) or (old self).needs_ranger_spec(place) {
        :with_ranger
      } else {
        :decided
      }
  }

  if @field_check is not none { fail Refusal.case_closed }
  if @report is not none { fail Refusal.with_ranger }
  if is_wrong_count and not @raises_any_report(ruling.label, place) { fail Refusal.visit_changed }

  if place.needs_ranger(ruling.label) {
    @report = Report { by: ruling.by, at: ruling.at, label: ruling.label }
  }

  @report_older_label(place, ruling.at)
  @ruling = ruling
  @has_begun = true
}

pub fn Review.close(edit self, field_check: FieldCheck) {
  claim succeeds == ((old self).status() == :with_ranger)
  claim if succeeds { @status() == :closed and @field_check == field_check }

  if @field_check is not none { fail Refusal.case_closed }
  if @report is none { fail Refusal.no_report }
  @field_check = field_check
}

// Fails if deleting the visit would lose a predator case, or one that's due. A vote or a ruling
// that's older than its sanctuary may not have been reported yet.
pub fn Review.permit_deletion(self, place: Place) {
  claim succeeds == (@status() is not :with_ranger | :closed and not @needs_ranger_spec(place))

  if @field_check is not none { fail Refusal.case_closed }
  if @report is not none { fail Refusal.with_ranger }
  if @needs_ranger(place) { fail Refusal.needs_ranger }
}

// Whether its ruling or one of its votes is for a possible predator in a sanctuary.
fn Review.needs_ranger(self, place: Place) -> Bool {
  (@ruling is some(ruling) and place.needs_ranger(ruling.label))
    or @votes.any((_, label) => place.needs_ranger(label))
}

// Whether a vote or a ruling with this label would raise the visit's first report, for that label
// or for an older one.
fn Review.raises_any_report(self, label: Label, place: Place) -> Bool {
  @report is none and (place.needs_ranger(label) or @needs_ranger(place))
}

// Ends the wait of a visit whose unlisted animals have all been listed.
pub fn Review.settle_after_listing(edit self, place: Place, now: Moment) {
  require @status() == :new_to_area
  claim @status() == if (old self).needs_ranger_spec(place) { :with_ranger } else { :settled }

  @report_older_label(place, now)
  @is_news = false
}

// Reports a vote or a ruling that needs a ranger now that a sanctuary or a predator has been
// marked.
pub fn Review.report_after_marking(edit self, place: Place, now: Moment) {
  require @status() is not :with_ranger | :closed
  claim (@status() == :with_ranger) == (old self).needs_ranger_spec(place)
  claim identical(self, Review { ..old self, report: @report })

  @report_older_label(place, now)
}

// Since a vote or a ruling was given, its area may have become a sanctuary, or its label a possible
// predator. This reports it before anything can settle, outweigh or replace it.
fn Review.report_older_label(edit self, place: Place, now: Moment) {
  if @report is not none { return }
  if @ruling is some(ruling) and place.needs_ranger(ruling.label) {
    @report = Report { by: ruling.by, at: now, label: ruling.label }
    return
  }

  older = @votes.entry_list().first_where(vote => place.needs_ranger(vote.value)) else return
  @report = Report { by: older.key, at: now, label: older.value }
}

fn Review.recount(edit self, place: Place) {
  votes = @votes.values()
  @consensus = consensus.of(votes)
  @is_news = @consensus is :agreed(label) and place.has_unlisted(votes, label)
}

// ## Terms for claims
// These never run. One that ends in `_spec` is what the function of the same name is held to, and
// is written out again so that one slip can't change both.

// In a sanctuary, a label that doesn't rule out every predator.
pub spec fn Place.needs_ranger_spec(self, label: Label) -> Bool {
  @is_sanctuary and any predator in @predators { not conflict(label, predator) }
}

pub spec fn Review.needs_ranger_spec(self, place: Place) -> Bool {
  (@ruling is some(ruling) and place.needs_ranger_spec(ruling.label))
    or any _, label in @votes { place.needs_ranger_spec(label) }
}

spec fn Review.raises_any_report_spec(self, label: Label, place: Place) -> Bool {
  @report is none and (place.needs_ranger_spec(label) or @needs_ranger_spec(place))
}

pub spec fn names_taxon(review: Review, taxon: Str) -> Bool {
  (review.ruling is some(ruling) and ruling.label.id() == taxon)
    or any _, label in review.votes { label.id() == taxon }
}

// How many votes a visit wants if few have passed it.
pub spec fn lacking_votes(review: Review) -> Int {
  votes = review.votes.values()
  may_go_deeper = review.consensus is :agreed(label)
    and any vote in votes { lies_in(vote, label) and not lies_in(label, vote) }

  if review.ruling is not none or review.field_check is not none {
    0
  } else if votes.size < 3 {
    3 - votes.size
  } else if votes.size <= 5 and may_go_deeper {
    1
  } else {
    0
  }
}

// Unless an expert or a ranger has the visit, its status and label follow from its current votes,
// and it's settled only if every animal within that label that two votes support is listed.
pub spec fn is_counted(review: Review, place: Place) -> Bool {
  shows_its_votes(review)
    and if review.status() is :settled | :new_to_area and review.label() is some(label) {
      (review.status() == :new_to_area) == place.has_unlisted_spec(review.votes.values(), label)
    }
}

spec fn Place.has_unlisted_spec(self, votes: [Label], label: Label) -> Bool {
  any group: Label {
    is_named_twice(votes, group, label) and @is_unlisted_spec(group)
  }
}

spec fn Place.is_unlisted_spec(self, group: Label) -> Bool {
  group.path.size > 1 and every animal in @listed { not lies_in(animal, group) }
}

pub spec fn shows_its_votes(review: Review) -> Bool {
  votes = review.votes.values()
  if review.ruling is none and review.report is none and review.field_check is none {
    (review.status() == :open) == (votes.size < 3)
      and (review.status() == :disputed) == are_in_dispute(votes)
      and (review.status() is :settled | :new_to_area) == (review.label() is not none)
      and every label: Label { (review.label() == label) == settles_at(votes, label) }
  }
}

// ## Proofs

// Whatever the others say, an animal that two reviewers name is never lost in a broader label.
pub proof fn two_votes_are_never_hidden(review: Review, place: Place, one: Size, other: Size) {
  spec votes = review.votes.values()

  require is_counted(review, place), review.status() == :settled
  require one < other < votes.size, votes[one] == votes[other]

  claim if review.label() is some(group) and lies_in(votes[one], group) {
    not place.is_unlisted_spec(votes[one])
  }
}
