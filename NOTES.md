# Notes

## What must always hold
1. **Predators.** A possible predator in a sanctuary goes to a ranger on its first vote or ruling. If
   that's older than the sanctuary or the predator's mark, it goes before anything else in its review
   changes. Once marking replies with `more` false, every recent such visit is with a ranger or closed.
2. **Cases.** Only a ranger's field check ends a report. No ruling or votes dismiss it, even if its
   reporter takes theirs back. A closed case never changes.
3. **Settling.** A visit settles at the most specific group that has enough support, and at nothing
   else. A broad label never counts against a species within it, and no visit is `settled` while its
   current votes are in dispute.
4. **Unlisted animals.** Volunteers' votes never settle a visit at a group while two of them name an
   unlisted animal within it.
5. **Votes.** A reviewer has one current vote on a visit, and nobody else can change it. It goes only if
   they take it back, or an admin deletes the whole visit.
6. **Frames.** Every frame is in exactly one visit, and none is added to a visit that has been reviewed.
7. **Counts.** A vote or ruling that gives a count never applies to a different number of frames, unless
   it raises a report.
8. **Deleting.** A visit is never deleted if it's with a ranger, is closed, or has a vote or ruling for a
   possible predator in a sanctuary. Deleting any other changes no other visit, and no reply then shows
   it or any of its frames.
9. **Work.** However many ask at once, no visit is handed to a member while others hold it for all the
   votes that it wants. A member gets fewer items than they asked for only when no other visit could be
   handed to them.
10. **Holds and passes.** A hold or a pass never changes a visit's status, label or tally.
11. **Privacy.** No reply to a volunteer or an uploader depends on a note, or on who else reviewed,
    passed or holds a visit.
12. **Roles.** No request reads or saves anything that its member isn't allowed to at that moment. Only
    a head admin can remove an admin.
13. **Memory.** Uploads alone never leave the server too full to take a predator report.

## Other rules

### Uploads and frames
- An upload is saved whole or not at all. Sending a camera's link again changes nothing, and gets 409
  `image_reused` if its time differs. The reply's `field` names the first such frame, counting from 0,
  as in `frames[617].image_url`.
- A link has to be https, and is never fetched. Spaces and letters such as ā have to be percent-encoded.
- Any time in the years 0 to 9999 is accepted, even a future one.
- A frame that fills the gap between two unreviewed visits merges them, and both ids lead to the result.
- A visit that has 10,000 frames takes no more, and isn't merged, so the largest has 19,999. An upload
  whose merges would move tens of thousands of frames in all may get 422, and then has to be sent in
  smaller parts.

### Votes and rulings
- A visit takes 100 voters. After that, a new voter gets 409 `too_many_votes`, unless their own label
  gives the visit its first report.
- Later votes can end a dispute without an expert. Stoat, stoat, nothing is `disputed`, and a fourth
  vote of stoat settles it where stoats are listed. Stoat, weasel and ferret just agree on `mustelid`.
- A `frame_count` of null gets 400. Any other refusal comes before `visit_changed`. A vote or ruling
  with a wrong count is accepted even when the report that it raises on its visit is for an older vote
  or ruling. It then counts as any other does.
- A vote can't overturn a ruling, but can raise a report. Any expert may replace a ruling.

### Reports and marking
- No report is pushed or mailed, and any ranger may close a case in any sanctuary.
- If several older labels on a visit have become possible predators, its report names one of them, which
  is the ruling's if that's among them.
- The reply to saving any area or taxon has `reported` and `more`, even if it marks nothing.
- A visit whose last frame is dated in the future counts as recent.
- One save of an area or a taxon raises at most 2,000 reports, on visits with 10,000 votes in all. A
  visit with fewer than five votes counts as having five. With about 1,000 sanctuaries, and unreported
  votes for 1,500 different possible predators, it could get 422.

### An area's list
- `animal` and `nothing` can't be listed.
- A ruling that leaves its visit `decided` puts its animal on the area's list. Replacing the ruling
  doesn't take it off, and the visits that it settled stay settled.
- A field check doesn't add to the list. `?unlisted=true` goes by the ranger's label alone, whatever the
  votes were, and whether or not the area is still a sanctuary.
- Listing an animal, by hand or by a ruling, settles the visits that were waiting for it and for no
  other, up to 20,000 votes in all, which is 6,666 visits of three votes. The reply doesn't say whether
  any are left, and listing it again settles more.
- Visits that go on waiting don't count toward that limit. But a listing does read those that wait for
  both its animal and another, so a few hundred thousand of them, or a few thousand with 100 varied
  votes each, could get it 422 and save nothing. So could a full listing in a sanctuary, with about
  1,500 taxa marked as predators.
- A settled visit is judged again only when a vote on it is next cast or withdrawn, even if that only
  repeats a vote. So taking an animal off a list unsettles nothing by itself.

### Work, holds and passes
- A request for work with no body is the same as one with `{}`.
- Work comes in README.md's four groups, and within each in the order of `GET /visits`. A `with_ranger`
  visit with no votes left comes in the first while its area is a sanctuary. Once its area isn't one, it
  comes in the second, with or without votes.
- A hold is over once exactly 10 minutes have gone by on the server's clock. It outlasts a refused
  request, a withdrawal, other people's votes and its member's being disabled.
- A request for work reads past the visits that want votes but can't go to its caller, while other
  writes wait. So a member who is ahead of everyone else by about half a million votes or passes could
  get 422, until others catch up.
- A pass replies as a vote does. It gets 409 `case_closed` on a closed case, else `already_voted` if its
  member has a vote there, else `too_many_passes` if 100 others have passed. A visit shows `passes` and
  `my_pass`, and its record has `passed_by`.
- A pass can't be taken back, except by a vote, which replaces it for good. It's accepted on a visit that
  wants no votes, and raises no report, even if an older vote there has become a possible predator.
- Neither a pass nor a hold is a review, so frames still join the visit. A new frame clears the passes
  and holds of the visits that it joins or merges.

### Deleting
- A deletion takes any id that leads to the visit, and all of those then get 404. An animal that its
  ruling listed stays listed. Only the server's log says who asked for it.
- A deleted visit's links are forgotten, so sending one again makes a new frame. They can stay in the
  store's files for a day, and stay in earlier backups.

### Members
- Anyone may join, and then sees every visit's area and picture links. One person with three accounts
  could settle a visit, and with 100 could shut other voters out of it. Five accounts could pass a visit
  until it's stuck, and three could keep 20 visits from being handed to anyone else by asking again
  every ten minutes.
- An admin may make other admins, but can't change one, or themselves. Asking for the role `head_admin`
  gets 403 `outranked`, as changing a head admin does.
- Accounts are disabled and never deleted. A disabled member's votes and passes still count.
- A visit's record gives members' ids, and not their names. Names that only look alike, such as one with
  a Cyrillic `а`, belong to different members.
- A request is signed in once its body has arrived, or before that if it's an upload of over 64 KiB or
  of no stated size. If its member is moved to an earlier role in README.md's list between then and
  its being carried out, it gets 403 even if the new role allows it, and can be sent again.

### Areas, cameras and taxa
- They're never removed. A taxon keeps its parent, and a camera keeps its area.
- The tree is at most 12 levels deep.

### Requests and lists
- Visits are listed in the order that they arrived, and not by the camera's clock. `unvoted=true` also
  lists those that the caller has passed.
- An `idempotency-key` header is ignored, so a repeated request runs again. That does nothing twice,
  but a repeated field check gets 409 `case_closed`, and a repeated deletion 404.
- Names are at most 120 characters. Ids and members' names are at most 64 bytes, in which `ā` counts as
  two, links 2,000 bytes and notes 4,000 bytes.

### Memory and older data
- Toward the uploads' half of the memory, a visit counts as 900 bytes, and a frame as 100 and three for
  each byte of its link and its camera's id.
- That limit is tested before each upload, so the last one that's accepted may go over it. Past it, an
  upload's other refusals come first, and one whose frames were all sent before gets 200.
- Deleting a visit takes memory for a moment, about 150 MB for the largest with the longest links. That
  fits when uploads have filled a server of 512M, but may not on a smaller one.
- Lowering the memory limit, or opening data that an older build filled to three quarters, may leave no
  room for reports. A build from before the limit on uploads can't open today's data.
- Data from before the role of head admin opens with its roles as they were, so its first account is an
  ordinary admin. A new `ADMIN_NAME` adds a head admin to it.
