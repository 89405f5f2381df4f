# Notes

## What must always hold
1. A possible predator in a sanctuary goes to a ranger on its first vote, and stays there until a
   ranger's field check closes it. No votes dismiss it, even if its reporter takes theirs back. If
   the vote or ruling is older than the sanctuary, it goes before anything else in its review changes.
   No such visit is ever deleted.
2. A visit settles at the most specific group that has enough support, and at nothing else.
3. A broad label never counts against a species within it.
4. I have one current vote on a visit, and nobody else can change it. It goes only if I take it back,
   or an admin deletes the whole visit.
5. No visit is `settled` while its current votes are in dispute. Later votes can end a dispute
   without an expert: stoat, stoat, nothing is `disputed`, and a fourth vote of stoat settles it where
   stoats are listed. Volunteers' votes never settle a visit at a group while two of them name an
   unlisted animal within it.
6. Every frame is in exactly one visit, and none is added to a visit that has been reviewed.
7. A closed case never changes, and is never deleted.
8. No reply to a volunteer or an uploader depends on a note, or on who else reviewed, passed or holds
   a visit.
9. Once marking a sanctuary or a predator replies with `more` false, every recent visit there with a
   vote or ruling for a possible predator is with a ranger or closed.
10. Only a head admin can remove an admin.
11. However many ask at once, no visit is handed to me while others hold it for all the votes that it
    wants.
12. I get fewer items than I asked for only when no other visit could be handed to me.
13. A hold or a pass never changes a visit's status, label or tally.
14. Once a visit has been deleted, no reply shows it or any of its frames.
15. Deleting one visit changes no other.
16. No request reads or saves anything that its member isn't allowed to at that moment.
17. A vote or ruling that gives a count never applies to a different number of frames, unless it raises
    a report.
18. Uploads alone never leave the server too full to take a predator report.

## Other rules
- A possible predator is a predator, anything within a predator group, or any group that contains a
  predator. So one vote of `mammal`, or even `animal`, in a sanctuary goes to a ranger.
- A label has enough support with at least three reviewers, and at least three for each one against.
- A disagreement needs an expert if three reviewers back a label and it still isn't agreed, or if three
  or more have voted, some conflict, and they agree on no more than "an animal". Stoat, weasel and
  ferret just agree on `mustelid`.
- Frames are nearby if they're from the same camera, with at most 60 seconds from one to the next.
- A frame that arrives after its visit was reviewed starts a new visit. One that arrives while the first
  reviewers are still looking does join, and their votes count for it too unless they give a count.
- A `frame_count` of null gets 400. A vote or ruling with a wrong count is accepted if it gives its own
  visit its first report, even when the report is for an older vote or ruling. It then counts as any
  other does.
- An expert can't dismiss a predator report. Only a ranger's field check ends one.
- Rangers hear of reports by listing `with_ranger` visits. Nothing is pushed or mailed, and any ranger
  may close a case in any sanctuary.
- Anyone may join, and then sees every visit's area and picture links. One person with three accounts
  could settle a visit, and with 100 could shut other voters out of it, though neither dismisses or
  blocks a report. Five accounts could pass a visit until it's stuck, and three could keep 20 visits
  from being handed to anyone else by asking again every ten minutes.
- Frames are kept in memory until their visit is deleted. The limit on them is tested before each
  upload, so the last one that's accepted may go over it. Past it, an upload's other refusals still
  come first, and one whose frames were all sent before still gets 200.
- The service keeps an https link to each picture, and never fetches it. Spaces and letters such as ā
  have to be percent-encoded.
- An upload is saved whole or not at all. Sending a camera's link again changes nothing, and gets 409
  `image_reused` if its time differs, unless its visit has been deleted. The reply's `field` names the
  first such frame, counting from 0, as in `frames[617].image_url`. Any time in the years 0 to 9999 is
  accepted, even a future one.
- A frame that fills the gap between two unreviewed visits merges them. Both ids go on working.
- A visit that has 10,000 frames takes no more, and isn't merged. An upload whose merges would move
  tens of thousands of frames in all may get 422, and then has to be sent in smaller parts.
- A deletion can't be undone, and only the server's log says who asked for it. Uploading the same card
  again brings its pictures back, as new frames.
- One request also deletes a visit of 19,999 frames, which is the largest that a merge can make.
- A deleted visit's links can stay in the store's files for a day, and stay in earlier backups. The
  pictures themselves are left wherever they're hosted.
- Visits are listed in the order that they arrived, and not by the camera's clock.
- A visit takes 100 voters. After that, a new voter gets 409, unless theirs is its first report.
- A hold is over once exactly 10 minutes have gone by on the server's clock. Nothing ends it early but
  its member's next request for work, their vote or pass, a new frame or the visit's deletion. So it
  outlasts a refused vote, a withdrawal, other people's votes and its member's being disabled.
- A request for work with no body is the same as one with `{}`.
- A request for work reads past the visits that still want votes but can't go to its caller, while
  other writes wait. So a member who is ahead of everyone else by about half a million votes or passes
  could get 422, until others catch up.
- A `with_ranger` visit with no votes left comes in the first group while its area is a sanctuary. Once
  its area isn't one, it comes in the second, with or without votes.
- A pass can't be taken back, except by voting. It's accepted on a visit that wants no votes, and raises
  no report, even on a visit whose old vote has since become a possible predator.
- A frame that starts a new visit beside a reviewed or full one leaves that one's passes and holds.
- `unvoted=true` goes by votes alone, so it lists visits that the caller has passed. `stuck=false` is
  the same as leaving it out.
- A vote can't overturn a ruling, but can still raise a report. Any expert may replace a ruling.
- A ruling of a possible predator in a sanctuary raises a report. Any other ruling that leaves the
  visit `decided` puts its animal on the area's list. Replacing the ruling doesn't take it off,
  and the visits that it settled stay settled.
- If several old labels on a visit have become possible predators, its report names one of them, which
  is the ruling's if that's among them.
- A visit whose last frame is dated in the future counts as recent.
- One save of an area or a taxon raises at most 2,000 reports, on visits with 10,000 votes in all. A
  visit with fewer than five votes counts as having five.
- A field check is final, and doesn't add to the area's list. `?unlisted=true` goes by the ranger's label
  alone, whatever the votes were, and whether or not the area is still a sanctuary.
- `animal` and `nothing` are never news, and can't be listed.
- Listing an animal, by hand or by a ruling, settles the visits that were waiting for it and for no
  other, up to 20,000 votes in all, which is 6,666 visits of three votes. Listing it again settles
  more. Visits that go on waiting don't count toward that limit. But a listing does read those that
  wait for both its animal and another, so a few hundred thousand of them, or a few thousand with 100
  varied votes each, could get it 422 and save nothing.
- A settled visit is judged again only when a vote on it is next cast or withdrawn, even if that only
  repeats a vote. So taking an animal off a list unsettles nothing by itself.
- An `idempotency-key` header is ignored, so a repeated request runs again. That does nothing twice,
  but a repeated field check gets 409 `case_closed`, and a repeated deletion 404.
- Areas, cameras and taxa are never removed. A taxon keeps its parent, and a camera keeps its area.
  The tree is at most 12 levels deep.
- `is_predator` on a group covers everything within it.
- A member has one role. An admin may make other admins, but can't change one, or themselves. Asking
  for the role `head_admin` gets 403 `outranked`, as changing a head admin does.
- A request is signed in once its body has arrived, or before that if it's an upload of over 64 KiB or
  of no stated size. If its member is moved to an earlier role in README.md's list between then and
  its being carried out, it gets 403 even if the new role allows it, and can be sent again.
- Accounts are disabled and never deleted. A disabled member's votes still count.
- Names are at most 120 characters. Ids and members' names are at most 64 bytes, in which `ā` counts as
  two, links 2,000 bytes and notes 4,000 bytes.
