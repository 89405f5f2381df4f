# Reviews

## 2027-01-08, at eae420d

**No bug was found.** All of this was tried on the built server:
- 50,000 random steps, compared with a separate model of README.md and NOTES.md. They covered uploads
  and merges, votes, passes, work and its order, rulings, field checks, lists, marking, deletion,
  paging with filters, and kills with a restart.
- Every role and a stranger on 15 routes, and an admin against the head admin. Odd times, links, names,
  ids, cursors and bodies.
- Races: 30 members asking for work, 300 deletions against a stoat vote, and one upload sent 8 times.
- A hold on the real clock and across a kill, which still held at 595 s and was over at 602 s.
- Listing and marking 7,000 visits with passes and labels 12 deep, 300 sanctuaries, 1,500 taxa, and
  merging and deleting 19,999 frames with the longest links. None of those requests took over 0.4 s.
- Filling the memory, at limits from 256 MB to 2 GB, and restarting when it was full.

### For the owner to decide
Each of these was seen, and could hurt a user. The worst come first. README.md or NOTES.md gives the
rule behind each of the first eight.

1. **Should a vote count for a frame that its voter never saw?** Three volunteers are handed a
   sanctuary's visit of one frame. A second frame joins it, and they then vote `nothing`. It settles as
   `nothing` with both frames, so a stoat in the second would be handed to nobody.
2. **Should a camera's clock decide what's recent?** A frame dated 2000-01-01 is uploaded today, and
   gets three votes of `stoat`. Its area is then made a sanctuary. The reply has `more` false, and the
   visit stays `new_to_area`, with no report. A camera whose clock has reset would do that.
3. **How should pictures of people leave a predator case?** (This is also NOTES.md's open question.) In
   a sanctuary, Ann votes `mammal` and corrects it to `person`, and a ranger closes the case as `person`.
   Deleting it gets 409 before and after that, and any member can still read its frames.
4. **Should a disabled member's votes and passes still count?** Anyone may join. Three new accounts
   settle a sanctuary's visit as `nothing`, and five pass another until it's stuck. After an admin
   disables all five, both visits stay so, and neither is handed out. Only the second is in a list that
   experts work from.
5. **Should an expert hear of a new animal that's outvoted?** Where only weka is listed, two votes of
   `kakapo` and six of `weka` settle as `weka`. Five of `kakapo` after a ruling of `nothing` leave the
   visit `decided`. Neither is `disputed` or `new_to_area`.
6. **Should correcting a ruling undo its listing?** An expert rules `takahe`, and replaces it with
   `pukeko`. Takahē stays listed, and another visit that was waiting for it stays `settled`.
7. **Should a full server still take a predator report?** With `STET_MEMORY=512M` and about a million
   frames, a vote of `stoat` in a sanctuary gets 507.
8. **Should a listing say when it has left some visits?** With 7,000 waiting for takahē, listing it gets
   204 and leaves 334 as `new_to_area`. Marking has `more` for that, but a listing gives no sign.
9. **Should a full server still delete a large visit?** On the server in 7, deleting a visit of 10,000
   frames gets 507, even after a restart, though one of 3,000 gets 200. With 2,000-byte links, that also
   happens at 1 GB. It's the server library's limit and nothing is lost, but deleting is how an admin
   makes room, and NOTES.md doesn't list it among the requests that get 507.
10. **Should ending a sanctuary let a predator's visit be deleted?** The visit in 2 gets 409
    `needs_ranger`. Once an admin saves its area with `is_sanctuary` false, deleting it gets 200.
11. **Should a record give members' names?** It has only their ids, and `GET /members` gets 403 for an
    expert or a ranger. So a ranger can't tell whom to ask about a report.

Two sentences are slightly off. README.md says that any vote sends a `needs_ranger` visit to a ranger,
but with 100 voters, a new voter's `nothing` gets 409 `too_many_votes`. NOTES.md's limit of 64 on a
member's name reads as characters, but a name of 64 `ā`s is refused.

## 2027-01-08, at 6bcfe50

**One small bug was found.** This review looked where the one above didn't, on the built server:
- Changing a member's role, or disabling them, while a request of theirs is still arriving. Old tokens
  after a new password, a logout, being disabled and a kill.
- Opening data from the builds at fe64e3f and 54dbb74, each with about 900 visits of every status, and
  then marking, listing, handing out and deleting those. One had 40,000 frames.
- Paging a visit's frames while it's merged away, which starts again and skips none, and paging 500
  frames with the same time. Gaps within a millisecond of 60 seconds, leap seconds, and misspelt fields.
- The largest listing, marking, merge and deletion among 300 busy callers. None took over 0.8 s.
- A journal that's cut short, altered, missing or behind a link, two servers on one folder, a file that
  can't grow, and README.md's example as it's written.

### Bugs
1. **A member whose role has been changed can still close a predator case, or rule on a visit, with a
   request that they began earlier.**
   - **Input:** A ranger sends the headers of `POST /visits/V/field-check`, with a `content-length`, and
     holds back the body. The head admin sends `PATCH /members/:id` with `{"role":"admin"}` for them,
     and gets 200. Ann then votes `stoat` on V, which is in a sanctuary. The former ranger now sends the
     body, `{"label":"nothing","found_predator":false}`.
   - **Right answer:** 403, with V still `with_ranger`. README.md says "Only a ranger can close a case",
     and so does rule 1 in NOTES.md. This member wasn't a ranger at any time since the report. The same
     request sent afresh gets 403, and so does the held one if they're made an `expert` instead.
   - **What it did:** 200. V is `closed` for good, and its record has the admin's field check.
   - An expert who is made a `ranger` or an `admin` can rule in the same way, which also lists the
     animal, and a volunteer who is made an `uploader` can vote. The window isn't brief: with a space
     sent every 10 seconds, a field check and a ruling were both saved 5 minutes after the change.

### For the owner to decide
Each of these was seen. The eleven questions above are still open. NOTES.md gives the rule behind the
first two.

12. **Should a ranger's field check keep a new animal from the experts?** In a sanctuary that doesn't
    list kākāpō, one volunteer votes `animal` and four vote `kakapo`. A ranger closes the case as
    `kakapo`. It's never `new_to_area`, and kākāpō isn't listed.
13. **Should a closed case take a new report?** A vote of `animal` is closed as `weka`. A volunteer who
    then sees a stoat in its frames gets 409 `case_closed`, and no ranger hears of it.
14. **Should names that look alike be refused?** With `ann` taken, a stranger can join as `аnn`, with a
    Cyrillic `а`. An admin who is making Ann a ranger has only the name to tell them apart.
15. **Should `image_reused` say which frame it means?** One such link among 1,000 refuses the whole
    upload, and the reply names neither the link nor its place.
16. **Should listing and marking work however large the tree is?** These sizes seem beyond a real
    network, so they aren't counted as bugs, but NOTES.md gives neither limit. Each gets 422 `over_cpu`:
    - listing or ruling `takahe` in a sanctuary where 7,000 visits wait for it, when 1,500 taxa are each
      marked as a predator. With 1,000, the listing works.
    - marking a predator, with 1,000 sanctuaries and unreported votes elsewhere for 1,500 different
      possible predators. With 500 sanctuaries, it works.
17. **Should the server start on a journal that was cut short after a kill?** With half of the file cut
    off, as by a bad copy, it starts with 8 of its 30 reports, and logs only that it removed 45 bytes.
    That's the server library's way of starting. After a clean stop, it refuses the same damage.
