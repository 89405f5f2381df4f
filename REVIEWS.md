# Reviews

## 2027-01-08, at eae420d

**No bug was found.** All of this was tried on the built server:
- 50,000 random steps, compared with a separate model of README.md and NOTES.md. They covered uploads
  and merges, votes, passes, work and its order, rulings, field checks, lists, marking, deletion,
  paging with filters, and kills with a restart.
- Every role and a stranger on 15 routes, and an admin against the head admin. Odd times, links, names,
  ids, cursors and bodies.
- Races: 30 members asking for work, 300 deletions against a stoat vote, and one upload sent 8 times.
- A hold on the real clock and across a kill, which still held at 595 s and was over at 602 s.
- Listing and marking 7,000 visits with passes and labels 12 deep, 300 sanctuaries, 1,500 taxa, and
  merging and deleting 19,999 frames with the longest links. None of those requests took over 0.4 s.
- Filling the memory, at limits from 256 MB to 2 GB, and restarting when it was full.

### For the owner to decide
Each of these was seen, and could hurt a user. The worst come first. README.md or NOTES.md gives the
rule behind each of the first eight.

1. **Should a vote count for a frame that its voter never saw?** Three volunteers are handed a
   sanctuary's visit of one frame. A second frame joins it, and they then vote `nothing`. It settles as
   `nothing` with both frames, so a stoat in the second would be handed to nobody.
2. **Should a camera's clock decide what's recent?** A frame dated 2000-01-01 is uploaded today, and
   gets three votes of `stoat`. Its area is then made a sanctuary. The reply has `more` false, and the
   visit stays `new_to_area`, with no report. A camera whose clock has reset would do that.
3. **How should pictures of people leave a predator case?** (This is also NOTES.md's open question.) In
   a sanctuary, Ann votes `mammal` and corrects it to `person`, and a ranger closes the case as `person`.
   Deleting it gets 409 before and after that, and any member can still read its frames.
4. **Should a disabled member's votes and passes still count?** Anyone may join. Three new accounts
   settle a sanctuary's visit as `nothing`, and five pass another until it's stuck. After an admin
   disables all five, both visits stay so, and neither is handed out. Only the second is in a list that
   experts work from.
5. **Should an expert hear of a new animal that's outvoted?** Where only weka is listed, two votes of
   `kakapo` and six of `weka` settle as `weka`. Five of `kakapo` after a ruling of `nothing` leave the
   visit `decided`. Neither is `disputed` or `new_to_area`.
6. **Should correcting a ruling undo its listing?** An expert rules `takahe`, and replaces it with
   `pukeko`. Takahē stays listed, and another visit that was waiting for it stays `settled`.
7. **Should a full server still take a predator report?** With `STET_MEMORY=512M` and about a million
   frames, a vote of `stoat` in a sanctuary gets 507.
8. **Should a listing say when it has left some visits?** With 7,000 waiting for takahē, listing it gets
   204 and leaves 334 as `new_to_area`. Marking has `more` for that, but a listing gives no sign.
9. **Should a full server still delete a large visit?** On the server in 7, deleting a visit of 10,000
   frames gets 507, even after a restart, though one of 3,000 gets 200. With 2,000-byte links, that also
   happens at 1 GB. It's the server library's limit and nothing is lost, but deleting is how an admin
   makes room, and NOTES.md doesn't list it among the requests that get 507.
10. **Should ending a sanctuary let a predator's visit be deleted?** The visit in 2 gets 409
    `needs_ranger`. Once an admin saves its area with `is_sanctuary` false, deleting it gets 200.
11. **Should a record give members' names?** It has only their ids, and `GET /members` gets 403 for an
    expert or a ranger. So a ranger can't tell whom to ask about a report.

Two sentences are slightly off. README.md says that any vote sends a `needs_ranger` visit to a ranger,
but with 100 voters, a new voter's `nothing` gets 409 `too_many_votes`. NOTES.md's limit of 64 on a
member's name reads as characters, but a name of 64 `ā`s is refused.
