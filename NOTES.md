# Notes

## Open questions
SPEC.md leaves these open. Each has the answer that the service gives today.

1. **Is a broad label a "possible predator"?** Yes, if it could be one: a predator, anything within
   a predator group, or any group that contains a predator. So one vote of `mammal`, or even
   `animal`, in a sanctuary goes to a ranger. That errs toward wasted trips.
2. **How much support is enough?** At least three reviewers, and at least three for each one against.
3. **Which disagreements need an expert?** Those where three reviewers back a label and it still
   isn't agreed, and those where three or more have voted, some conflict, and they agree on no more
   than "an animal". Stoat, weasel and ferret just settle as `mustelid`.
4. **What makes frames "nearby"?** The same camera, and at most 60 seconds from one to the next.
5. **What if a frame arrives after its visit was reviewed?** It starts a new visit. Otherwise a late
   picture of a stoat could vanish into a visit that was already settled as empty.
6. **May an expert dismiss a predator report?** No. Only a ranger's field check ends one.

## What must always hold
1. A possible predator in a sanctuary goes to a ranger on its first vote, and stays there until a
   ranger's field check closes it. No votes dismiss it, even if its reporter takes theirs back.
2. A visit settles at the most specific group that has enough support, and at nothing else.
3. A broad label never counts against a species within it.
4. I have one current vote on a visit, and nobody else can change it.
5. Volunteers alone never settle a disagreement, or an animal that's new to the area.
6. Every frame is in exactly one visit, and none is added to a visit that has been reviewed.
7. A closed case never changes.
