# Notes

## Open questions
- **Which approved file is the "latest"?** We take the one from the visit that happened last, and
  not the one that was approved last, so that approving a late upload can't bring back old
  settings. To go back on purpose, an engineer revokes the newer approval.
- **What if the controller is dead on arrival?** The spec has both files uploaded, so a visit with
  a missing or empty file is refused. The technician can upload what the new controller came with
  as "before", which raises a finding.
- **Do ignored regions belong to a model or to an intersection?** We assume a controller model,
  since that's what fixes a file's layout.
- **Should an engineer be able to mark a finding as explained?** The spec doesn't say so, and a
  finding stays for as long as the visits and regions give rise to it.
- **Is a change of model between two visits a finding by itself?** We compare only bytes, so a swap
  that no visit recorded raises none if the files agree outside the found model's regions.
- **If another intersection's file turns up here twice, what's the second cause?** We say
  `older_settings`, since it was seen here before. We could count only files that were left here.
- **Can a later visit elsewhere explain a finding?** We say no, so it's `unknown_change` even if
  the other intersection's first visit finds that very file the next day.
- **Should sending a withdrawn visit again bring it back?** It does, as a new visit with no
  approvals. That undoes a mistaken withdrawal, but a laptop that resends can undo a right one.
  We could refuse it, and let engineers restore a visit.
- **May one admin take over another's account?** They can, by demoting them, resetting their
  password and promoting them again. Forbidding that needs a role above admin, to remove one.
- **Should an account have a quota?** There's none, and nothing is ever removed, so one technician
  can fill the disk or memory, and stop everyone's uploads.

## Rules that must always hold
1. A difference that lies only in ignored regions never raises a finding.
2. Every other difference between what one technician left and the next one found raises a finding,
   with exactly the bytes that differ.
3. Visits are compared in the order they happened, whatever order they were uploaded in.
4. A finding is called a return to older settings, or another intersection's file, only if that
   file really was seen there earlier.
5. A replacement file is offered only if an engineer approved it for that intersection and that
   controller model, and it's the latest such file.
6. An upload that was acknowledged is never lost or altered, and sending it again doesn't record a
   second visit, unless it was withdrawn. Each visit has both of its files, of the size and hash
  that it shows.
7. Only engineers decide what's ignored and what's approved, and nobody who isn't signed in sees
   anything.

## Other rules
- A byte that only one of two files has is a difference, unless it's in an ignored region.
- Two files of different models are compared with the regions of the one that was found.
- New regions apply to all past visits at once, so they can clear old findings or raise new ones.
- An intersection's first visit has no finding, and nor does what a visit itself changed.
- Settings count as the same if they're of one model, and differ only in its ignored regions.
- If settings were seen both here and elsewhere, the cause is `older_settings`. Either way, `matches`
  is the latest sighting. Of two at one time, that's an "after" file, or else the one whose
  intersection's code sorts last. A visit at the same time as the finding, or later, explains
  nothing.
- The city's findings with the same time are listed by intersection, from z to a.
- A list of findings refuses a `from` that isn't a cursor. Other lists don't, and may start again.
- Two visits to one intersection can't have the same time. An identical upload gets 200 and the
  visit that's there, and any other gets 409. An upload's `idempotency-key` header is ignored.
- A visit may be any time in the past, but no more than five minutes ahead of the server's clock.
- An upload's intersection and models have to be registered first. Their codes are 1 to 64 of a-z,
  0-9, - and _.
- Either of a visit's files can be approved, even by the engineer who uploaded it. If both are, and
  they're of one model, the "after" file is the later.
- Withdrawing is final. The visit stays listed and its files can be read, but it isn't compared,
  matched or offered.
- When the disk or memory is full, uploads get 507. Revoking, withdrawing and shutting someone out
  still work, from the store's reserve.
- Accounts are disabled and never removed. An admin can change anyone's access but their own, and
  reset anyone's password but an admin's.
- If someone loses a role while their request's body is still arriving, it gets 503 and saves
  nothing.
