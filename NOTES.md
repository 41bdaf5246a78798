# Notes

## Open questions
- If a `now` visit is withdrawn and then restored by an engineer, what should its first sender's
  resend get within the hour? It gets 200 with the restored visit, as it always has. That's taken to
  keep rule 14, since it repeats their own upload, though the reply's `uploaded` is the engineer's.

## Rules that must always hold
1. A difference that lies only in ignored regions never raises a finding.
2. Every other difference between what one technician left and the next one found raises a finding,
   with exactly the bytes that differ.
3. Visits are compared in the order they happened, whatever order they were uploaded in.
4. A finding is called a return to older settings, or another intersection's file, only if that
   file really was seen there earlier.
5. A replacement file is offered only if an engineer approved it for that intersection and that
   controller model, and it's the latest such file.
6. An upload that was acknowledged is never lost or altered. Each visit has both of its files, of the
   size and hash that it shows.
7. Only engineers decide what's ignored and what's approved, and nobody who isn't signed in sees
   anything.
8. A finding's `matches` is never a "before" file that raised a finding itself, unless that finding
   is now closed as `intended`, whatever order the visits were uploaded in.
9. Sending the same upload again never records a second visit or undoes a withdrawal, unless an
   engineer says `restore=yes`.
10. A finding never reads `closed` unless an engineer closed it, between those same two visits, with
    every byte that it now reports.
11. Closing never changes which visits have findings, their ranges, or which replacement is offered.
12. A filtered list has exactly the findings of the whole list that pass its filters.
13. A closing or a reopening that was acknowledged is never lost or altered.
14. A `now` upload is never acknowledged as a resend of another account's upload, or of one that's
    over an hour old.

## Other rules
- A byte that only one of two files has is a difference, unless it's in an ignored region.
- Regions belong to a model, and not to an intersection.
- Two files of different models are compared with the regions of the one that was found. A change of
  model isn't a finding by itself.
- New regions apply to all past visits at once, so they can clear old findings or raise new ones.
- A step of the server's clock doesn't keep a cause `pending` any longer, even across a restart.
- An intersection's first visit has no finding, and nor does what a visit itself changed.
- A finding stays, open or closed, while the visits and regions give rise to it.
- A finding is closed just when its visit's latest entry is a closing, its `left` visit is the one it
  was then, and every byte that it reports now was reported then. So new regions, a late upload or a
  withdrawal can open it, or close it again. That takes effect at once, and adds no entry.
- A closing is checked for its body (400), its visit (404), and then its finding and key (409). Only
  then does it count as a repeat, if it has the key, verdict and note of the visit's latest entry. A
  repeat adds nothing and gets that entry, even if another engineer sends it.
- Reopening adds an entry just when the visit's latest is a closing, even if it has no finding now.
- A closing or a reopening that repeats an `idempotency-key` gets its first reply, and adds nothing.
- Settings count as the same if they're of one model, and differ only in its ignored regions.
- Any "after" file can explain a finding, and so can a "before" file whose own visit has none, or
  has one that's closed as `intended`. That goes by the visits, regions and entries as they stand
  now. If no such file has the settings, the cause is `unknown_change`.
- If settings were seen both here and elsewhere, the cause is `older_settings`. Either way, `matches`
  is the latest sighting. Of two at one time, that's an "after" file, or else the one whose
  intersection's code sorts last. A visit at the same time as the finding, or later, explains
  nothing.
- The city's findings with the same time are listed by intersection, from z to a.
- A page of findings keeps to its limit on work, even when thousands of visits found the same file,
  and however many findings are closed or filtered out. A cause takes no more work for that.
- A filter that's empty or given twice gets 400. `cause=pending` lists just the pending findings.
- A list of findings refuses a `from` that isn't a cursor. Other lists don't, and may start again.
- Two visits to one intersection can't have the same time. An identical upload gets 200 and the
  visit that's there, and any other gets 409. An upload's `idempotency-key` header is ignored.
- If only withdrawn visits have that place and time, an upload that's identical to one of them (in
  note, models and files too) gets 409 `withdrawn`, and saves nothing. With a typed time and an
  engineer's or admin's `restore=yes`, it makes a new visit with no approvals.
- A form is read (400) before its `restore=yes` is refused to a technician (403), and that comes
  before every other answer.
- An upload's `happened_at` may be exactly `now`. A new visit is then dated by the server's clock, at
  its `uploaded.at`, and counts just as if that time had been typed.
- A `now` upload saves nothing if any visit there has its note, models and files, typed or not,
  withdrawn or not. It's a resend if its account sent such a visit with `now`, and the server's clock
  is no more than an hour past that. It then gets 200 with that visit, or with the one that was
  brought back at its time, or else 409 `withdrawn`. Any other gets 409 `same_files`, with the latest
  `happened_at` of those visits.
- Any other `now` upload gets 409 `clock_behind`, and saves nothing, if a visit there that
  isn't withdrawn has both its `happened_at` and its `uploaded.at` later than the clock.
- A visit that an earlier release saved counts as sent with `now` if it's dated at its `uploaded.at`.
- A visit needs both files, and neither may be empty, even if the controller was dead on arrival.
- A visit may be any time in the past, but no more than five minutes ahead of the server's clock.
- An upload's intersection and models have to be registered first. Their codes are 1 to 64 of a-z,
  0-9, - and _.
- Either of a visit's files can be approved, even by the engineer who uploaded it. If both are, and
  they're of one model, the "after" file is the later.
- The latest approved file goes by when its visit happened, and not by when it was approved.
- Withdrawing is final. The visit stays listed and its files can be read, but it isn't compared,
  matched or offered.
- When the disk or memory is full, uploads and an engineer's closings get 507. Revoking, withdrawing,
  reopening and shutting someone out still work, from the store's reserve.
- Accounts are disabled and never removed. An admin can change anyone's access but their own, and
  reset anyone's password but an admin's. Admins are trusted with each other's accounts, since one
  can demote another first.
- There are no quotas.
- If someone loses a role while their request's body is still arriving, it saves nothing, and gets
  503, or 401 if it's an upload.
