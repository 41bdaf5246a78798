# Notes

## Open questions
There are none.

## Rules that must always hold
1. A difference that lies only in ignored regions never raises a finding.
2. Every other difference between what one technician left and the next one found raises a finding,
   with exactly the bytes that differ.
3. Visits are compared in the order they happened, whatever order they were uploaded in.
4. A finding's `matches` is a file that really was seen earlier, at the place that its cause says.
   It's never a "before" file that raised a finding itself, unless that finding is now closed as
   `intended`, whatever order the visits were uploaded in.
5. A replacement file is offered only if an engineer approved it for that intersection and that
   controller model, and it's the latest such file.
6. An upload, a closing or a reopening that was acknowledged is never lost or altered. Each visit
   has both of its files, of the size and hash that it shows.
7. Only engineers decide what's ignored and what's approved, and nobody who isn't signed in sees
   anything.
8. Sending the same upload again never records a second visit or undoes a withdrawal, unless an
   engineer says `restore=yes`. A `now` is acknowledged as a resend only if it repeats a `now` that
   the same account sent no more than an hour ago. If an engineer has restored that visit since, the
   resend gets 200 with the restored one, even though its `uploaded` is the engineer's.
9. A finding never reads `closed` unless an engineer closed it, between those same two visits, with
   every byte that it now reports.
10. Closing never changes which visits have findings, their ranges, or which replacement is offered.
11. A filtered list has exactly the findings of the whole list that pass its filters.

## Other rules
These are the ones that neither SPEC.md nor README.md gives.

### Uploads
- A code is 1 to 64 of a-z, 0-9, - and _.
- Neither of a visit's files may be empty, even if the controller was dead on arrival.
- An upload gets the first of these answers that applies. Its `idempotency-key` header is ignored.
  1. 400 if its form can't be read.
  2. 403 if a technician says `restore=yes`.
  3. 404 if its intersection isn't registered.
  4. 400 `in_future` if it's dated more than five minutes ahead of the server's clock. Any time in
     the past will do.
  5. 400 `unknown_model` if either of its models isn't defined.
  6. For a `now` with the note, models and files of any visit there: if it's a resend (rule 8), 200
     with the visit, or 409 `withdrawn` if that wasn't restored. Otherwise 409 `same_files`.
  7. For any other `now`, 409 `clock_behind` if the clock is behind a visit there.
  8. If a visit there that isn't withdrawn has the same time, 200 with that visit if it has the same
     note, models and files, and otherwise 409 `same_time`.
  9. 409 `withdrawn` if a withdrawn visit there has the same time, note, models and files, unless an
     engineer says `restore=yes`.
  10. 201 with a new visit. One that said `now` counts just as if its time had been typed.
- A visit that an earlier release saved counts as sent with `now` if it's dated at its
  `uploaded.at`.
- A withdrawn visit stays listed and its files can be read, but it isn't compared, matched or
  offered.

### Findings
- A byte that only one of two files has is a difference, unless it's in an ignored region.
- Regions belong to a model, and not to an intersection. Two files of different models are compared
  with the regions of the one that was found, and a change of model isn't a finding by itself.
- An intersection's first visit has no finding, and nor does what a visit itself changed.
- Findings, their causes and their statuses go by the visits, regions and entries as they stand now.
  So new regions, a late upload or a withdrawal can at once raise a finding, clear it, open it or
  close it again, and none of that adds an entry.
- Any file that rule 4 allows can be a `matches`, if it's of the model that was found and differs
  from that file only in ignored regions. It has to be from a strictly earlier time. The latest at
  the finding's own intersection comes first, and then the latest elsewhere. Of two at one time,
  that's an "after" file, or else the one whose intersection's code sorts last.
- A step of the server's clock doesn't keep a cause `pending` any longer, even across a restart.
- The city's findings with the same time are listed by intersection, from z to a.
- A page of findings keeps to its limit on work, even when thousands of visits found the same file,
  and however many findings are closed or filtered out. A cause takes no more work for that.
- A filter that's empty or given twice gets 400. `cause=pending` lists just the pending findings.
- A list of findings refuses a `from` that isn't a cursor. Other lists don't, and may start again.

### Closings
- A closing is checked for its body (400), its visit (404), and then its finding and key (409). Only
  then does it count as a repeat, if it has the key, verdict and note of the visit's latest entry. A
  repeat adds nothing and gets that entry, even if another engineer sends it.
- Reopening adds an entry just when the visit's latest is a closing, even if it has no finding now.
- A closing or a reopening that repeats an `idempotency-key` gets its first reply, and adds nothing.

### Approvals
- Either of a visit's files can be approved, even by the engineer who uploaded it. If both are, and
  they're of one model, the "after" file is the later.
- The latest approved file goes by when its visit happened, and not by when it was approved.
- An approval or a withdrawal that's repeated keeps its first author and time.
- A withdrawn visit still shows its approvals. They can be revoked, but approving one of its files
  gets 409 `withdrawn`.

### Accounts and a full server
- Accounts are disabled and never removed. An admin can change anyone's access but their own, and
  reset anyone's password but an admin's.
- If someone loses a role while their request's body is still arriving, it saves nothing. It may get
  either 403 or 503, or 401 if it's an upload.
- When the disk or memory is full, uploads and an engineer's closings get 507. Revoking,
  withdrawing, reopening and shutting someone out still work, from the store's reserve.
