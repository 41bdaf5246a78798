# Reviews

## 2027-01-07, at 05fe2b9
One bug, which is about speed. I found no wrong answer or lost data outside the gaps listed below.

### Bug: the city's findings take minutes to list when many visits found the same file
**Input.** Register one model that ignores nothing, and the intersections `i0` to `i2000`. For each
n from 0 to 99,999, upload a visit to `iK`, where K is n mod 2001, dated a minute after the last.
Its "after" file is the text `ownK`. So is its "before" file, unless n is a multiple of 10, and then
that's `factory`, as if the controller had lost its settings. Follow `GET /findings?limit=200` until
`next` is null.

**The right answer** is the 9,799 findings in a few seconds at most. If each of those visits finds a
different file instead, just as many come in 49 pages and 0.4 s. It takes a large city some years to
get here, but NOTES.md expects thousands of visits to find the same file, and nothing is removed.

**What it did.** It took 154 s and 3,709 pages, with under three findings to a page on average. Each
page was quick. Twice the history takes at least four times as long.

| Visits | Who found the one file | Findings | Pages | Time |
|-|-|-|-|-|
| 25,000 | every tenth, as above | 2,299 | 240 | 6 s |
| 50,000 | every tenth | 4,799 | 971 | 36 s |
| 100,000 | every tenth | 9,799 | 3,709 | 154 s |
| 20,000, at 500 intersections | all, and nine in ten left it too | 1,996 | 1,997 | 27 s |
| 20,000, at 500 intersections | all, and none left it (2 KB files) | 19,500 | 12,976 | 472 s |

Filtering by cause doesn't help. In the fourth row, `cause=other_intersection` took 1,997 empty
pages and 27 s to say that there were none.

### For the owner to decide
README.md or NOTES.md names each of these. I tried them, and each could hurt a user.
1. **A real visit that says `now` can be dropped, along with its finding.** Upload oak now A/B, then
   oak now B/C, and then have another technician upload oak now A/B. The third gets 200 with the
   first technician's visit, and nothing is saved. NOTES.md says that nothing tells the two apart,
   but here the sender differs and a visit came between. It's what a controller that keeps falling
   back to the same settings would produce, if its files have no clock or counter.
   - The return from C to A raises no finding.
   - The next visit, oak now B/B, gets a false `older_settings`, since it's compared with C.
   - If C is approved, and then the B of the visit in that 200, the replacement is still C.
   - If the first visit was withdrawn, the other technician gets 409 `withdrawn` for their own.
2. **A retry that switches between a typed time and `now` makes a second visit.** oak 1 A/B, then
   oak now A/B, gives a false `older_settings`. Switching either way also lets a technician record a
   withdrawn visit's files again, with 201.
3. **One technician can stop uploads, and the list of findings too.** With `STET_MEMORY=128M`, about
   15,800 uploads with 4,000-byte notes filled the memory in 5 s. Uploads then got 507, even after a
   restart. `GET /findings` got 503, which README.md doesn't mention. Signing in, replacements,
   revoking, withdrawing and disabling the account all still worked.
4. **An unrecorded change of model raises no finding** if the two files have the same bytes.
5. **A dead controller's visit can't be uploaded** without making up a "before" file, since an empty
   one gets 400.
6. **An admin can take over another's account,** by demoting them and resetting their password.

### What I tried, on the built program
- 4,800 random uploads (typed, `now` and repeated), withdrawals, new regions, closings, reopenings
  and approvals, with kills between, against a model of my own. Findings, causes, statuses, filters,
  pages and replacements all agreed.
- Odd times (year 0, leap seconds, microseconds), repeated and odd form parts, files that resemble a
  form's boundary, odd regions and bad queries. `happened_at` also takes an offset such as `+0500`,
  which isn't RFC 3339, but it reads it rightly.
- Strangers and technicians on others' routes, disabled and reset accounts, and reused idempotency
  keys. The same `now`, sent 32 times by 16 callers, made one visit.
- Kills during uploads, which lost none of the 786 that were acknowledged. A second server on the
  same folder, a linked folder and a copied one. With a store's table or live journal cut short or
  missing, it refused to start.
- Files of 4 MiB with two million ranges, read by eight callers at once, and 200 models of 2,500
  regions each.

I didn't try a full disk, or a clock that steps back.

## 2027-01-07, a second review, at 514cd7c
I found no new bug. I looked where the review above didn't. The code hasn't changed since then, so
its bug and its six gaps are still open.

### For the owner to decide
Each follows from a rule or a gap that README.md or NOTES.md names. I tried them, and each could
hurt a user.
1. **If the server's clock steps back between two `now` visits, they can change places.** Upload oak
   now A/B, set the clock back an hour, and upload oak now B/C. Both get 201, but there's a false
   `unknown_change`. With both "after" files approved, the replacement is the older one, B. The
   ticket does ask for the server's clock, and only the log warns that it went back.
2. **A step back also stalls a refresh.** I changed the regions of a model with 80 files of 4 MiB,
   and at once set the clock back an hour. Its finding was still `pending` 85 s later, after a
   restart and after sending the same regions again. Sending different ones ended that in seconds.
3. **One damaged file affects other intersections too.** Among 600 visits at ten intersections, I
   flipped one bit of a saved "after" file. No wrong bytes were sent, but `/healthz` still said `ok`.
   - `GET /findings` got 500 partway through, with no cursor for the older findings.
   - After new regions, the findings at an undamaged intersection were all still `pending` 70 s
     later. README.md says only that requests which need the damaged file fail.
   - Withdrawing the damaged visit cured both, but the 500 doesn't say which visit that is. The log
     also warns that writes will stop, though they hadn't by the time the data reached 19 GB.
4. **A withdrawal can be undone by accident.** If an engineer's own upload is retried after it was
   withdrawn, it gets 201 and counts again. So does a technician's, if its note gains just a space.

### What I tried, on the built program
- A full disk, simulated by failing the server's writes past 300 MB, with a kill while it was full.
  Uploads got 507. Signing in, findings, replacements, revoking, reopening, withdrawing and disabling
  all worked. Once there was room, uploads and the refresh went on without a restart. Just the 3,628
  acknowledged visits were there, and each had the right "after" file.
- Upgrades from bbcd653, 27bac1c and d722510, each stopped or killed straight after new regions. For
  600 random visits, the findings and replacements were the same as on a new server.
- 4 GB of files, with a kill during their refresh, and 200 uploads of 8 MiB from 100 callers at once.
  A page of findings of 70 MB. With 100,000 visits, 14,000 closings and 2,000 regions, the refresh
  took 13 s, each filtered list under 2 s, and a restart under 1 s.
- Paging the other lists, with withdrawn visits that share a time, 300 entries, codes that begin
  alike, and another intersection's cursor.
- A form cut off at every byte, chunked bodies, transfer encodings, and notes that have NULs or
  aren't UTF-8. Downloads with `HEAD`, `Range` and `If-None-Match`.
- Odd names and passwords, sessions after a logout or a new password, and two admins who demote each
  other at once, of whom just one succeeded in each of 100 tries.
- Losing a role while a body is arriving, which saved nothing. A demoted engineer's small
  `PUT /models/:code` got 403, where NOTES.md says 503. That does no harm.

I didn't try a power failure, or a proxy in front of the server.
