# Reviews

## 2027-01-07, at 05fe2b9
One bug, which is about speed. I found no wrong answer or lost data outside the gaps listed below.

### Bug: the city's findings take minutes to list when many visits found the same file
**Input.** Register one model that ignores nothing, and the intersections `i0` to `i2000`. For each
n from 0 to 99,999, upload a visit to `iK`, where K is n mod 2001, dated a minute after the last.
Its "after" file is the text `ownK`. So is its "before" file, unless n is a multiple of 10, and then
that's `factory`, as if the controller had lost its settings. Follow `GET /findings?limit=200` until
`next` is null.

**The right answer** is the 9,799 findings in a few seconds at most. If each of those visits finds a
different file instead, just as many come in 49 pages and 0.4 s. It takes a large city some years to
get here, but NOTES.md expects thousands of visits to find the same file, and nothing is removed.

**What it did.** It took 154 s and 3,709 pages, with under three findings to a page on average. Each
page was quick. Twice the history takes at least four times as long.

| Visits | Who found the one file | Findings | Pages | Time |
|-|-|-|-|-|
| 25,000 | every tenth, as above | 2,299 | 240 | 6 s |
| 50,000 | every tenth | 4,799 | 971 | 36 s |
| 100,000 | every tenth | 9,799 | 3,709 | 154 s |
| 20,000, at 500 intersections | all, and nine in ten left it too | 1,996 | 1,997 | 27 s |
| 20,000, at 500 intersections | all, and none left it (2 KB files) | 19,500 | 12,976 | 472 s |

Filtering by cause doesn't help. In the fourth row, `cause=other_intersection` took 1,997 empty
pages and 27 s to say that there were none.

### For the owner to decide
README.md or NOTES.md names each of these. I tried them, and each could hurt a user.
1. **A real visit that says `now` can be dropped, along with its finding.** Upload oak now A/B, then
   oak now B/C, and then have another technician upload oak now A/B. The third gets 200 with the
   first technician's visit, and nothing is saved. NOTES.md says that nothing tells the two apart,
   but here the sender differs and a visit came between. It's what a controller that keeps falling
   back to the same settings would produce, if its files have no clock or counter.
   - The return from C to A raises no finding.
   - The next visit, oak now B/B, gets a false `older_settings`, since it's compared with C.
   - If C is approved, and then the B of the visit in that 200, the replacement is still C.
   - If the first visit was withdrawn, the other technician gets 409 `withdrawn` for their own.
2. **A retry that switches between a typed time and `now` makes a second visit.** oak 1 A/B, then
   oak now A/B, gives a false `older_settings`. Switching either way also lets a technician record a
   withdrawn visit's files again, with 201.
3. **One technician can stop uploads, and the list of findings too.** With `STET_MEMORY=128M`, about
   15,800 uploads with 4,000-byte notes filled the memory in 5 s. Uploads then got 507, even after a
   restart. `GET /findings` got 503, which README.md doesn't mention. Signing in, replacements,
   revoking, withdrawing and disabling the account all still worked.
4. **An unrecorded change of model raises no finding** if the two files have the same bytes.
5. **A dead controller's visit can't be uploaded** without making up a "before" file, since an empty
   one gets 400.
6. **An admin can take over another's account,** by demoting them and resetting their password.

### What I tried, on the built program
- 4,800 random uploads (typed, `now` and repeated), withdrawals, new regions, closings, reopenings
  and approvals, with kills between, against a model of my own. Findings, causes, statuses, filters,
  pages and replacements all agreed.
- Odd times (year 0, leap seconds, microseconds), repeated and odd form parts, files that resemble a
  form's boundary, odd regions and bad queries. `happened_at` also takes an offset such as `+0500`,
  which isn't RFC 3339, but it reads it rightly.
- Strangers and technicians on others' routes, disabled and reset accounts, and reused idempotency
  keys. The same `now`, sent 32 times by 16 callers, made one visit.
- Kills during uploads, which lost none of the 786 that were acknowledged. A second server on the
  same folder, a linked folder and a copied one. With a store's table or live journal cut short or
  missing, it refused to start.
- Files of 4 MiB with two million ranges, read by eight callers at once, and 200 models of 2,500
  regions each.

I didn't try a full disk, or a clock that steps back.
