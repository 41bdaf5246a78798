# Signal Cabinet File History

An HTTP service that keeps traffic signal settings files from repair visits, and finds unexplained
changes between what one technician left and the next one found. Engineers close each one once
they've looked into it. It also gives a technician who replaces a controller the latest approved file
for that intersection.

## Running it

    stet build
    ADMIN_NAME=root ADMIN_PASSWORD='a long password' tmp/main

It listens on `HOST`:`PORT` (127.0.0.1:8080), and keeps everything in the folder `DATA` (data/). The
two `ADMIN_` settings add the first admin. With curl and jq, in another shell:

```sh
api=http://127.0.0.1:8080
token=$(curl -s $api/login --json '{"name":"root","password":"a long password"}' | jq -r .token)
call() { curl -s -H "Authorization: Bearer $token" "$api$@"; }

call /intersections/oak-5th -X PUT --json '{"name":"Oak & 5th"}'
call /models/asc3 -X PUT --json '{"ignored":[{"start":0,"end":4,"label":"clock"}]}'

# A repair lengthens the green, and the next visit finds it short again.
printf '0900green=20' > found.bin; printf '0930green=35' > left.bin; printf '1400green=20' > next.bin
visit=$(call /intersections/oak-5th/visits -F model=asc3 -F happened_at=2026-11-02T09:00:00-05:00 \
  -F before=@found.bin -F after=@left.bin | jq -r .id)
call /intersections/oak-5th/visits -F model=asc3 -F happened_at=2026-12-14T14:00:00-05:00 \
  -F before=@next.bin -F after=@left.bin
call /findings | jq -c '.items[] | {cause, ranges}'
# {"cause":"older_settings","ranges":[{"start":10,"end":12}]}

# An engineer records what happened, which leaves nothing open.
read found key <<< "$(call /findings | jq -r '.items[0] | "\(.found.visit) \(.key)"')"
call /visits/$found/closure -X PUT --json '{"key":"'$key'","verdict":"unintended","note":"Old card"}'
call '/findings?status=open'
# {"items":[],"next":null}

call /visits/$visit/files/after/approval -X PUT
call '/intersections/oak-5th/replacement?model=asc3'
# 0930green=35
```

## Backing up and restoring
The data folder is the city's only record. **To back it up,** stop the server (Ctrl-C or SIGTERM),
wait for it to exit, copy the whole folder, and start the server again:

    cp -a data backup-2027-01-07

A copy that's made while the server runs may be unusable. Keep backups on another machine, and keep
them private, since they have every file and account. The server doesn't know about these copies, so
its log still says that it knows of no backup.

**To restore one,** stop the server, move any data folder aside, put a copy of the backup in its
place, and start the server:

    mv data data-replaced
    cp -a backup-2027-01-07 data

All that happened after the backup is undone. So upload those visits again, and repeat any
withdrawals, closings and reopenings, and any changes to approvals, regions and accounts.

Take a backup before an upgrade too, since an earlier release may refuse the data afterward. The
first start after one needs some free space, and otherwise stops with nothing changed.

## Limits
- Admins are trusted with each other's accounts. One can demote another, reset their password, and
  sign in as them.
- There are no quotas, and nothing is ever removed. So one account can fill the disk or memory,
  which stops everyone's uploads. Each closing keeps a copy of its model's regions in memory, which
  is about 110 KB if there are as many as a request can hold.
- An upload that says `now` is known as a resend for only an hour, by the server's clock, and only
  from the same account. Otherwise it gets 409 `same_files`.
- A typed time that differs from a visit's makes another visit, even if all else is the same. So a
  `now` that's retried with a typed time is saved twice, unless that's the very time that it shows.
- A different note makes a different visit, even if it differs by a space. So a withdrawn visit
  that's sent with another note is saved, and counts.
- If the server's clock steps back, a `now` gets 409 `clock_behind` wherever a visit's `happened_at`
  and `uploaded.at` are both later than the clock. That lasts until the clock catches up, or that
  visit is withdrawn. Anywhere else, a `now` gets the clock's time, right or wrong.

## Routes
An engineer may do all that a technician may, and an admin all that an engineer may.

| Route | Who | What it does |
|-|-|-|
| `POST /login` | anyone | `{name, password}` gives a bearer `token` |
| `GET /healthz` | anyone | Says whether the server is ready |
| `POST /logout`, `POST /password` | technician | The second takes `{old_password, password}` |
| `GET /intersections`, `GET /models` | technician | Lists them |
| `POST /intersections/:code/visits` | technician | Uploads a visit (below) |
| `GET /intersections/:code/visits`, `GET /visits/:id` | technician | Shows visits, latest first |
| `GET /findings`, `GET /intersections/:code/findings` | technician | Lists findings, latest first, with any filters (below) |
| `GET /visits/:id/closures` | technician | Lists the visit's entries, latest first, even if it's withdrawn |
| `GET /intersections/:code/replacement?model=` | technician | Downloads the latest approved file. `x-visit`, `x-side` and `x-sha256` say which it is |
| `PUT /intersections/:code` | engineer | `{name}` registers or renames one |
| `PUT /models/:code` | engineer | `{ignored: [{start, end, label}]}` defines a model, or replaces its regions |
| `GET /visits/:id/files/:side` | engineer | Downloads the `before` or `after` file |
| `PUT` or `DELETE /visits/:id/files/:side/approval` | engineer | Approves that file, or revokes that |
| `POST /visits/:id/withdrawal` | engineer | Sets aside a visit that was uploaded by mistake |
| `PUT /visits/:id/closure` | engineer | `{key, verdict, note}` closes what that visit found, and gives the entry |
| `DELETE /visits/:id/closure` | engineer | Reopens it, and gives the latest entry, or null if it was never closed |
| `GET /members`, `POST /members` | admin | The second takes `{name, password, role}` |
| `PUT /members/:id/access`, `PUT /members/:id/password` | admin | `{role, disabled}` and `{password}` |

**An upload** is a multipart form with the files `before` and `after`, of up to 4 MiB each, the
controller's `model`, and `happened_at`, an RFC 3339 time with its offset or the word `now`. It may
have a `note`, and an `after_model` if the controller was replaced with another kind. All but the two
files are text fields, and a form with any other part is refused.

**A withdrawn visit** that's sent again gets 409 `withdrawn`, whoever sends it. To bring it back, an
engineer types the time that it shows and adds the text field `restore=yes`, which makes a new visit
with no approvals. The field changes no other answer, except that any other value gets 400, and a
technician's `restore=yes` gets 403.

**Technicians: use `happened_at=now`** when you upload from the cabinet, straight after the repair.
The visit is then dated by the server's clock, at its `uploaded.at`. If you upload later, type the
time of the repair, or the visit may land after ones that really followed it.
- If you get no reply, send it again from the same account within the hour. That gets 200 and the
  visit, with its first time, or 409 `withdrawn`.
- Any other `now` with the note, models and files of a visit there gets 409 `same_files`, and saves
  nothing, even if that visit's time was typed or it was withdrawn. The message gives the time of the
  latest such visit. If yours is a new one, type its time.
- Don't switch to a typed time when you retry, since another time makes another visit. If the retry
  is late, look at the intersection's visits first, and type the time only if yours isn't there.

**A finding** has the file that was `left`, the one that was `found`, and the `ranges` where they
differ. Bytes count from 0, and a range or region doesn't include its `end`. Its `cause` is
`older_settings` or `other_intersection`, with the file that it `matches`, or `unknown_change`. It's
`pending` while the model's files are read again after a change to its regions. A "before" file that
raised a finding is never the `matches` of another, unless its own is now closed as `intended`. Its
`status` is `open` or `closed`, and its `closure` is the entry that closes it, or null. Its `key` is
opaque, and is the same just when its two visits and its ranges are.

**A closing** has the finding's present `key`, a `verdict` of `intended` or `unintended`, and a `note`
of up to 4,000 bytes that isn't blank. It gets 409 `no_finding` if the visit has none, and 409
`changed` for any other key. It approves no file. Ignoring more bytes leaves the finding closed.
Uncovering another changed byte opens it, as does a new `left` visit, until things go back.

**An entry** has an `action` of `closed` or `reopened`, the closing's `key`, `verdict` and `note`
(null for a reopening), and who it's `by`. Only a visit's latest entry counts.

**The filters** are `status`, `cause`, `since` and `until`, in any combination. A `pending` finding
passes every `cause`. The times are RFC 3339 (never `now`), with a `+` written as `%2B`, and go by
when the `found` visit happened. `since` is included, and `until` isn't. A bad value or an unknown
parameter gets 400.

**A list** is `{items, next}`. Pass `next` as `?from=`, with a `limit` of up to 200, until it's null.
A page of findings may be short or empty before that.

## What's proved, and what isn't
NOTES.md has the rules, and `stet prove --list-claims` lists the claims. Here "engineer" includes
admins. Two files have the "same settings" if they're of one model, and differ only in its ignored
regions. To find those, the server saves each file's "fingerprint", a hash of the bytes that aren't
ignored. When a model's regions change, a background "refresh" takes its fingerprints again.

**Proved of the saved data,** for every route and job (`State.rules` in src/state.stet):
- A recorded visit's facts and files are never rewritten or removed, and a withdrawal is final.
- Only engineers register intersections, set regions, approve, revoke or withdraw. No intersection
  or model is removed. New regions always call for a refresh.
- Only an engineer adds a visit that's identical to a withdrawn one, time and all.
- Only an engineer adds an entry, under their own id, and none is rewritten or removed.
- Each visit has both of its files, of the size and hash that it shows.
- No two visits to one intersection have the same time, unless one is withdrawn.
- Once a refresh has ended, each file's fingerprint is up to date, unless its visit is withdrawn.
- What's saved to avoid reading files is right whenever it's marked as up to date. That means the
  fingerprints, and whether each closing still covers its finding.
- A "before" file that's marked as explaining nothing, under today's regions, really has a finding
  that isn't closed as `intended`, unless its visit is withdrawn.

The first four points are also checked on every change. The rest (src/validity.stet) are proved of a
new server and of each change to it, and aren't checked at run time or when data is loaded.

**Proved of findings,** from the files' bytes and today's regions (src/finding_rules.stet):
- A visit has a finding just when a byte outside the ignored regions differs from what was left by
  the visit that happened last before it there. Withdrawn visits don't count.
- A finding names those two files, and has exactly those bytes, as ordered ranges that can't be
  joined. That holds while its cause is `pending` too.
- The cause is `pending` just while the model's refresh is under way.
- Otherwise `matches` is the latest earlier file with the same settings at that intersection, or
  else the latest elsewhere. The cause says which, or is `unknown_change` if there's none. A "before"
  file that raised a finding doesn't count, unless that's closed as `intended`. The order of the
  uploads has no say, even in a tie.
- A finding is `closed` just when its visit's latest entry is a closing, and it has the same `left`
  visit as it had then, and no byte that it didn't have then. Its `closure` is that entry.
- Two findings have the same key just when they have the same visits and ranges.
- A page has every finding between its cursors that passes its filters, and no other, latest first,
  and its cursor moves on. Filters go by the status, cause and time that the whole list shows. A
  page that either route returns is for the intersection and the query that were asked for.

**Also proved:**
- Recording an upload saves the bytes, time, note, models and author that it's given, and approves
  nothing. A repeat adds no visit, unless the first was withdrawn and an engineer says
  `restore=yes`. A technician who says that is refused.
- An upload is refused if its intersection isn't registered, or its time is over five minutes ahead.
  Otherwise it's accepted, if its models are defined, no different visit there has that time, and
  no other point here refuses it.
- A `now` saves nothing if any visit there has its note, models and files. It's then accepted just
  if the same account sent such a visit with `now` no more than an hour ago, and one that isn't
  withdrawn has that time. A new visit that's recorded with `now` is dated at its `uploaded.at`.
- A `now` also saves nothing if a visit there was both dated and uploaded later than the clock. So a
  new one comes after every visit there, but for those that are withdrawn or were dated ahead.
- Replacing a model's regions leaves it with just the new ones.
- Approving or revoking a file does so to that file and no other. It's refused only if there's no
  such visit, or it would approve a withdrawn one.
- Closing is accepted just if the visit has a finding with that key. It saves the decision and its
  author, with that moment's `left` visit and regions, unless it repeats the latest entry.
- Reopening saves a reopening just when the latest entry is a closing. Neither it nor closing changes
  any file, region or approval, or anything about a visit but its mark (above). So ranges and
  replacements stay as they were.
- A replacement has the bytes of a file that's approved for the intersection and model that were
  asked for, from a visit that isn't withdrawn. If there's any such file, the one whose visit
  happened last is chosen, along with its hash.
- Every route but `POST /login` and `GET /healthz` requires a caller who's signed in.

**Where the proofs stop.** They're about calls that return, so they don't rule out a panic or a time
limit. They take the store's word for its tables and indexes, and the server library's for who a
caller is. Those about findings suppose that no two stored files, with their ignored bytes blanked,
are a collision of SHA-256. Keys rest on that hash too, and a repeated upload is recognized by its
files' hashes. If the data is damaged on disk, the server refuses to start, or fails each request
that needs the damaged file with 500.

**Only tested:**
- Reading requests, including `now` and `restore`, and writing replies and their headers. That
  includes which code and message a refusal has, and showing an entry's key, note and author as they
  were saved, even in a finding's `closure`.
- That an author's name is the caller's, and that their `at` is the server's clock. The date of a
  `now`, the hour for its resend, `clock_behind` and the five-minute limit all rest on that.
- That a route saves the upload, regions, approval, withdrawal, closing or reopening that was asked
  for, in the place that was asked for, and lists or downloads the right visit or entries.
- That the routes for findings and replacements answer a good request, and from the data that's
  saved now. On generated histories, their replies are compared with a plain model of the spec, in
  all but a closure's `by`, with and without filters, while causes are `pending` and after.
- That a refresh ends, even after a crash, a full disk or a step of the clock, so that a cause
  doesn't stay `pending`.
- That a page of findings keeps to its limit on work, by stopping at the visit that uses it up. Also
  that working out a cause reads no files, even if thousands of visits found the same one. Where a
  visit finds another model than was left, that takes a saved fingerprint (src/swaps.stet). Older
  data gets those as the server starts. If the disk is full then, causes are right but may be slow.
  Whether a closing still covers its finding is saved too (src/coverage.stet).
- That a cause takes a fixed amount of work, however many visits found its file, so that 19,500
  findings come in full pages. That takes a mark on every file that explains nothing
  (src/strays.stet), which older data also gets as the server starts, unless the disk is full.
- That an acknowledged upload or entry survives crashes and disk faults, and a retry after one isn't
  saved twice. Also that a file can be taken off offer, or a finding reopened, when the disk is full.
- Accounts, and that only engineers download any file and only admins manage members. Also that
  nothing a stranger is told depends on the data, and that racing requests keep the rules.
- That the largest files work, and that their finding can be closed, on the built program.
