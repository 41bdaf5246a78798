# Signal Cabinet File History

This HTTP service shows a city when a traffic signal's settings changed and no repair explains it.

At each repair **visit**, a technician saves the controller's settings file before and after the
work, and uploads both. The service compares what each visit found with what the one before it left
at that intersection. Engineers list the **regions** of each controller model's files that don't
matter, such as a clock. Any other difference is a **finding**, which gives the bytes that changed
and a likely cause: older settings came back, another intersection's file was loaded, or it's
unknown. An engineer closes a finding once they've looked into it. Engineers also approve files, and
a technician who replaces a controller downloads the latest one that's approved for that
intersection.

## Running it
Build the server, and start it. This keeps its data in a new temporary folder, for trying it out.

```sh
stet build
DATA=$(mktemp -d) ADMIN_NAME=root ADMIN_PASSWORD='a long password' tmp/main
```

For real use, set `DATA` to a folder that will last, or leave it out to use data/. The server
listens on `HOST`:`PORT`, which is 127.0.0.1:8080 by default. The two `ADMIN_` settings add the
first admin, who adds everyone else.

Now run this in another bash shell. It needs curl and jq, and prints the lines that begin with `#>`.

```sh
cd "$(mktemp -d)"
api=http://127.0.0.1:8080
token=$(curl -s $api/login --json '{"name":"root","password":"a long password"}' | jq -r .token)
call() { curl -s -w '\n' -H "Authorization: Bearer $token" "$api$@"; }

# Register an intersection, and a controller model whose files begin with a clock.
call /intersections/oak-5th -X PUT --json '{"name":"Oak & 5th"}'
#> {"code":"oak-5th","name":"Oak & 5th"}
call /models/asc3 -X PUT --json '{"ignored":[{"start":0,"end":4,"label":"clock"}]}'
#> {"code":"asc3","ignored":[{"start":0,"end":4,"label":"clock"}]}

# A repair lengthens the green, and the next visit finds it short again.
printf '0900green=20' > found.bin
printf '0930green=35' > left.bin
printf '1400green=20' > next.bin
first=$(call /intersections/oak-5th/visits -F model=asc3 -F happened_at=2026-11-02T09:00:00-05:00 \
  -F before=@found.bin -F after=@left.bin | jq -r .id)
second=$(call /intersections/oak-5th/visits -F model=asc3 -F happened_at=2026-12-14T14:00:00-05:00 \
  -F before=@next.bin -F after=@left.bin | jq -r .id)
call /findings | jq -c '.items[] | {cause, ranges}'
#> {"cause":"older_settings","ranges":[{"start":10,"end":12}]}

# An engineer records what happened, which leaves nothing open.
key=$(call /findings | jq -r '.items[0].key')
call /visits/$second/closure -X PUT \
  --json '{"key":"'$key'","verdict":"unintended","note":"Old card"}' | jq -c '{action, verdict}'
#> {"action":"closed","verdict":"unintended"}
call '/findings?status=open'
#> {"items":[],"next":null}

# Once the repaired file is approved, it's the one that a new controller gets.
call /visits/$first/files/after/approval -X PUT | jq -r .after.approval.name
#> root
call '/intersections/oak-5th/replacement?model=asc3'
#> 0930green=35
```

`call` prints a newline after each reply. To save a download exactly as it is, add `-o FILE`.

## Backing up and restoring
The data folder is the city's only record. **To back it up,** stop the server (Ctrl-C or SIGTERM),
wait for it to exit, copy the whole folder, and start the server again:

    cp -a data backup-2027-01-07

A copy that's made while the server runs may be unusable. Keep backups on another machine, and keep
them private, since they have every file and account. The server doesn't know about these copies, so
its log still says that it knows of no backup.

**To restore one,** stop the server, move any data folder aside, put a copy of the backup in its
place, and start the server:

    mv data data-replaced
    cp -a backup-2027-01-07 data

All that happened after the backup is undone. So upload those visits again, and repeat any
withdrawals, closings and reopenings, and any changes to approvals, regions and accounts.

Take a backup before an upgrade too, since an earlier release may refuse the data afterward. The
first start after one needs some free space, and otherwise stops with nothing changed.

## Limits
- Admins are trusted with each other's accounts. One can demote another, reset their password, and
  sign in as them.
- There are no quotas, and nothing is ever removed. So one account can fill the disk or memory,
  which stops everyone's uploads. Each closing keeps a copy of its model's regions in memory, which
  is about 110 KB if there are as many as a request can hold.
- With `STET_MEMORY=128M`, uploads got 507 after about 66,000 visits with short notes, or after
  7,000 to 8,000 with the longest.
- One file that's damaged on disk stops the city's findings partway, with a 500 that doesn't name
  the visit. After new regions, it also keeps its model's causes `pending` at other intersections.
  Withdrawing that visit cures both, though the log says to restore from a backup. If the next
  visit there has a closed finding, reopen that too, or the causes may stay `pending`.
- An upload that says `now` is known as a resend for only an hour, by the server's clock, and only
  from the same account. Otherwise it gets 409 `same_files`.
- A typed time that differs from a visit's makes another visit, even if all else is the same. So a
  `now` that's retried with a typed time is saved twice, unless that's the very time that it shows.
- A different note makes a different visit, even if it differs by a space. So a withdrawn visit
  that's sent with another note is saved, and counts.
- If the server's clock steps back, a `now` gets 409 `clock_behind` wherever a visit's `happened_at`
  and `uploaded.at` are both later than the clock. That lasts until the clock catches up, or that
  visit is withdrawn. Anywhere else, a `now` gets the clock's time, right or wrong.

## Routes
An engineer may do all that a technician may, and an admin all that an engineer may.

| Route | Who | What it does |
|-|-|-|
| `POST /login` | anyone | `{name, password}` gives a bearer `token` |
| `GET /healthz` | anyone | Says whether the server is ready |
| `POST /logout`, `POST /password` | technician | The second takes `{old_password, password}` |
| `GET /intersections`, `GET /models` | technician | Lists them |
| `POST /intersections/:code/visits` | technician | Uploads a visit (below) |
| `GET /intersections/:code/visits`, `GET /visits/:id` | technician | Shows visits, latest first |
| `GET /findings`, `GET /intersections/:code/findings` | technician | Lists findings, latest first, with any filters (below) |
| `GET /visits/:id/closures` | technician | Lists the visit's entries, latest first, even if it's withdrawn |
| `GET /intersections/:code/replacement?model=` | technician | Downloads the latest approved file. `x-visit`, `x-side` and `x-sha256` say which it is |
| `PUT /intersections/:code` | engineer | `{name}` registers or renames one |
| `PUT /models/:code` | engineer | `{ignored: [{start, end, label}]}` defines a model, or replaces its regions |
| `GET /visits/:id/files/:side` | engineer | Downloads the `before` or `after` file |
| `PUT` or `DELETE /visits/:id/files/:side/approval` | engineer | Approves that file, or revokes that |
| `POST /visits/:id/withdrawal` | engineer | Sets aside a visit that was uploaded by mistake |
| `PUT /visits/:id/closure` | engineer | `{key, verdict, note}` closes what that visit found, and gives the entry |
| `DELETE /visits/:id/closure` | engineer | Reopens it, and gives the latest entry, or null if it was never closed |
| `GET /members`, `POST /members` | admin | The second takes `{name, password, role}` |
| `PUT /members/:id/access`, `PUT /members/:id/password` | admin | `{role, disabled}` and `{password}` |

**An upload** is a multipart form with the files `before` and `after`, of up to 4 MiB each, the
controller's `model`, and `happened_at`, an RFC 3339 time with its offset or the word `now`. It may
have a `note`, and an `after_model` if the controller was replaced with another kind. All but the
two files are text fields, and a form with any other part is refused.

**A withdrawn visit** that's sent again gets 409 `withdrawn`, whoever sends it. To bring it back, an
engineer types the time that it shows and adds the text field `restore=yes`, which makes a new visit
with no approvals. The field changes no other answer, except that any other value gets 400, and a
technician's `restore=yes` gets 403.

**Technicians: use `happened_at=now`** when you upload from the cabinet, straight after the repair.
The visit is then dated by the server's clock, at its `uploaded.at`. If you upload later, type the
time of the repair, or the visit may land after ones that really followed it.
- If you get no reply, send it again from the same account within the hour. That gets 200 and the
  visit, with its first time, or 409 `withdrawn`.
- Any other `now` with the note, models and files of a visit there gets 409 `same_files`, and saves
  nothing, even if that visit's time was typed or it was withdrawn. The message gives the time of
  the latest such visit. If yours is a new one, type its time.
- Don't switch to a typed time when you retry, since another time makes another visit. If the retry
  is late, look at the intersection's visits first, and type the time only if yours isn't there.

**A finding** has the file that was `left`, the one that was `found`, and the `ranges` where they
differ. Bytes count from 0, and a range or region doesn't include its `end`. Its `cause` is
`older_settings` or `other_intersection`, with the file that it `matches`, or `unknown_change`. It's
`pending` while the model's files are read again after a change to its regions. A "before" file that
raised a finding is never the `matches` of another, unless its own is now closed as `intended`. Its
`status` is `open` or `closed`, and its `closure` is the entry that closes it, or null. Its `key` is
opaque, and is the same just when its two visits and its ranges are.

**A closing** has the finding's present `key`, a `verdict` of `intended` or `unintended`, and a
`note` of up to 4,000 bytes that isn't blank. It gets 409 `no_finding` if the visit has none, and
409 `changed` for any other key. It approves no file. Ignoring more bytes leaves the finding closed.
Uncovering another changed byte opens it, as does a new `left` visit, until things go back.

**An entry** records a closing or a reopening. It has an `action` of `closed` or `reopened`, the
closing's `key`, `verdict` and `note` (null for a reopening), and who it's `by`. Only a visit's
latest entry counts.

**The filters** are `status`, `cause`, `since` and `until`, in any combination. A `pending` finding
passes every `cause`. The times are RFC 3339 (never `now`), with a `+` written as `%2B`, and go by
when the `found` visit happened. `since` is included, and `until` isn't. A bad value or an unknown
parameter gets 400.

**A list** is `{items, next}`. Pass `next` as `?from=`, with a `limit` of up to 200, until it's
null. A page of findings may be short or empty before that.

## What's proved, and what's only tested
`stet prove --thorough` proves the first list for every input, and `stet test --thorough --scripts`
tries the second on examples. NOTES.md has the exact rules. Here "engineer" includes admins.

**These rules are proved:**
- **No change is missed, and none is made up.** A visit has a finding just when a byte that isn't
  ignored differs from what the visit before it there left. The finding has exactly those bytes.
  Visits go by when they happened, and withdrawn ones don't count.
- **The cause is right.** It names the latest earlier file with the same settings at that
  intersection, or else elsewhere, and is unknown only if there's none. A file that raised a finding
  counts only if that's closed as `intended`. The order of the uploads has no say. A cause is
  `pending` just while its model's files are being read again.
- **Nothing is closed unseen.** A well-formed closing is accepted just if it has the finding's
  present key. A finding is closed just when its visit's latest entry is a closing, for the same two
  visits and every byte that it has now. Closing and reopening change no range or replacement.
- **A list of findings is complete.** Each page has all the findings between its cursors that pass
  its filters, and no others, latest first.
- **A replacement is approved.** It's the latest approved file for that intersection and model, from
  a visit that isn't withdrawn, and one is offered if there's any. Approving or revoking one file
  affects no other.
- **What was uploaded is kept.** A visit has the files, time, note, models and sender that it was
  given, and starts with no approvals. No route rewrites or removes those, or an entry, and a
  withdrawal is final.
- **A resend adds nothing.** Nor does it undo a withdrawal, unless an engineer says `restore=yes`. A
  `now` passes as a resend only if the same account sent it within the hour. A new `now` comes after
  every visit there that isn't withdrawn and wasn't dated ahead, even if the clock steps back.
- **Only a bad upload is refused.** Once its form is read, and if there's room to save it, that
  takes a reason that NOTES.md lists. None is saved for an unregistered intersection, over five
  minutes ahead, or at the time of another visit there that isn't withdrawn.
- **Only engineers decide.** Nobody else registers an intersection, sets regions, approves, revokes,
  withdraws, closes or reopens. Every route but `POST /login` and `GET /healthz` needs a sign-in.

**These are only tested:**
- Requests are read rightly, and replies are written rightly, with the right code for each refusal.
  Each route saves or shows what was asked for. On generated histories, the server's findings and
  replacements are compared with those of a separate, plain model of the spec.
- The sender's name and the time of an upload are the caller's and the server's. The proved rules
  about `now` and about dates in the future rest on that.
- An acknowledged upload, closing or reopening survives crashes and disk faults, and a retry isn't
  saved twice. On a full disk, a file can still be taken off offer, and a finding reopened.
- A cause doesn't stay `pending` after a crash, a full disk or a step of the clock.
- A page of findings takes a limited amount of work, even if thousands of visits found one file. If
  the disk is full at the first start after an upgrade, causes are right but may be slow.
- Accounts work, only admins manage them, and only engineers download a file that isn't on offer.
  Nothing that a stranger is told depends on the data, and requests that race keep the rules.
- The largest files work on the built program.

**The proofs suppose these things:**
- A call returns. They don't rule out a panic or a time limit.
- Stet's store is right about its tables and indexes, and its server library about who a caller is.
- SHA-256 has no collision among the stored files, with or without their ignored bytes, or among
  findings' keys. Files are matched, and resends are recognized, by their hashes.
- The data was written by this server. What the proofs know of it is proved of a new server and of
  each change, and isn't checked when it's loaded. If it's damaged on disk, the server refuses to
  start, or fails each request that needs the damaged file with 500 (see Limits).
