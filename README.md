# Signal Cabinet File History

An HTTP service that keeps traffic signal settings files from repair visits, and finds unexplained
changes between what one technician left and the next one found. It also gives a technician who
replaces a controller the latest approved file for that intersection.

## Running it

    stet build
    ADMIN_NAME=root ADMIN_PASSWORD='a long password' tmp/main

It listens on `HOST`:`PORT` (127.0.0.1:8080), and keeps everything in the folder `DATA` (data/). The
two `ADMIN_` settings add the first admin. With curl and jq, in another shell:

```sh
api=http://127.0.0.1:8080
token=$(curl -s $api/login --json '{"name":"root","password":"a long password"}' | jq -r .token)
call() { curl -s -H "Authorization: Bearer $token" "$api$@"; }

call /intersections/oak-5th -X PUT --json '{"name":"Oak & 5th"}'
call /models/asc3 -X PUT --json '{"ignored":[{"start":0,"end":4,"label":"clock"}]}'

# A repair lengthens the green, and the next visit finds it short again.
printf '0900green=20' > found.bin; printf '0930green=35' > left.bin; printf '1400green=20' > next.bin
visit=$(call /intersections/oak-5th/visits -F model=asc3 -F happened_at=2026-11-02T09:00:00-05:00 \
  -F before=@found.bin -F after=@left.bin | jq -r .id)
call /intersections/oak-5th/visits -F model=asc3 -F happened_at=2026-12-14T14:00:00-05:00 \
  -F before=@next.bin -F after=@left.bin
call /findings | jq -c '.items[] | {cause, ranges}'
# {"cause":"older_settings","ranges":[{"start":10,"end":12}]}

call /visits/$visit/files/after/approval -X PUT
call '/intersections/oak-5th/replacement?model=asc3'
# 0930green=35
```

## Routes
An engineer may do all that a technician may, and an admin all that an engineer may.

| Route | Who | What it does |
|-|-|-|
| `POST /login` | anyone | `{name, password}` gives a bearer `token` |
| `GET /healthz` | anyone | Says whether the server is ready |
| `POST /logout`, `POST /password` | technician | The second takes `{old_password, password}` |
| `GET /intersections`, `GET /models` | technician | Lists them |
| `POST /intersections/:code/visits` | technician | Uploads a visit (below) |
| `GET /intersections/:code/visits`, `GET /visits/:id` | technician | Shows visits, latest first |
| `GET /findings`, `GET /intersections/:code/findings` | technician | Lists findings, latest first |
| `GET /intersections/:code/replacement?model=` | technician | Downloads the latest approved file. `x-visit`, `x-side` and `x-sha256` say which it is |
| `PUT /intersections/:code` | engineer | `{name}` registers or renames one |
| `PUT /models/:code` | engineer | `{ignored: [{start, end, label}]}` defines a model, or replaces its regions |
| `GET /visits/:id/files/:side` | engineer | Downloads the `before` or `after` file |
| `PUT` or `DELETE /visits/:id/files/:side/approval` | engineer | Approves that file, or revokes that |
| `POST /visits/:id/withdrawal` | engineer | Sets aside a visit that was uploaded by mistake |
| `GET /members`, `POST /members` | admin | The second takes `{name, password, role}` |
| `PUT /members/:id/access`, `PUT /members/:id/password` | admin | `{role, disabled}` and `{password}` |

**An upload** is a multipart form with the files `before` and `after`, of up to 4 MiB each, the
controller's `model`, and `happened_at`, an RFC 3339 time with its offset. It may have a `note`, and
an `after_model` if the controller was replaced with another kind.

**A finding** has the file that was `left`, the one that was `found`, and the `ranges` where they
differ. Bytes count from 0, and a range or region doesn't include its `end`. Its `cause` is
`older_settings` or `other_intersection`, with the file that it `matches`, or `unknown_change`. It's
`pending` while the model's files are read again after a change to its regions.

**A list** is `{items, next}`. Pass `next` as `?from=`, with a `limit` of up to 200, until it's null.
A page of findings may be short or empty before that.

## What's proved, and what isn't
NOTES.md has the rules. The proofs take the store's word for its tables and indexes.

Proved, for all files and histories:
- Comparing two files reports exactly the bytes that differ outside the ignored regions, as ordered
  ranges that can't be joined, and reports nothing only if there are none.
- Two files are equal with their ignored bytes blanked just when comparing them reports nothing.
  Fingerprints are hashes of those blanked files, and SHA-256 is trusted not to collide.
- The visit that's found to precede another is the latest earlier one at that intersection that
  isn't withdrawn, and one is found whenever there is one.
- Given the places where the same settings were seen, the cause is right, and any file that's blamed
  was seen earlier, at the kind of place that the cause says. Finding those places is only tested.
- The bytes that are chosen as a replacement are those of a file that's approved for that
  intersection and model, from a visit that isn't withdrawn. If there's any such file, the latest
  is chosen.

Checked on every change to the data: a recorded visit's facts and files are never rewritten or
removed, and only engineers register intersections, set regions, approve or withdraw.

Only tested:
- That the routes put those parts together, and keep fingerprints fresh. Generated histories are
  compared with a plain model of the spec.
- That an acknowledged upload survives crashes and disk faults, and a retry isn't saved twice.
- That each route refuses strangers and lesser roles, and that racing requests keep the rules.
- That the largest files work, on the built program.
