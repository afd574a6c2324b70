# Tally Sheet Audit Draw

An HTTP service that stores election night tally scans against a manifest, and draws a repeatable
sample of them to check against the paper. Clerks enter batches and upload scans. A supervisor
freezes the manifest and enters a seed rolled with dice. Observers download the selected scans and
repeat the draw, and staff get retrieval lists by box. Staff then record what the paper showed, a
supervisor signs off each round, and observers get the outcome.

## Running it
```sh
stet build
ADMIN_NAME=ada ADMIN_PASSWORD='a long password' tmp/main
```
It listens on `HOST`:`PORT` (127.0.0.1:8080) and keeps everything in the folder `DATA` (./data). To
serve other machines, put it behind an HTTPS proxy and list its names in `HOSTS`. **Back up
`DATA/scans` as plain files,** since a backup of the store leaves them out. A version from before
findings and sign-offs refuses data that has them.

## Replacing an admin
1. Restart the server with a new `ADMIN_NAME` and `ADMIN_PASSWORD`. Choose a name that no account
   has and no admin has ever had, or nobody is added. The log warns that "no working admin has the
   admin's name" if it's another role's or a removed admin's. A working admin's name, even an earlier
   one's, makes an ordinary restart with no warning.
2. Log in as the new admin, and find the old one's `id` in `GET /accounts`.
3. Send `DELETE /accounts/ID`. The old admin has every right until then. Afterward their tokens and
   password don't work, even if their name is put back in the settings.
4. Remove any other account whose password they may know, such as one that they made.

An admin can remove only earlier admins, so nobody can remove the newest. Admins who were added by a
version that couldn't remove them can't remove each other, so add one more to do it. If you restore
a backup from before these steps, take them again. Don't go back to such a version either, since the
new admin couldn't log in to it.

## After a restore
A restore loses whatever came after the backup. So at each sign-off, keep a copy of the record and the
report somewhere else, and of any notes that matter, since neither has those.

A store that's restored or cut back to before an audit's seed has forgotten that seed, and will take
any. Don't roll the dice again. **Don't enter the latest size until step 4,** since a sample can't
shrink to an earlier round's. Have nobody else enter anything until you're done.
1. Check that the `manifest_sha256` in `GET …` is the one that was read out. If the freeze was lost
   too, first put back any lost batches and scans, and freeze again.
2. Enter the announced seed, which gives the same draws as before.
3. Bring back each round that's no longer among the `sign_offs` in `GET …/report`. Take the oldest
   first, and finish it before you start the next:
   1. Enter that round's own size, which is the sum of `times_drawn` in its record.
   2. As a supervisor, enter each batch's lost findings in their first order, up to the one whose
      number is in the record's `finding` column. Include any that was overruled, since it has a
      number too.

      A finding records how its scan is as you enter it. So if that has changed, first make it what
      the report says for that finding. For `intact`, upload the true file. For `missing`, move
      `DATA/scans/HASH` aside, and for `damaged`, also put an empty file in its place. Afterward,
      upload the true file again.
   3. Sign off, and check that the `record_sha256` is the one that was read out. If it isn't, restore
      the backup again and start over, since a sign-off can't be undone.
4. Enter the latest announced size, and then any lost findings that came after the last sign-off.
5. Correct again any box whose correction was lost.

What you enter again has a new `by` and `at`, which aren't in a record.

## An audit from start to finish
Here the admin plays every part.
```sh
URL=http://127.0.0.1:8080
field() { python3 -c "import json, sys; print(json.load(sys.stdin)['$1'])"; }
TOKEN=$(curl -s $URL/login -d name=ada -d 'password=a long password' | field token)
call() { curl -s -H "Authorization: Bearer $TOKEN" "$@"; }
send() { call -X "$1" "$2" -H 'Content-Type: application/json' -d "$3"; }

AUDIT=$URL/audits/$(send POST $URL/audits '{"name": "May primary"}' | field id)
send POST $AUDIT/batches '{"batch": "P1", "ballots": 412, "box": 7}'
send POST $AUDIT/batches '{"batch": "P2", "ballots": 95, "box": 3}'
echo 'a stand-in for a scan' > P1.pdf
call -T P1.pdf $AUDIT/batches/P1/scan

call -X POST $AUDIT/freeze   # Read out its manifest_sha256, and then roll 20 dice in public.
send PUT $AUDIT/seed '{"seed": "61542316425361425361"}'
send PUT $AUDIT/sample '{"size": 5}'

call $AUDIT/retrieval-list
call $AUDIT/manifest > manifest.csv
call $AUDIT/sample > sample.json

send POST $AUDIT/batches/P1/findings '{"result": "matches"}'
call "$AUDIT/report?box=7"   # P1 matches and nothing is unchecked, so reseal the box.
call "$AUDIT/retrieval-list?unchecked=true"   # P2 is left.
send POST $AUDIT/batches/P2/findings '{"result": "scan_unusable", "note": "Never scanned"}'
call -X POST $AUDIT/sign-offs   # Read out its record_sha256.

call $AUDIT/report
call $AUDIT/sign-offs/1 > round-1.csv
sha256sum round-1.csv   # This is the hash that was read out.
```

## Routes
Each role may also do what those above it may. `…` stands for `/audits/ID`.

| Who | Route | What it does |
|-|-|-|
| anyone | `POST /login` | Takes `name` and `password`, and returns a bearer `token` |
| | `GET /healthz` | Says that the server is up |
| observer | `POST /logout`, `PUT /password` | The second takes `password` and `new_password` |
| | `GET /audits`, `GET …` | The audits, and one's totals and freeze |
| | `GET …/manifest` | The frozen manifest, as CSV |
| | `GET …/sample` | The seed, the manifest's hash and every draw |
| | `GET …/selections` | Each selected batch, and whether its scan is `intact`, `missing` or `damaged` now |
| | `GET …/batches/BATCH/scan` | A selected scan, or any for staff. 404 if it's missing, 409 if it's damaged |
| | `GET …/report` | Each drawn batch's findings, their totals and the sign-offs. 409 `no_seed` before the seed |
| | `GET …/sign-offs/ROUND` | That round's record, as CSV |
| clerk | `GET …/batches` | Pages of up to `limit` batches. Pass a page's `next` as `from` |
| | `POST …/batches` | Adds a `batch` with its `ballots` and `box` |
| | `PUT`, `DELETE …/batches/BATCH` | Corrects its `ballots` and `box`, or removes it |
| | `PUT …/batches/BATCH/scan` | Uploads its scan. The body is the whole file, and not a form |
| | `GET …/retrieval-list` | The selections by box. `?after_draw=N` leaves out what draws 1 to N selected, and `unchecked=true` what has a finding |
| | `POST`, `GET …/batches/BATCH/findings` | Adds a finding with a `result` and a `note`, or lists them, oldest first |
| | `GET …/report?box=N` | The report on one box |
| supervisor | `POST /audits` | Starts an audit with a `name` |
| | `POST …/freeze` | Freezes the manifest for good |
| | `PUT …/batches/BATCH` | Corrects a `box` after the freeze. Send the frozen `ballots` with it |
| | `PUT …/seed` | Enters the `seed`, a string of 1 to 100 digits, for good |
| | `PUT …/sample` | Draws or enlarges the sample, to `size` draws in all |
| | `POST …/sign-offs` | Signs off a round |
| admin | `GET`, `POST /accounts`, `DELETE /accounts/ID` | An account takes a `name`, `password` and `role`, which can't be `admin` |

An audit holds up to 100,000 batches of 10,000,000 ballots, and 10,000 draws. A scan may be 64 MiB,
and a request that handles one holds it in memory.

A download, a list or a finding may get 503 if a scan's file is being uploaded again or touched just
as it's checked. That says nothing about the scan and saves nothing, so ask again.

Two batches may have the same scan, since one file might cover both, but it's often a mistake. So an
upload's reply and each listed batch have `same_scan_as`, which is the first other batch of the audit
whose scan has the same hash, or null. `GET …` counts those as `batches_with_shared_scans`. **Look
at that before the freeze,** since no new scan is accepted afterward.

## Uploading a scan
Send the file itself as the body, in either of these ways:
```sh
call -T P1.pdf $AUDIT/batches/P1/scan
call -X PUT --data-binary @P1.pdf -H 'Content-Type: application/pdf' $AUDIT/batches/P1/scan
```
An upload whose `Content-Type` is `application/x-www-form-urlencoded` or any `multipart/` type gets
415 `wrapped_scan` and changes nothing, whatever its letters' case or its parameters. Those are what
curl's `-d`, `--data-urlencode`, `-F` and a bare `--data-binary` send. Any other type will do, or none.

**A form that's sent under another type can't be noticed,** and is saved as the scan. To be sure that
the right bytes arrived, compare the reply's `scan_sha256` with your file's.

## Findings and sign-offs
A finding's `result` is `matches`, `differs`, `paper_not_found` or `scan_unusable`. All but `matches`
need a `note`, which can't be blank and has at most 1,000 characters. The service adds its number in
that batch as `finding`, with `by`, `at`, and whether the `scan` was `intact`, `missing` or `damaged`
then. The latest finding counts, and the earlier ones stay, even if the batch is drawn again.

| A finding gets 409 | If |
|-|-|
| `not_drawn` | The batch hasn't been drawn |
| `already_checked` | A clerk sends it for a batch that has one. Only a supervisor adds another |
| `scan_not_intact` | It's `matches` or `differs`, and the scan is missing or damaged |

The report has the sample's `size`, and its `batches` in the order of their first draws. Each has its
`ballots`, `draws`, `findings` and latest `result`, or `unchecked`. It has no notes, since they may
name boxes. `totals` gives the `batches`, `draws` and `ballots` of each result and of `unchecked`. A
batch that's drawn twice counts as two draws, and its ballots count once. `sign_offs` are oldest
first, and `signed_off` is true if there has been no new draw or finding since the last.

Before a box is resealed, staff can ask for `GET …/report?box=N`. Its `batches` and `totals` have just
the drawn batches that are in that box now, while `size`, `sign_offs` and `signed_off` still speak of
the whole audit. A number with no drawn batch, even a mistyped one, gets 200 with no batches and every
total 0. Anything but a whole number from 0 up gets 400. **An observer who sends `box` gets 403,**
since the reply would show which box each batch is in.

A sign-off gets 409 `no_sample` before the first draw, and 409 `unchecked_batches` while a drawn batch
has no finding. Otherwise it's 201 with `round`, `size`, `record_sha256`, `by` and `at`, or 200 with
the last one if `signed_off` is true already. It locks nothing, and a later draw or finding calls for
another round.

A round's record has the heading `batch,ballots,scan_sha256,times_drawn,finding,result,scan`, and a
line for each batch drawn by then, in the manifest's order, with the finding that counted then. Each
is stored whole and kept in memory, and is nearly 2 MB in the largest audit.

## Repeating the draw
The manifest lists the batches in the order of their ids' bytes. Number the ballots from 1, through
the batches in that order. For draw `i`, from 1 up, read the SHA-256 of the text `SEED,i` as a
big-endian number, take its remainder on division by the number of ballots, and add 1. The batch
that holds that ballot is drawn, even if it was drawn before.
```python
import bisect, csv, hashlib, itertools, json

manifest = open("manifest.csv", "rb").read()
sample = json.load(open("sample.json"))
assert hashlib.sha256(manifest).hexdigest() == sample["manifest_sha256"]

rows = list(csv.DictReader(manifest.decode().splitlines()))
ends = list(itertools.accumulate(int(row["ballots"]) for row in rows))
for i, draw in enumerate(sample["draws"], 1):
    ballot = int(hashlib.sha256(f"{sample['seed']},{i}".encode()).hexdigest(), 16) % ends[-1] + 1
    assert draw["batch"] == rows[bisect.bisect_left(ends, ballot)]["batch"]
print("all", len(sample["draws"]), "draws match")
```
Also check that the hash is the one that was read out before the dice were rolled, that the seed is
what they showed, and that each scan's SHA-256 is the one in the manifest. The service can't tell
whether a seed came from dice.

## What's proved, and what's tested
The proofs take the store's own code on trust, and say nothing of a request that panics. Several
cover a function and not the whole route that calls it. The rest of that route is only tested.

**Proved of the manifest** (src/manifest.stet, src/state.stet): it lists just its audit's batches,
each once, with their own sizes and scans' hashes, in the order of their ids' bytes. Its CSV is a
heading and one line for each of them, and its hash is the SHA-256 of that.

**Proved of the function that draws** (src/draw.stet):
- Each draw's ballot is its hash's remainder plus 1, and its batch is the one that holds that ballot.
  A batch holds as many ballot numbers as it has ballots, so an empty one is never drawn.
- The same batches and seed give the same draws, whatever order the batches came in.
- A larger sample begins with the smaller one.
- No scan, or lack of one, changes what's drawn.

**Proved of every route that writes,** and checked again on each write (src/state.stet):
- No batch is added to a frozen audit or removed from it. Nothing of its batches changes but their
  boxes, and only a supervisor or an admin changes those.
- A freeze is never undone or redone.
- A freeze has the hash and the ballot total of the batches that it froze.
- The seed is entered once, and only after the freeze.
- Draws are saved only in an audit that has a freeze and a seed. They're what the function that draws
  gives for that audit's own manifest and seed, numbered from 1 with none skipped.
- A saved draw is never changed or removed, and an audit is never renamed or deleted.
- A finding, a sign-off or a round's record is never changed or removed.
- Only a drawn batch gets findings. They're numbered from 1 with none skipped, and only a supervisor
  or an admin adds one after the first. Every `matches` or `differs` records its scan as `intact`.
- A sign-off is its audit's next round, and has the sample's size, which isn't 0. It's saved with the
  record of its audit at that moment, and with that record's SHA-256.

These are about writes, so they don't look again at rows that are already stored.

**Proved of the sample** (src/samples.stet):
- The function that enlarges it refuses only if the audit has no freeze or no seed, or the sample would
  shrink.
- The one that shows it gives the audit's own hash, total and seed, and each saved draw once.

**Proved of scans** (src/scan_files.stet, src/scans.stet, src/access.stet):
- A scan is called intact only if its file was just read and has the hash in the manifest. A file that
  was read and doesn't match is called damaged. A scan is called missing just when none was uploaded
  or its file isn't there.
- Otherwise it's called damaged just when the system says that the file is too long, isn't a file or
  may not be read, or reports an error such as a failing disk's. Any other failure gets no verdict,
  as when the file is in use, the server or the disk is busy, or the request is canceled.
- The download route sends no file but one with that batch's hash. Staff may see any, and an
  observer may see exactly those whose batches have been drawn in that audit.
- An upload changes no batch until the bytes that were sent have been saved in a file.

**Proved of shared scans** (src/state.stet, src/manifest.stet): the function behind `same_scan_as`
gives the first other batch of that audit with the same hash, and none only if there's no such batch.
The one behind `batches_with_shared_scans` counts just the batches whose hash is in the manifest more
than once.

**Proved of admins** (src/access.stet): the function that ranks a new admin puts them above every
account that it's given. That this lets an admin remove just the earlier ones is only tested.

**Proved of the selections and the retrieval list** (src/reports.stet), whenever one is sent:
- The selections have every drawn batch once and no other, whatever became of its scan. Each has its
  own size, hash and draws, and the verdict on its own scan.
- So does the retrieval list, where each is under its own box and no box comes twice. `after_draw`
  leaves out just the batches that one of those earlier draws selected, and `unchecked` just those
  that have a finding.
- Each verdict comes from a read in that very request, and no scan is read twice for one list, however
  many batches or boxes share it.

**Proved of findings** (src/findings.stet): up to the moment of saving, a new finding has the result and
note that were sent, and the state in which that batch's own scan was just found. That it's then saved
unchanged is only tested. Damage to the scan between that check and the save goes unnoticed.

**Proved of a round's record** (src/record.stet): it has every drawn batch once and no other, in the
order of their ids, each with its own size, hash, count of draws and latest finding. It can be made
just when every drawn batch has a finding. Its CSV is a heading and one line for each batch.

**Proved of the report** (src/results.stet), whenever one is sent:
- The whole report has every drawn batch once, with its own size, draws and findings, oldest first.
- A batch that has findings shows the latest one's result. That a batch with none shows as `unchecked`
  is only tested.
- Each total counts just that report's batches with that result.
- A box's report has the whole report's batches that are in that box now, unchanged and in their
  order. So a drawn batch comes once in its own box's report, and in no other.
- The totals of all the boxes add up to the whole report's, if nothing changes between the requests.
- Only staff get a box's report.
- No scan is checked for a report. Nor is one for a sign-off or a record (src/sign_offs.stet).

**Proved of box numbers and notes** (src/privacy.stet): changing a stored one makes no difference to
what the observers' eight GET routes for audits look up or refuse, whatever `box` is asked for. A new
route has to be added to this proof. It's only tested that saving a box or a note changes nothing else
that observers see, and that whole replies give nothing away. Those tests compare all that an observer
is sent by two servers that differ in one note or one box number, as entered or as corrected after the
freeze. Nothing checks whether a reply's timing gives one away.

**Checked at run time:** a scan is compared with its hash each time that it's sent or reported on.
Each write is checked against its writer's role, and a manifest against its limit on batches. Before
a sample is enlarged, its earlier draws are repeated, and it's left alone if one differs.

**Only tested:**
- That the routes save the batch, box, scan, seed and size that were sent, and accept a valid request.
- That the routes send what the functions for a manifest, a sample and shared scans return, the other
  totals that `GET …` shows, and how each reply is written as JSON.
- The report's sign-offs and `signed_off`, when a sign-off adds nothing, and that a record is sent as
  it was stored.
- Which values of `box` get 400, and that a number too large to be stored gets an empty report.
- Which findings need a note, the order of refusals, and each `by` and `at`.
- That findings, the whole report, a box's report and sign-offs work in the largest audit
  (slow/largest.py times them).
- That uploads and pages stay quick when 100,000 batches have one scan (slow/one_scan.py).
- That a list of 60 batches with one scan takes about as long as its download (test/shared_scan.py).
- The text that's hashed for a draw, which a Python script compares with the method above.
- That an upload is refused if its headers say that it's a piece of a file, a form or compressed, and
  that a refused upload leaves the batch's scan as it was.
- That the same file mends a scan, and that uploads leave the disk's reserve alone.
- That a good scan is `intact` or gets 503 while it's uploaded again, touched, linked or replaced by a
  copy, and that a finding that gets 503 isn't saved (test/busy_scan.py).
- Which file a scan is kept in, that an unreadable or longer one is called damaged, and the statuses
  of a refused download.
- The order of the lists, the report's batches and the sample's draws, and the `size` in each list
  and in the report.
- Signing in, and who may call each route.
- That an admin can remove just the earlier ones, so that the newest stays, and that a removed one
  can't log in or be brought back. That a start warns of the admin's name just when it isn't a working
  admin's.
- That the steps after a restore bring back every round's record, for backups taken since the freeze.
- Races, crashes and failing disks.

That SHA-256 favors no ballot, and that nobody can find two files with one hash, is assumed.
