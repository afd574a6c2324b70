# Tally Sheet Audit Draw

On election night, county staff scan the tally sheet for every batch of ballots. Later they need to
check some of those scans against the paper, and to show the public that nobody chose which ones.
This HTTP service stores the scans, draws a sample of the batches that anyone can repeat, and
records what the checks found.

Everyone who uses it needs an account, which has one of four roles. All but observers are *staff*.
- A **clerk** enters batches, uploads their scans and records what the paper showed.
- A **supervisor** freezes the list of batches, which is called the *manifest*. They then enter a
  seed that's rolled with dice, draw the sample and sign off each round of checks.
- An **observer** downloads the selected scans, repeats the draw and reads the outcome. They never
  learn which box holds a batch.
- An **admin** manages the accounts.

This page first takes you through [an audit](#an-audit-from-start-to-finish), and says
[what you can rely on](#whats-proved-and-whats-only-tested). After that come the
[reference](#reference), and the steps for [looking after the server](#looking-after-the-server).

## Starting the server
Build the program, and start it with a name and a password for its first admin.
```sh
stet build
ADMIN_NAME=ada ADMIN_PASSWORD='a long password' tmp/main
```
It listens on 127.0.0.1:8080 and keeps everything in the folder ./data. To change those, set `HOST`,
`PORT` and `DATA`.

## An audit from start to finish
Run these commands in a second terminal, in an empty folder. They need curl and Python 3.

**1. Log in.** The admin plays every part here. In a real audit, give each person an account of
their own, as the last line does for one observer.
```sh
URL=http://127.0.0.1:8080
field() { python3 -c "import json, sys; print(json.load(sys.stdin)['$1'])"; }
TOKEN=$(curl -s $URL/login -d name=ada -d 'password=a long password' | field token)
call() { curl -s -w '\n' -H "Authorization: Bearer $TOKEN" "$@"; }
send() { call -X "$1" "$2" -H 'Content-Type: application/json' -d "$3"; }
send POST $URL/accounts '{"name": "olga", "password": "another long password", "role": "observer"}'
```
**2. Enter the batches.** A supervisor starts the audit. Clerks then add each batch, with its number
of ballots and its storage box, and upload its scan. In this example, P2 was never scanned.
```sh
AUDIT=$URL/audits/$(send POST $URL/audits '{"name": "May primary"}' | field id)
send POST $AUDIT/batches '{"batch": "P1", "ballots": 412, "box": 7}'
send POST $AUDIT/batches '{"batch": "P2", "ballots": 95, "box": 3}'
echo 'a stand-in for a scan' > P1.pdf
call -T P1.pdf $AUDIT/batches/P1/scan
```
**3. Freeze the manifest.** Look at the totals first, because afterward only a box number can be
corrected, and no new scan is accepted. A batch without a scan can still be drawn, and its scan is
then reported as missing. Read out the `manifest_sha256` that the freeze returns.
```sh
call $AUDIT
call -X POST $AUDIT/freeze
```
**4. Roll the dice, and draw.** Roll 20 dice in public, and have a supervisor enter them as the
seed. One person enters it, so the safeguard is that others heard the hash and saw the dice. If the
frozen manifest or the seed has a mistake, start a new audit. Observers can still see the first.
```sh
send PUT $AUDIT/seed '{"seed": "61542316425361425361"}'
send PUT $AUDIT/sample '{"size": 5}'
```
The size counts draws, and a batch can be drawn more than once. To enlarge the sample later, send a
larger size.

**5. Check the paper.** The retrieval list has each drawn batch once, under its box. Staff record a
*finding* for each. Here the report on box 7 then shows nothing unchecked, so that box can be
resealed, and the second list shows that only P2 is left.
```sh
call $AUDIT/retrieval-list
send POST $AUDIT/batches/P1/findings '{"result": "matches"}'
call "$AUDIT/report?box=7"
call "$AUDIT/retrieval-list?unchecked=true"
send POST $AUDIT/batches/P2/findings '{"result": "scan_unusable", "note": "Never scanned"}'
```
**6. Sign off the round.** A supervisor can do this once every drawn batch has a finding, whether or
not its paper matched. Read out the `record_sha256`. It's the hash of the round's record, which the
last line prints too. Keep a copy of that record and the report.
```sh
call -X POST $AUDIT/sign-offs
call $AUDIT/report -o report.json
call $AUDIT/sign-offs/1 -o round-1.csv
sha256sum round-1.csv
```
**7. Let observers check.** They can download the report, the record and the selected scans. These
two files are all that they need to repeat the draw, as the script below does.
```sh
call $AUDIT/manifest -o manifest.csv
call $AUDIT/sample -o sample.json
```

### Repeating the draw
The manifest lists the batches in the order of their ids' bytes. Number the ballots from 1, through
the batches in that order. For draw `i`, from 1 up, read the SHA-256 of the text `SEED,i` as a
big-endian number, take its remainder on division by the number of ballots, and add 1. The batch
that holds that ballot is drawn, even if it was drawn before.
```python
import bisect, csv, hashlib, itertools, json

manifest = open("manifest.csv", "rb").read()
sample = json.load(open("sample.json"))
assert hashlib.sha256(manifest).hexdigest() == sample["manifest_sha256"]

rows = list(csv.DictReader(manifest.decode().splitlines()))
ends = list(itertools.accumulate(int(row["ballots"]) for row in rows))
for i, draw in enumerate(sample["draws"], 1):
    ballot = int(hashlib.sha256(f"{sample['seed']},{i}".encode()).hexdigest(), 16) % ends[-1] + 1
    assert draw["batch"] == rows[bisect.bisect_left(ends, ballot)]["batch"]
print("all", len(sample["draws"]), "draws match")
```
Also check that the hash is the one that was read out before the dice were rolled, that the seed is
what they showed, and that each scan's SHA-256 is the one in the manifest. The service can't tell
whether a seed came from dice.

## What's proved, and what's only tested
What's *proved* has been shown by Stet's prover to hold for every input. What's *tested* has been
tried on examples, many of them generated, and could still be wrong for others. The questions below
follow the order of an audit, and these limits apply to all of them:
- The proofs take the store's own code on trust, and say nothing of a request that panics. That
  SHA-256 favors no ballot, and that nobody can find two files with one hash, is assumed.
- "Proved of every write" covers every route, and is checked again each time that one saves. It
  doesn't look again at what's already stored, so it can't notice [a restore](#after-a-restore).
- Most other proofs cover one function, and not the whole route that calls it. It's only tested that
  a route accepts a valid request, saves what was sent, and sends that function's answer as JSON.
- How the service copes with races, crashes and failing disks is only tested. So is its speed, in
  the largest audit and when many batches share one scan.
- It's only tested that the steps after a restore bring back every round's record, and only for
  backups taken since the freeze.

### Can anyone steer the draw?
**Proved of every write:**
- No batch is added to a frozen audit or removed from it, and nothing of its batches changes but
  their boxes.
- A freeze has the hash and the ballot total of the batches that it froze, and is never undone or
  redone.
- The seed is entered once, and only after the freeze.
- Draws are saved only after the freeze and the seed. They're the ones that the audit's own manifest
  and seed give, numbered from 1 with none skipped.
- A saved draw is never changed or removed, and an audit is never renamed or deleted.

**Not checked:** only those who saw the dice can tell that the seed came from them.

### Is the draw fair, and can it be repeated?
**Proved:**
- The manifest lists just its audit's batches, each once, with their own sizes and scans' hashes, in
  the order of their ids' bytes. Its CSV is a heading and a line for each, and its hash is that
  CSV's SHA-256.
- Each draw's ballot is its hash's remainder plus 1, and its batch is the one that holds that
  ballot. A batch holds as many ballot numbers as it has ballots, so an empty one is never drawn.
- The same batches and seed give the same draws, whatever order the batches came in. No scan, or
  lack of one, changes what's drawn.
- A larger sample begins with the smaller one. Enlarging is refused only if the audit has no freeze
  or no seed, or the sample would shrink.
- The published sample has the audit's own hash, total and seed, and each saved draw once.

**Checked on every call:** before a sample is enlarged, its earlier draws are repeated, and it's
left alone if one differs. A manifest is checked against its limit on batches.

**Only tested:** the text that's hashed for a draw is the one given above, and the published draws
are in order.

### Is a scan the one that was uploaded?
**Proved:**
- An upload changes no batch until the bytes that were sent have been saved in a file.
- A download is never anything but a file with that batch's hash.
- A scan is called intact only if its file was read in that very request, and has the manifest's
  hash.
- It's called missing just when none was uploaded or its file isn't there.
- It's called damaged just when its file was read and doesn't match, or the system says that the
  file is too long, isn't a file or may not be read, or reports an error such as a failing disk's.
- Any other failure gets no verdict, as when the file is in use, the server or the disk is busy, or
  the request is canceled.
- `same_scan_as` is the first other batch of the audit with the same hash, and is null only if
  there's none. `batches_with_shared_scans` counts just the batches whose hash is in the manifest
  more than once.

**Only tested:**
- An upload is refused if its headers say that it's a piece of a file, a form or compressed, and a
  refused upload leaves the batch's scan as it was.
- The same file mends a scan, and uploads leave the disk's reserve alone.
- A good scan is `intact` or gets 503 while it's uploaded again, touched, linked or replaced by a
  copy.
- Each scan is kept in the right file, an unreadable or longer one is called damaged, and a refused
  download has the right status.
- An audit's other totals, such as `batches_without_scans`, are right.

### Will staff be sent for the right paper?
**Proved,** whenever a list is sent:
- The selections have every drawn batch once and no other, whatever became of its scan. Each has its
  own size, hash and draws, and the verdict on its own scan.
- So does the retrieval list, where each is under its own box and no box comes twice. `after_draw`
  leaves out just the batches that one of those earlier draws selected, and `unchecked` just those
  that have a finding.
- No scan is read twice for one list, however many batches or boxes share it.

**Only tested:** each list is in the right order, and has the right `size`.

### Can a finding or a sign-off be altered?
**Proved of every write:**
- A finding, a sign-off or a round's record is never changed or removed.
- Only a drawn batch gets findings, which are numbered from 1 with none skipped. Every `matches` or
  `differs` records its scan as `intact`.
- A sign-off is its audit's next round, and has the sample's size, which isn't 0. It's saved with
  the record of its audit at that moment, and with that record's SHA-256.

**Proved:**
- Up to the moment of saving, a new finding has the result and note that were sent, and the state in
  which that batch's own scan was just found.
- A record has every drawn batch once and no other, in the order of their ids, each with its own
  size, hash, count of draws and latest finding. It can be made just when every drawn batch has a
  finding. Its CSV is a heading and a line for each batch.

**Only tested:**
- A finding is then saved unchanged, and one that gets 503 isn't saved.
- The right findings need a note, refusals come in their order, and each `by` and `at` is right.
- A repeated sign-off adds nothing, and a record is sent as it was stored.

**Not checked:** a finding doesn't notice damage that comes between its check of the scan and its
save.

### Does the report add up?
**Proved,** whenever a report is sent:
- The whole report has every drawn batch once, with its own size, draws and findings, oldest first.
  A batch that has findings shows the latest one's result.
- Each total counts just that report's batches with that result.
- A box's report has the whole report's batches that are in that box now, unchanged and in their
  order. So a drawn batch comes once in its own box's report, and in no other.
- The totals of all the boxes add up to the whole report's, if nothing changes between the requests.
- No scan is checked for a report, a sign-off or a record. They say how each was at its finding.

**Only tested:** a batch with no finding shows as `unchecked`, the batches are in the right order,
and `size`, `sign_offs` and `signed_off` are right, as is the answer to a `box` that's malformed or
too large to be stored.

### Who can see and do what?
**Proved of every write:** only a supervisor or an admin changes a frozen batch's box, or adds a
finding after a batch's first.

**Proved:**
- Staff may see any scan, and an observer exactly those whose batches have been drawn in that audit.
- Only staff get a box's report.
- Changing a stored box number or note makes no difference to what the observers' eight GET routes
  for audits look up or refuse, whatever `box` is asked for.
- The function that ranks a new admin puts them above every account that it's given.

**Checked on every call:** each write to an audit is checked against its writer's role.

**Only tested:**
- Signing in works, and each route refuses the roles that it isn't for.
- Saving a box or a note changes nothing else that observers see, and whole replies give nothing
  away. The tests compare all that an observer is sent by two servers that differ in one note or one
  box number, as entered or as corrected after the freeze.
- An admin can remove just the earlier ones, and a removed one can't log in or be brought back by
  the settings. A start warns of the admin's name just when it isn't a working admin's.

**Not checked:** a reply's timing might give away a box number or a note.

## Reference

### Routes
Each role may also do what those above it may. `…` stands for `/audits/ID`.

| Who | Route | What it does |
|-|-|-|
| anyone | `POST /login` | Takes `name` and `password`, and returns a bearer `token` |
| | `GET /healthz` | Says that the server is up |
| observer | `POST /logout`, `PUT /password` | The second takes `password` and `new_password` |
| | `GET /audits`, `GET …` | The audits, and one's totals and freeze |
| | `GET …/manifest` | The frozen manifest, as CSV |
| | `GET …/sample` | The seed, the manifest's hash and every draw |
| | `GET …/selections` | Each selected batch, and whether its scan is `intact`, `missing` or `damaged` now |
| | `GET …/batches/BATCH/scan` | A selected scan, or any for staff. 404 if it's missing, 409 if it's damaged |
| | `GET …/report` | Each drawn batch's findings, their totals and the sign-offs. 409 `no_seed` before the seed |
| | `GET …/sign-offs/ROUND` | That round's record, as CSV |
| clerk | `GET …/batches` | Pages of up to `limit` batches. Pass a page's `next` as `from` |
| | `POST …/batches` | Adds a `batch` with its `ballots` and `box` |
| | `PUT`, `DELETE …/batches/BATCH` | Corrects its `ballots` and `box`, or removes it |
| | `PUT …/batches/BATCH/scan` | Uploads its scan. The body is the whole file, and not a form |
| | `GET …/retrieval-list` | The selections by box. `?after_draw=N` leaves out what draws 1 to N selected, and `unchecked=true` what has a finding |
| | `POST`, `GET …/batches/BATCH/findings` | Adds a finding with a `result` and a `note`, or lists them, oldest first |
| | `GET …/report?box=N` | The report on one box |
| supervisor | `POST /audits` | Starts an audit with a `name` |
| | `POST …/freeze` | Freezes the manifest for good |
| | `PUT …/batches/BATCH` | Corrects a `box` after the freeze. Send the frozen `ballots` with it |
| | `PUT …/seed` | Enters the `seed`, a string of 1 to 100 digits, for good |
| | `PUT …/sample` | Draws or enlarges the sample, to `size` draws in all |
| | `POST …/sign-offs` | Signs off a round |
| admin | `GET`, `POST /accounts`, `DELETE /accounts/ID` | An account takes a `name`, `password` and `role`, which can't be `admin` |

An audit holds up to 100,000 batches of 10,000,000 ballots, and 10,000 draws. A scan may be 64 MiB,
and a request that handles one holds it in memory.

### Scans
Send the file itself as the body, in either of these ways:
```sh
call -T P1.pdf $AUDIT/batches/P1/scan
call -X PUT --data-binary @P1.pdf -H 'Content-Type: application/pdf' $AUDIT/batches/P1/scan
```
An upload whose `Content-Type` is `application/x-www-form-urlencoded` or any `multipart/` type gets
415 `wrapped_scan` and changes nothing, whatever its letters' case or its parameters. Those are what
curl's `-d`, `--data-urlencode`, `-F` and a bare `--data-binary` send. Any other type will do, or
none.

**A form that's sent under another type can't be noticed,** and is saved as the scan. To be sure
that the right bytes arrived, compare the reply's `scan_sha256` with your file's.

Before the freeze, a new upload replaces a batch's scan. Afterward only the very same file is
accepted, which mends a copy that's missing or damaged.

A download, a list or a finding may get 503 `busy` if a scan's file is being uploaded again or
touched just as it's checked. That says nothing about the scan and saves nothing, so ask again.

Two batches may have the same scan, since one file might cover both, but it's often a mistake. So an
upload's reply and each listed batch have `same_scan_as`, which is the first other batch of the
audit whose scan has the same hash, or null. `GET …` counts those as `batches_with_shared_scans`.
**Look at that before the freeze,** since no new scan is accepted afterward.

### Findings
A finding's `result` is `matches`, `differs`, `paper_not_found` or `scan_unusable`. All but
`matches` need a `note`, which can't be blank and has at most 1,000 characters. The service adds its
number in that batch as `finding`, with `by`, `at`, and whether the `scan` was `intact`, `missing`
or `damaged` then. The latest finding counts, and the earlier ones stay, even if the batch is drawn
again.

| A finding gets 409 | If |
|-|-|
| `not_drawn` | The batch hasn't been drawn |
| `already_checked` | A clerk sends it for a batch that has one. Only a supervisor adds another |
| `scan_not_intact` | It's `matches` or `differs`, and the scan is missing or damaged |

### The report
The report has the sample's `size`, and its `batches` in the order of their first draws. Each has
its `ballots`, `draws`, `findings` and latest `result`, or `unchecked`. It has no notes, since they
may name boxes. `totals` gives the `batches`, `draws` and `ballots` of each result and of
`unchecked`. A batch that's drawn twice counts as two draws, and its ballots count once. `sign_offs`
are oldest first, and `signed_off` is true if there has been no new draw or finding since the last.

Before a box is resealed, staff can ask for `GET …/report?box=N`. Its `batches` and `totals` have
just the drawn batches that are in that box now, while `size`, `sign_offs` and `signed_off` still
speak of the whole audit. A number with no drawn batch, even a mistyped one, gets 200 with no
batches and every total 0. Anything but a whole number from 0 up gets 400. **An observer who sends
`box` gets 403,** since the reply would show which box each batch is in.

### Sign-offs and records
A sign-off gets 409 `no_sample` before the first draw, and 409 `unchecked_batches` while a drawn
batch has no finding. Otherwise it's 201 with `round`, `size`, `record_sha256`, `by` and `at`, or
200 with the last one if `signed_off` is true already. It locks nothing, and a later draw or finding
calls for another round.

A round's record has the heading `batch,ballots,scan_sha256,times_drawn,finding,result,scan`, and a
line for each batch drawn by then, in the manifest's order, with the finding that counted then. Each
is stored whole and kept in memory, and is nearly 2 MB in the largest audit.

## Looking after the server

### Serving other machines
Put the server behind an HTTPS proxy, list its names in `HOSTS`, and **set
`STET_BEHIND_PROXY=https`.** Have the proxy pass on each caller's address in `X-Forwarded-For`.
Without that setting, every caller seems to come from the proxy, so a stranger's guesses at a
supervisor's password can get her own login refused with 429.

### Backups
**Back up `DATA/scans` as plain files,** since a backup of the store leaves them out. A version from
before findings and sign-offs refuses data that has them.

A restore loses whatever came after the backup. So at each sign-off, keep a copy of the record and
the report somewhere else, and of any notes that matter, since neither has those.

### After a restore
Any restore brings back the accounts that were removed since the backup, and their tokens work
again. **Remove them again before anything else is entered.** If one is an admin's, see
[Replacing an admin](#replacing-an-admin).

A store that's restored or cut back to before an audit's seed has forgotten that seed, and will take
any. Don't roll the dice again. **Don't enter the latest size until step 4,** since a sample can't
shrink to an earlier round's. Have nobody else enter anything until you're done.
1. Check that the `manifest_sha256` in `GET …` is the one that was read out. If the freeze was lost
   too, first put back any lost batches and scans, and freeze again.
2. Enter the announced seed, which gives the same draws as before.
3. Bring back each round that's no longer among the `sign_offs` in `GET …/report`. Take the oldest
   first, and finish it before you start the next:
   1. Enter that round's own size, which is the sum of `times_drawn` in its record.
   2. As a supervisor, enter each batch's lost findings in their first order, up to the one whose
      number is in the record's `finding` column. Include any that was overruled, since it has a
      number too.

      A finding records how its scan is as you enter it. So if that has changed, first make it what
      the report says for that finding. For `intact`, upload the true file. For `missing`, move
      `DATA/scans/HASH` aside, and for `damaged`, also put an empty file in its place. Afterward,
      upload the true file again.
   3. Sign off, and check that the `record_sha256` is the one that was read out. If it isn't,
      restore the backup again and start over, since a sign-off can't be undone.
4. Enter the latest announced size, and then any lost findings that came after the last sign-off.
5. Correct again any box whose correction was lost.

What you enter again has a new `by` and `at`, which aren't in a record.

### Replacing an admin
1. Restart the server with a new `ADMIN_NAME` and `ADMIN_PASSWORD`. Choose a name that no account
   has and no admin has ever had, or nobody is added. The log warns that "no working admin has the
   admin's name" if it's another role's or a removed admin's. A working admin's name, even an
   earlier one's, makes an ordinary restart with no warning.
2. Log in as the new admin, and find the old one's `id` in `GET /accounts`.
3. Send `DELETE /accounts/ID`. The old admin has every right until then. Afterward their tokens and
   password don't work, even if their name is put back in the settings.
4. Remove any other account whose password they may know, such as one that they made.

An admin can remove only earlier admins, so nobody can remove the newest. Admins who were added by a
version that couldn't remove them can't remove each other, so add one more to do it. If you restore
a backup from before these steps, take them again. Don't go back to such a version either, since the
new admin couldn't log in to it.
