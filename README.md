# Tally Sheet Audit Draw

An HTTP service that stores election night tally scans against a manifest, and draws a repeatable
sample of them to check against the paper. Clerks enter batches and upload scans. A supervisor
freezes the manifest and enters a seed rolled with dice. Observers download the selected scans and
repeat the draw, and staff get retrieval lists by box.

## Running it
```sh
stet build
ADMIN_NAME=ada ADMIN_PASSWORD='a long password' tmp/main
```
It listens on `HOST`:`PORT` (127.0.0.1:8080) and keeps everything in the folder `DATA` (./data). To
serve other machines, put it behind an HTTPS proxy and list its names in `HOSTS`. **Back up
`DATA/scans` as plain files,** since a backup of the store leaves them out.

## An audit from start to finish
Here the admin plays every part.
```sh
URL=http://127.0.0.1:8080
field() { python3 -c "import json, sys; print(json.load(sys.stdin)['$1'])"; }
TOKEN=$(curl -s $URL/login -d name=ada -d 'password=a long password' | field token)
call() { curl -s -H "Authorization: Bearer $TOKEN" "$@"; }
send() { call -X "$1" "$2" -H 'Content-Type: application/json' -d "$3"; }

AUDIT=$URL/audits/$(send POST $URL/audits '{"name": "May primary"}' | field id)
send POST $AUDIT/batches '{"batch": "P1", "ballots": 412, "box": 7}'
send POST $AUDIT/batches '{"batch": "P2", "ballots": 95, "box": 3}'
echo 'a stand-in for a scan' > P1.pdf
call -T P1.pdf $AUDIT/batches/P1/scan

call -X POST $AUDIT/freeze   # Read out its manifest_sha256, and then roll 20 dice in public.
send PUT $AUDIT/seed '{"seed": "61542316425361425361"}'
send PUT $AUDIT/sample '{"size": 5}'

call $AUDIT/retrieval-list
call $AUDIT/manifest > manifest.csv
call $AUDIT/sample > sample.json
```

## Routes
Each role may also do what those above it may. `…` stands for `/audits/ID`.

| Who | Route | What it does |
|-|-|-|
| anyone | `POST /login` | Takes `name` and `password`, and returns a bearer `token` |
| | `GET /healthz` | Says that the server is up |
| observer | `POST /logout`, `PUT /password` | The second takes `password` and `new_password` |
| | `GET /audits`, `GET …` | The audits, and one's totals and freeze |
| | `GET …/manifest` | The frozen manifest, as CSV |
| | `GET …/sample` | The seed, the manifest's hash and every draw |
| | `GET …/selections` | Each selected batch, and whether its scan is `intact`, `missing` or `damaged` now |
| | `GET …/batches/BATCH/scan` | A selected scan, or any for staff. 404 if it's missing, 409 if it's damaged |
| clerk | `GET …/batches` | Pages of up to `limit` batches. Pass a page's `next` as `from` |
| | `POST …/batches` | Adds a `batch` with its `ballots` and `box` |
| | `PUT`, `DELETE …/batches/BATCH` | Corrects its `ballots` and `box`, or removes it |
| | `PUT …/batches/BATCH/scan` | Uploads its scan, as the whole body |
| | `GET …/retrieval-list` | The selections by box. `?after_draw=N` leaves out what draws 1 to N selected |
| supervisor | `POST /audits` | Starts an audit with a `name` |
| | `POST …/freeze` | Freezes the manifest for good |
| | `PUT …/seed` | Enters the `seed`, a string of 1 to 100 digits, for good |
| | `PUT …/sample` | Draws or enlarges the sample, to `size` draws in all |
| admin | `GET`, `POST /accounts`, `DELETE /accounts/ID` | An account takes a `name`, `password` and `role` |

An audit holds up to 100,000 batches of 10,000,000 ballots, and 10,000 draws. A scan may be 64 MiB,
and a request that handles one holds it in memory.

## Repeating the draw
The manifest lists the batches in the order of their ids' bytes. Number the ballots from 1, through
the batches in that order. For draw `i`, from 1 up, read the SHA-256 of the text `SEED,i` as a
big-endian number, take its remainder on division by the number of ballots, and add 1. The batch
that holds that ballot is drawn, even if it was drawn before.
```python
import bisect, csv, hashlib, itertools, json

manifest = open("manifest.csv", "rb").read()
sample = json.load(open("sample.json"))
assert hashlib.sha256(manifest).hexdigest() == sample["manifest_sha256"]

rows = list(csv.DictReader(manifest.decode().splitlines()))
ends = list(itertools.accumulate(int(row["ballots"]) for row in rows))
for i, draw in enumerate(sample["draws"], 1):
    ballot = int(hashlib.sha256(f"{sample['seed']},{i}".encode()).hexdigest(), 16) % ends[-1] + 1
    assert draw["batch"] == rows[bisect.bisect_left(ends, ballot)]["batch"]
print("all", len(sample["draws"]), "draws match")
```
Also check that the hash is the one that was read out before the dice were rolled, that the seed is
what they showed, and that each scan's SHA-256 is the one in the manifest. The service can't tell
whether a seed came from dice.

## What's proved, and what's tested
**Proved of the function that draws** (src/draw.stet):
- Each draw's ballot is its hash's remainder plus 1, and its batch is the one that holds that ballot.
  A batch holds as many ballot numbers as it has ballots, so an empty one is never drawn.
- The same batches and seed give the same draws, whatever order the batches came in.
- A larger sample begins with the smaller one.
- No scan, or lack of one, changes what's drawn.

**Proved of every route that writes,** and checked again on each write (src/state.stet), taking the
store's own code on trust:
- A frozen audit's batches never change, and a freeze is never undone or redone.
- The seed is entered once, and only after the freeze.
- A saved draw is never changed or removed.

**Proved of the function that guards a scan** (src/access.stet): staff may see any, and an observer
may see exactly those whose batches have been drawn in that audit.

**Checked at run time:** a scan is compared with its hash each time that it's sent or reported on.
Each write is checked against its writer's role.

**Only tested:** that the routes give those functions the right batches, seed and role, and save and
show what they return; what's hashed, the manifest's order and its CSV, which a Python script
compares with the method above; the two lists of selections; who may call each route; and races,
crashes and failing disks. That SHA-256 favors no ballot is assumed.
