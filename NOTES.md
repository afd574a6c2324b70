# Notes

## Open questions
None.

## Rules that must always hold
1. The saved draws are the ones that the audit's manifest and seed give, from 1 with none skipped.
   The same manifest and seed always give the same draws, whatever order the batches came in, and
   enlarging a sample keeps every earlier one.
2. Every ballot has the same chance, so a batch is drawn in proportion to its size.
3. Nobody can steer the draw once the dice are rolled. A frozen audit gains and loses no batch, and
   nothing of a batch changes but its box. The published hash and total are those of the frozen
   batches, and the seed is entered once, after the freeze.
4. An audit is never renamed or deleted.
5. The selections and the retrieval list have every drawn batch once, with its own draws, and the
   retrieval list has it under its own box. One whose scan is missing or damaged is reported as such,
   and is never swapped for another.
6. A scan is sent or called intact only if its file was checked for that very request. One whose file
   can be read and has the right bytes throughout is never called damaged or missing, whatever else
   is going on.
7. A refused upload leaves the batch's scan as it was.
8. Only a drawn batch gets a finding, and none is recorded as matching or differing unless its scan
   was intact at the time.
9. A sign-off accounts for every batch drawn by then, once.
10. A finding or a sign-off is never changed or removed, and a round's record stays the same, byte
    for byte, whatever happens later.
11. Every drawn batch is in the report of exactly one box, which is the box that it has now, and the
    totals of all the boxes add up to those of the whole report.
12. Only staff change the manifest or add a finding. Only a supervisor or an admin freezes a manifest,
    corrects a box after that, enters the seed, draws, adds a batch's later findings or signs off.
13. Observers change nothing, and see no scan that wasn't selected. Nothing that they're sent depends
    on a note or a box number, or shows that a box was corrected.
14. No request removes the newest admin.

## Other rules
These are the ones that neither SPEC.md nor README.md gives.

### Batches
- A batch's id is 1 to 64 ASCII letters, digits, `-`, `_` or `.`, starting with a letter or digit.
  Two ids in an audit can't differ only in case, but a path has to spell an id as it was entered.
- A box number is a whole number from 0 up. Who corrected one isn't recorded.
- After the freeze, a correction with other `ballots` gets 409 `frozen` and changes nothing, and so
  does any correction that a clerk sends.
- A batch may have no ballots, but a manifest with none at all can't be frozen.

### Scans
- A scan may be in any format, and nothing judges whether a picture is legible.
- An upload's refusals come in this order: 400 for a `Content-Type` that isn't UTF-8, 415 for a form,
  400 for an empty body, 400 for a piece of a file (`Content-Range`), 415 for a `Content-Encoding`,
  404 for an unknown audit or batch, and 409 `frozen`.
- No scan's file is ever deleted. An upload gets 507 if it would leave under 200 MiB of the disk,
  even one that would mend a scan, and 503 if other uploads keep it from the disk for 20 s.
- If a folder or a pipe has taken a scan's file name, its upload gets 503 until someone removes that.
- The reply to adding or correcting a batch has `same_scan_as` too. "The first other batch" is by the
  manifest's order, and batches without scans share nothing.

### The seed
- A seed's leading zeros count. Entering the same seed again changes nothing.

### Findings, sign-offs and the report
- A note is kept as it was sent, and its 1,000 characters are Unicode code points. `matches` may have
  one too, and a null note is the same as none.
- A refused finding changes nothing. The refusals come in this order: 403 for an observer, 400 for a
  bad body, 404 for an unknown audit or batch, and then 409 `not_drawn`, `already_checked` and
  `scan_not_intact`.
- A supervisor's finding is added even if it repeats the last, and calls for a new round too.
- A sign-off gets `no_sample` even before the freeze or the seed.
- In the report, a batch's `draws` are the numbers of its draws, as in the selections. A total's
  `draws` is a count.
- A report's `box` is written in digits alone, however many, and leading zeros don't count. An empty
  one gets 400, and not the whole report.
- The refusals of a box's report come in this order: 400 if `box` is sent twice or can't be decoded,
  403 for an observer, 400 for any other bad `box`, 404 for an unknown audit, and 409 `no_seed`.

### Accounts
- `ADMIN_PASSWORD` is only read when that admin is first added, so change it by `PUT /password`.
- An admin who tries to remove their own account or a later admin's gets 403. Every admin is listed
  as `admin`.
- Removing an account leaves what it entered, with its name on what it froze, seeded, found or signed
  off. It also leaves the accounts that it made.
