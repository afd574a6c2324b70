# Notes

## Open questions
None.

## Rules that must always hold
1. The same manifest and seed always give the same draw, whatever order the batches came in.
2. Every ballot has the same chance, so a batch is drawn in proportion to its size.
3. Enlarging a sample keeps every earlier selection.
4. A selected batch whose scan is missing or damaged is reported as such, and is never swapped for
   another. Nobody is handed a damaged scan as if it were good. Both lists have every drawn batch
   once, with its own draws, and staff's has it under its own box.
5. Nobody can steer the draw once the dice are rolled: a frozen manifest never changes, and the seed
   is entered once, after the freeze. The published hash and total are those of the frozen batches,
   and the saved draws are the ones that this manifest and seed give, from 1 with none skipped.
6. Only staff change the manifest, and only a supervisor freezes it, enters the seed or draws.
   Observers change nothing, and see neither box numbers nor scans that weren't selected.
7. An audit is never renamed or deleted.
8. Once frozen, nothing of a batch changes but its box, and only a supervisor or an admin changes
   that.
9. Correcting a box changes nothing that an observer is sent.
10. No request removes the newest admin.
11. A finding or a sign-off is never changed or removed, and a round's record stays the same, byte
    for byte, whatever happens later.
12. A sign-off accounts for every batch drawn by then, once.
13. No batch is recorded as matching or differing unless its scan was intact when that was recorded.
14. Nothing that an observer is sent depends on a note.
15. Only staff add a finding, and only to a drawn batch. Only a supervisor adds a batch's second or
    later finding, or signs off.
16. Every drawn batch is in the report of exactly one box, which is the box that it has now.
17. The totals of all the boxes add up to those of the whole report.
18. A scan whose file can be read and has the right bytes throughout is never called damaged or
    missing, whatever else is going on.
19. A refused upload leaves the batch's scan as it was.
20. A scan is called intact only if its file was checked for that very request.

## Other rules
- Draws are with replacement. So a sample's size counts draws, and a batch can be drawn more than
  once. Its paper is listed for retrieval once.
- Observers need accounts.
- A batch's id is 1 to 64 ASCII letters, digits, `-`, `_` or `.`, starting with a letter or digit.
  Two ids in an audit can't differ only in case.
- A box number is a whole number from 0 up, and isn't in the manifest. After the freeze a supervisor
  corrects it by sending it with the batch's frozen `ballots`. Other `ballots` get 409 `frozen` and
  change nothing, and so does whatever a clerk sends. Who corrected it isn't recorded.
- A batch may have no ballots, but a manifest with none at all can't be frozen.
- A scan may be in any format, but not empty. Before the freeze, a new upload replaces it.
- No new scan is accepted after the freeze. A batch that's frozen without one can still be drawn,
  and is then reported as missing. The very same file is accepted, which mends a lost, damaged or
  unreadable copy. If a folder or a pipe has taken the file's name, the upload gets 503 until
  someone removes that.
- A scan is damaged if its file doesn't match its hash or can't be read. Nothing judges whether a
  picture is legible.
- If a scan's file keeps being replaced or touched while it's read, the download, finding or whole
  list gets 503 `busy`, and nothing is saved. Findings and records that an earlier version saved with
  a wrong `damaged` stay as they are.
- Batches may share a scan, which is warned of and never refused. A batch's `same_scan_as` is the
  first other batch of its audit, in the manifest's order, whose scan has the same hash, or null.
  It's in an upload's reply, and in the batch wherever staff list, add or correct one. An audit's
  `batches_with_shared_scans` counts those where it isn't null. Batches without scans share nothing.
- An upload's body is the file itself. A piece of one (`Content-Range`) gets 400, and a form or a
  `Content-Encoding` gets 415. A form gets that even if it's empty or a piece. A `Content-Type` that
  isn't UTF-8 gets 400, whatever it names.
- No scan's file is ever deleted. An upload gets 507 if it would leave under 200 MiB of the disk,
  even one that would mend a scan, and 503 if other uploads keep it from the disk for 20 s.
- One supervisor enters the seed. The safeguard is that the hash is read out and the dice are rolled
  in public.
- A seed's leading zeros count. Entering the same seed again changes nothing.
- A store that's restored or cut back to before its seed takes a seed again.
- After a mistake in a frozen manifest or a seed, start a new audit. Observers can still see the
  first.
- An admin comes from the server's settings, and no route makes one. `ADMIN_PASSWORD` is only read
  when that admin is first added, so change it by `PUT /password`.
- An admin can remove any admin who was added earlier, and gets 403 for their own account or a later
  admin's. Those who were added before admins could be removed can't remove each other, but any
  admin who is added now can remove them all. Every admin is listed as `admin`.
- A removed admin's tokens and password stop working, and their name in the settings doesn't bring
  them back.
- Removing an account leaves what it entered, with its name on what it froze, seeded, found or signed
  off. It also leaves the accounts that it made.
- A note is kept as it was sent, and its 1,000 characters are Unicode code points. `matches` may have
  one too, and a null note is the same as none.
- A refused finding changes nothing. The refusals come in this order: 403 for an observer, 400 for a
  bad body, 404 for an unknown audit or batch, and then 409 `not_drawn`, `already_checked` and
  `scan_not_intact`.
- A supervisor's finding is added even if it repeats the last, and calls for a new round too.
- In the report, a batch's `draws` are the numbers of its draws, as in the selections. A total's
  `draws` is a count.
- A sign-off gets 409 `no_sample` whenever nothing has been drawn, even before the freeze or the
  seed. Any result will do for it, so a signed-off audit may have batches that differ.
- Correcting a box, or losing or mending a scan, changes neither the whole report nor `signed_off`.
- A report's `box` is written in digits alone, however many, and leading zeros don't count. An empty
  one gets 400, and not the whole report.
- The refusals of a box's report come in this order: 400 if `box` is sent twice or can't be decoded,
  403 for an observer, 400 for any other bad `box`, 404 for an unknown audit, and 409 `no_seed`.
