# Notes

## Open questions
- **Is the sample drawn with replacement?** The spec says only "in proportion to their sizes". That
  is exact only with replacement, which is also what risk-limiting audits assume. So a sample's size
  counts draws, and a batch can be drawn more than once. Its paper is listed for retrieval once.
- **Are observers the general public?** We took the safer reading: an observer needs an account.
- **What does "damaged" cover?** Here it means that the stored file is no longer the one that was
  uploaded, or that the server can't read it, as after a restore with the wrong owner. Nothing
  judges whether a picture is legible.
- **May a scan be added after the freeze?** Here it may not, since it could be made to suit the
  draw. A batch that's frozen without a scan can still be drawn, and is then reported as missing.
- **Should someone else confirm the seed?** Here one supervisor's word is taken for it. A supervisor
  can try seeds offline until the sample misses a batch, or start several audits with one name and
  announce the one that suits. Only observers who saw the dice, and noted the hash, can tell. The
  same goes for a store that's restored or cut back to before its seed, which then takes another.
- **May a box number be corrected after the freeze?** Here it may not, though no draw depends on it.
  So a mistyped or moved box stays wrong on the retrieval list.
- **May two batches have the same scan?** Here they may, so a clerk who uploads P1's sheet for P2
  isn't warned, and it's called intact.
- **How is an admin replaced?** Here one can be added, by starting with a new `ADMIN_NAME`, but
  never removed. So a departed admin, or whoever has taken over the account, keeps its rights.

## Rules that must always hold
1. The same manifest and seed always give the same draw, whatever order the batches came in.
2. Every ballot has the same chance, so a batch is drawn in proportion to its size.
3. Enlarging a sample keeps every earlier selection.
4. A selected batch whose scan is missing or damaged is reported as such, and is never swapped for
   another. Nobody is handed a damaged scan as if it were good. Both lists have every drawn batch
   once, with its own draws, and staff's has it under its own box.
5. Nobody can steer the draw once the dice are rolled: a frozen manifest never changes, and the seed
   is entered once, after the freeze. The published hash and total are those of the frozen batches,
   and the saved draws are the ones that this manifest and seed give, from 1 with none skipped.
6. Only staff change the manifest, and only a supervisor freezes it, enters the seed or draws.
   Observers change nothing, and see neither box numbers nor scans that weren't selected.
7. An audit is never renamed or deleted.

## Other rules
- A batch's id is 1 to 64 ASCII letters, digits, `-`, `_` or `.`, starting with a letter or digit.
  Two ids in an audit can't differ only in case.
- A box number is a whole number from 0 up. It isn't in the manifest, but is frozen with it.
- A batch may have no ballots, but a manifest with none at all can't be frozen.
- A scan may be in any format, but not empty. Before the freeze, a new upload replaces it. After
  that only the very same file is accepted, which mends a lost, damaged or unreadable copy. If a
  folder or a pipe has taken the file's name, the upload gets 503 until someone removes that.
- An upload's body is the file itself. A piece of one (`Content-Range`) gets 400, and a form or a
  `Content-Encoding` gets 415.
- No scan's file is ever deleted. An upload gets 507 if it would leave under 200 MiB of the disk,
  even one that would mend a scan, and 503 if other uploads keep it from the disk for 20 s.
- A seed's leading zeros count. Entering the same seed again changes nothing.
- After a mistake in a frozen manifest or a seed, start a new audit. Observers can still see the
  first.
- The admin comes from the server's settings, and can't make another. `ADMIN_PASSWORD` is only read
  when that admin is first added, so change it by `PUT /password`.
- Removing an account leaves what it entered.
