# Notes

## Open questions
- **Is the sample drawn with replacement?** The spec says only "in proportion to their sizes". That
  is exact only with replacement, which is also what risk-limiting audits assume. So a sample's size
  counts draws, and a batch can be drawn more than once. Its paper is listed for retrieval once.
- **Are observers the general public?** We took the safer reading: an observer needs an account.
- **What does "damaged" cover?** Here it means that the stored file is no longer the one that was
  uploaded. Nothing judges whether a picture is legible.
- **May a scan be added after the freeze?** Here it may not, since it could be made to suit the
  draw. A batch that's frozen without a scan can still be drawn, and is then reported as missing.

## Rules that must always hold
1. The same manifest and seed always give the same draw, whatever order the batches came in.
2. Every ballot has the same chance, so a batch is drawn in proportion to its size.
3. Enlarging a sample keeps every earlier selection.
4. A selected batch whose scan is missing or damaged is reported as such, and is never swapped for
   another. Nobody is handed a damaged scan as if it were good. Both lists have every drawn batch
   once, with its own draws, and staff's has it under its own box.
5. Nobody can steer the draw once the dice are rolled: a frozen manifest never changes, and the seed
   is entered once, after the freeze. The published hash and total are those of the frozen batches,
   and the saved draws are the ones that this manifest and seed give, from 1 with none skipped.
6. Only staff change the manifest, and only a supervisor freezes it, enters the seed or draws.
   Observers change nothing, and see neither box numbers nor scans that weren't selected.
7. An audit is never renamed or deleted.

## Other rules
- A batch's id is 1 to 64 ASCII letters, digits, `-`, `_` or `.`, starting with a letter or digit. Two
  ids in an audit can't differ only in case.
- A box number is a whole number from 0 up. It isn't in the manifest, but is frozen with it.
- A batch may have no ballots, but a manifest with none at all can't be frozen.
- A scan may be in any format, but not empty. Before the freeze, a new upload replaces it. After
  that only the very same file is accepted, which mends a lost, damaged or unreadable copy. If a
  folder or a pipe has taken the file's name, the upload gets 503 until someone removes that.
- An upload's body is the file itself. A piece of one (`Content-Range`) gets 400, and a form or a
  `Content-Encoding` gets 415.
- No scan's file is ever deleted. An upload is refused if it would leave under 200 MiB of the disk.
- A seed's leading zeros count. Entering the same seed again changes nothing.
- After a mistake in a frozen manifest or a seed, start a new audit. Observers can still see the
  first.
- The admin comes from the server's settings, and can't make another. Removing an account leaves
  what it entered.
