# Notes

## Open questions
- **Is the sample drawn with replacement?** The spec says only "in proportion to their sizes". That
  is exact only with replacement, which is also what risk-limiting audits assume. So a sample's size
  counts draws, and a batch can be drawn more than once. Its paper is listed for retrieval once.
- **Are observers the general public?** We took the safer reading: an observer needs an account.
- **What does "damaged" cover?** Here it means that the stored file is no longer the one that was
  uploaded. Nothing judges whether a picture is legible.
- **May a scan be added after the freeze?** Here it may not, since it could be made to suit the
  draw. A batch that's frozen without a scan can still be drawn, and is then reported as missing.

## Rules that must always hold
1. The same manifest and seed always give the same draw, whatever order the batches came in.
2. Every ballot has the same chance, so a batch is drawn in proportion to its size.
3. Enlarging a sample keeps every earlier selection.
4. A selected batch whose scan is missing or damaged is reported as such, and is never swapped for
   another. Nobody is handed a damaged scan as if it were good.
5. Nobody can steer the draw: a frozen manifest never changes, and the seed is entered once, after
   the freeze.
6. Only staff change the manifest, and only a supervisor freezes it, enters the seed or draws.
   Observers change nothing, and see neither box numbers nor scans that weren't selected.
