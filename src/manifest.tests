// This order was worked out in Python, by sorting the ids' bytes. It isn't by number, by length or
// without regard to case.
test "batches are listed in the order of their ids' bytes" {
  ids: List<Text> = [
    "1", "10", "9", "P", "P-1", "P.1", "P1", "P10", "P2", "PA", "P_1", "Pa", "Z", "a",
  ]
  entries = ids.reversed().map(id => Entry { batch: id, ballots: 1 })
  expect Manifest.of(entries).entries.map(entry => entry.batch) == ids
}
