import ./manifest { Ballots }

fn manifest_of(sizes: [Ballots]) -> Manifest {
  Manifest.of(List.filled_by(sizes.size, i => Entry { batch: "P{i}", ballots: sizes[i] }))
}

// These numbers were worked out in Python, from the method in README.md.
test "the draws are those that an observer's own tools give" {
  draws = sample(manifest_of([200, 0, 64, 500, 112]), "3546311556112163624615351222", 10)
  expect draws.map(draw => draw.ballot) == [740, 180, 264, 789, 238, 448, 272, 611, 761, 208]
  expect draws.map(draw => draw.batch).join(" ") == "P3 P0 P2 P4 P2 P3 P3 P3 P3 P2"
}

test "a seed's leading zeros count" {
  draws = sample(manifest_of(List.filled(10, 10_000_000)), "007", 3)
  expect draws.map(draw => draw.ballot) == [46_484_719, 40_763_384, 71_923_426]
}

test "a lone ballot is drawn every time, whatever empty batches surround it" {
  expect sample(manifest_of([0, 0, 1, 0]), "1", 20).all(draw => draw.batch == "P2")
}

// A count's standard deviation is at most 50, so the margin is four of them or more.
test "batches are drawn in proportion to their sizes" {
  sizes: List<Ballots> = [1, 2, 0, 3, 4]
  draws = sample(manifest_of(sizes), each("1", "61542316425361425361"), 10_000)
  for i, size in sizes {
    expect (draws.count(draw => draw.batch == "P{i}") - size * 1_000).abs() < 200
  }
}

test "a seed is 1 to 100 digits" {
  expect Seed.of(each("", "1 2", "-1", "1,2", "٣", "1".repeat(101))) is none
  expect Seed.of("0".repeat(100)) is not none
}
