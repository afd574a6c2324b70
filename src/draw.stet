// The draw. README.md gives the method, which observers repeat with their own tools, so it can
// never change. Its ballot numbers are those of Rivest's SHA-256 sampler, with replacement.
import sha256
import ./manifest { Entry, Manifest }

// The digits as they were rolled. It's text, so "07" and "7" are different seeds.
pub type Seed = Text
  where 1 <= it.size <= 100 and it.bytes.all(c => c.is_digit()), "must be 1 to 100 digits"

pub const max_draws = 10_000

pub type SampleSize = Int where 1 <= it <= max_draws

// Ballots are numbered from 1, through the batches in the manifest's order.
pub data Draw { ballot: Int, batch: Text }

spec fn ballots_in(entries: [Entry]) -> Int { entries.sum(entry => entry.ballots) }

// The batch at `at` holds as many ballot numbers as it has ballots.
spec fn holds(entries: [Entry], at: Int, ballot: Int) -> Bool {
  0 <= at < entries.size
    and ballots_in(entries[..at]) < ballot <= ballots_in(entries[..at]) + entries[at].ballots
}

spec fn big_endian(bytes: [u8]) -> Int {
  claim result >= 0

  last = bytes.last() else return 0
  big_endian(bytes[..bytes.size - 1]) * 256 + last
}

fn hash(seed: Str, number: Int) -> [u8; 32] { sha256.sha256("{seed},{number}") }

pub fn sample(manifest: Manifest, seed: Seed, size: SampleSize) -> List<Draw> {
  require manifest.ballots() > 0

  claim result.size == size
  claim every i, draw in result {
    draw.ballot == big_endian(hash(seed, i + 1)) % ballots_in(manifest.entries) + 1
  }

  claim every draw in result {
    any at, entry in manifest.entries {
      entry.batch == draw.batch and holds(manifest.entries, at, draw.ballot)
    }
  }

  // Nobody is sent to fetch a batch that has no ballots.
  claim every draw in result {
    any entry in manifest.entries { entry.batch == draw.batch and entry.ballots > 0 }
  }

  ends = last_ballots(manifest.entries)
  total = manifest.ballots()

  // Without this step the proof only passes in the longer search.
  prove every ballot in 1..=total {
    holds(manifest.entries, ends.partition_point(end => end < ballot), ballot)
  }

  List.filled_by(size, i => {
    ballot = remainder(hash(seed, i + 1), total) + 1
    Draw { ballot, batch: manifest.entries[ends.partition_point(end => end < ballot)].batch }
  })
}

// The number of each batch's last ballot.
fn last_ballots(entries: [Entry]) -> List<Int> {
  claim result.size == entries.size and result.is_sorted()
  claim every at, end in result { end == ballots_in(entries[..at + 1]) }

  var ends = List<Int>(), total = 0
  for entry in entries {
    total += entry.ballots
    ends.push(total)
  }

  ends
}

// Divides all 256 bits, so that no ballot is measurably likelier than another.
fn remainder(bytes: [u8], divisor: Int) -> Int {
  require divisor > 0

  claim result == big_endian(bytes) % divisor

  var left = 0
  for byte in bytes { left = (left * 256 + byte) % divisor }

  left
}

pub proof fn enlarging_keeps_earlier_draws(
  manifest: Manifest,
  seed: Seed,
  small: SampleSize,
  large: SampleSize,
) {
  require manifest.ballots() > 0, small <= large

  claim sample(manifest, seed, large)[..small] == sample(manifest, seed, small)
}

pub proof fn upload_order_is_ignored(a: [Entry], b: [Entry], seed: Seed, size: SampleSize) {
  require is_permutation(a, b), a.all_distinct(entry => entry.batch)
  require Manifest.of(a).ballots() > 0

  claim sample(Manifest.of(a), seed, size) == sample(Manifest.of(b), seed, size)

  manifest.upload_order_is_ignored(a, b)
}

// No scan, or lack of one, changes what's drawn.
pub proof fn scans_are_ignored(a: Manifest, b: Manifest, seed: Seed, size: SampleSize) {
  require a.ballots() > 0, b.ballots() > 0, a.entries.size == b.entries.size
  require every at, entry in a.entries {
    entry.batch == b.entries[at].batch and entry.ballots == b.entries[at].ballots
  }

  claim sample(a, seed, size) == sample(b, seed, size)
}
