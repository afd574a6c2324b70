// The manifest, which lists every batch that can be drawn. It's all that an observer needs to
// repeat a draw, apart from the seed.
import ./hashing { has_hash, sha256_hex }

// With these limits, an audit has at most 10^12 ballots, which any JSON reader holds exactly.
pub const max_batches = 100_000
pub const max_batch_ballots = 10_000_000

const id_bytes = ascii_set_where(c => c is 'a'..='z' | 'A'..='Z' | '0'..='9' | '-' | '_' | '.')

// An id goes in a path, a CSV cell and a file name as it is, and sorts the same way everywhere.
fn is_batch_id(text: Str) -> Bool {
  first = text.get(0) else return false
  (first.is_letter() or first.is_digit())
    and text.size <= 64
    and text.bytes.all(c => id_bytes.has(c))
}

pub type BatchId = Text
  where is_batch_id(it),
    "must be 1 to 64 letters, digits, -, _ or ., starting with a letter or digit"

// A batch may be empty, and is then never drawn.
pub type Ballots = Int where 0 <= it <= max_batch_ballots

// There's no box number here. Observers get the manifest, and only staff should know where the
// paper is.
pub data Entry { batch: Text, ballots: Ballots, scan_sha256: Text? = none }

// The order of two ids, as README.md gives it to observers: at the first byte where they differ the
// smaller comes first, and an id comes before any longer one that starts with it.
spec fn is_in_byte_order(a: [u8], b: [u8]) -> Bool {
  claim result == not b.less(a)

  if a.size == 0 { return true }
  if b.size == 0 { return false }
  if a[0] == b[0] { is_in_byte_order(a[1..], b[1..]) } else { a[0] < b[0] }
}

pub type Manifest { pub readonly entries: List<Entry> }
  // This order decides every draw, so it can never change. "P10" comes before "P2".
  claim every j, later in @entries {
    every i in 0..j { is_in_byte_order(@entries[i].batch.bytes, later.batch.bytes) }
  }

pub fn Manifest.of(entries: [Entry]) -> Manifest {
  claim is_permutation(result.entries, entries)
  claim if entries.all_distinct(entry => entry.batch) {
    result.entries.all_distinct(entry => entry.batch)
  }

  Manifest { entries: entries.sorted_by(entry => entry.batch[..]) }
}

pub proof fn upload_order_is_ignored(a: [Entry], b: [Entry]) {
  require is_permutation(a, b), a.all_distinct(entry => entry.batch)

  claim Manifest.of(a).entries == Manifest.of(b).entries
}

pub fn Manifest.ballots(self) -> Int { @entries.sum(entry => entry.ballots) }

pub fn Manifest.batches_with_shared_scans(self) -> Int {
  claim result == @entries.count(entry => {
    entry.scan_sha256 is not none and @entries.count(it => it.scan_sha256 == entry.scan_sha256) > 1
  })

  var uses = Map<Text, Int>()
  for at, entry in @entries {
    invariant every hash: Text {
      (uses.get(hash) else 0) == @entries[..at].count(it => it.scan_sha256 == hash)
    }

    if entry.scan_sha256 is some(hash) { uses.increment(hash) }
  }

  @entries.count(entry => entry.scan_sha256 is some(hash) and uses.get(hash) != 1)
}

spec fn csv_line(entry: Entry) -> [u8] {
  hash = if entry.scan_sha256 is some(text) { text.bytes } else { [] }
  entry.batch.bytes + [','] + signed_decimal(entry.ballots) + [','] + hash + ['\n']
}

// Frozen audits have published the hash of this text, so its format can never change.
pub fn Manifest.csv(self) -> Text {
  claim result == "batch,ballots,scan_sha256\n".bytes + @entries.flat_map(entry => csv_line(entry))

  var csv: Text = "batch,ballots,scan_sha256\n"
  for entry in @entries {
    csv += "{entry.batch},{entry.ballots},{entry.scan_sha256 else ""}\n"
  }

  csv
}

pub fn Manifest.sha256(self) -> Text {
  claim has_hash(@csv(), result)

  sha256_hex(@csv())
}
