// What a manifest says about each batch of ballots.

// With these limits, an audit has at most 10^12 ballots, which any JSON reader holds exactly.
pub const max_batches = 100_000
pub const max_batch_ballots = 10_000_000

const id_bytes = ascii_set_where(c => c is 'a'..='z' | 'A'..='Z' | '0'..='9' | '-' | '_' | '.')

// An id goes in a path, a CSV cell and a file name as it is, and sorts the same way everywhere.
fn is_batch_id(text: Str) -> Bool {
  first = text.get(0) else return false
  (first.is_letter() or first.is_digit())
    and text.size <= 64
    and text.bytes.all(c => id_bytes.has(c))
}

pub type BatchId = Text
  where is_batch_id(it),
    "must be 1 to 64 letters, digits, -, _ or ., starting with a letter or digit"

// A batch may be empty, and is then never drawn.
pub type Ballots = Int where 0 <= it <= max_batch_ballots
