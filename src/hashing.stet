// The hash that's published for a scan, a manifest or a round's record.
import codec
import sha256

// What an observer checks of a file, against its published hash.
pub spec fn has_hash(contents: [u8], hash: Str) -> Bool {
  codec.hex_of(sha256.sha256_of(contents)) == hash
}

pub fn sha256_hex(contents: [u8]) -> Text {
  claim has_hash(contents, result)

  codec.hex(sha256.sha256(contents))
}
