// A finding's key says just which change an engineer was shown, so that they can't close another.
import bytes { Bytes }
import codec
import sha256
import ./compare { Range }

data Change is Bytes { left: Text, found: Text, ranges: List<Range> }

// `left` and `found` are the two visits' ids. It's a hash, since there may be millions of ranges.
pub fn key_of(left: Str, found: Str, ranges: [Range]) -> Text {
  codec.hex(sha256.sha256(bytes.encode(Change { left, found, ranges })))
}

pub proof fn keys_tell_changes_apart(one: Change, other: Change) {
  claim if not compare.collide(bytes.encode(one), bytes.encode(other)) {
    bytes.try_decode<Change>(bytes.encode(one)) == one
      and (key_of(one.left, one.found, one.ranges) == key_of(other.left, other.found, other.ranges))
        == (one == other)
  }
}
