// The part of an index that has the earlier sightings of some settings.
//
// The code here is two lines. The rest proves which keys those bounds take in, so that the proofs
// in sightings.stet can go by a key's parts, and not by how the store compares it with a prefix.
import server/store { Prefix }
import ./state { SightingKey }

// The keys that begin with `group`, and come before `end`.
pub data Bounds { group: Prefix<SightingKey>, end: Prefix<SightingKey> }

// A tuple becomes a Prefix only when it's passed as one, so the lemmas need these to ask about one.
spec fn is_in_group(group: Prefix<SightingKey>, key: SightingKey) -> Bool { group.covers(key) }
spec fn is_before_end(end: Prefix<SightingKey>, key: SightingKey) -> Bool { end.follows(key) }

pub spec fn Bounds.has(self, key: SightingKey) -> Bool {
  is_in_group(@group, key) and is_before_end(@end, key)
}

// Bounds the keys that have this one's place and settings, and an earlier time.
pub fn Bounds.before(last: SightingKey) -> Bounds {
  claim every key: SightingKey {
    result.has(key) == (key.0 == last.0 and key.1 == last.1 and key.2 == last.2 and key.3 < last.3)
  } by {
    group_goes_by_parts(last.0, last.1, last.2, key)
    end_goes_by_time(last.0, last.1, last.2, last.3, key)
  }

  (place, model, digest, at, _) = last
  Bounds { group: (place, model, digest), end: (place, model, digest, at) }
}

// The prover doesn't find that claim in one go, so these take one bound each.
proof fn group_goes_by_parts(place: Text, model: Text, digest: [u8; 32], key: SightingKey) {
  claim is_in_group((place, model, digest), key)
    == (key.0 == place and key.1 == model and key.2 == digest)

  group_goes_by_digest(place, model, digest, key.2, key.3, key.4)
}

// It also gets stuck on the digest, unless the parts before that are plainly the same.
proof fn group_goes_by_digest(
  place: Text,
  model: Text,
  digest: [u8; 32],
  other: [u8; 32],
  at: Moment,
  intersection: Text,
) {
  claim is_in_group((place, model, digest), (place, model, other, at, intersection))
    == (other == digest)
}

proof fn end_goes_by_time(
  place: Text,
  model: Text,
  digest: [u8; 32],
  at: Moment,
  key: SightingKey,
) {
  claim if key.0 == place and key.1 == model and key.2 == digest {
    is_before_end((place, model, digest, at), key) == (key.3 < at)
  }
}
