// Works out where the settings that a technician unexpectedly found came from.
import json { Json }
import ./sightings { Sighting }

// `pending` lasts while the model's fingerprints are refreshed, when any other answer may be wrong.
pub type Cause = older_settings | other_intersection | unknown_change | pending
pub Cause is Json

pub data Explanation { cause: Cause, matches: Sighting? = none }

spec fn is_later(seen: Sighting, other: Sighting) -> Bool {
  (seen.happened_at, seen.side is :after, seen.intersection)
    > (other.happened_at, other.side is :after, other.intersection)
}

// `same` has the sightings of the settings that were found, in any order.
pub fn classify(found: Sighting, same: [Sighting]) -> Explanation {
  // The intersection's own past comes first, and what happened later explains nothing.
  spec seen_here = any seen in same {
    seen.happened_at < found.happened_at and seen.intersection == found.intersection
  }

  spec seen_anywhere = any seen in same { seen.happened_at < found.happened_at }
  claim (result.cause is :older_settings) == seen_here
  claim (result.cause is :other_intersection) == (seen_anywhere and not seen_here)
  claim (result.cause is :unknown_change) == not seen_anywhere

  // The file that's blamed really was seen earlier, at the place that the cause says.
  claim (result.matches is not none) == seen_anywhere
  claim if result.matches is some(blamed) {
    same.has(blamed)
      and blamed.happened_at < found.happened_at
      and (blamed.intersection == found.intersection) == (result.cause is :older_settings)
  }

  // It's the latest of those. Ties go to what was left, and then by intersection.
  claim if result.matches is some(blamed) {
    every seen in same {
      if seen.happened_at < found.happened_at
          and (seen.intersection == found.intersection) == seen_here {
        not is_later(seen, blamed)
      }
    }
  }

  earlier = same.filter(seen => seen.happened_at < found.happened_at)
  if latest(earlier.filter(seen => seen.intersection == found.intersection)) is some(seen) {
    Explanation { cause: :older_settings, matches: seen }
  } else if latest(earlier) is some(seen) {
    Explanation { cause: :other_intersection, matches: seen }
  } else {
    Explanation { cause: :unknown_change }
  }
}

fn latest(same: [Sighting]) -> Sighting? {
  same.max_by(seen => (seen.happened_at, seen.side is :after, seen.intersection[..]))
}
