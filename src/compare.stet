// Compares two settings files byte by byte, leaving out the regions that engineers ignore.
import json { Json }
import sha256

// The bytes from `start` up to `end`, not including `end`. The first byte of a file is 0.
pub data Range is Json { start: Size, end: Size } where start < end

pub type Label = Text where it.size <= 200

// A range to ignore, such as a clock. Regions may overlap, and may reach past the end of a file.
pub data Region is Json { start: Size, end: Size, label: Label = "" }
  where start < end, "its start must be before its end"

pub spec fn is_ignored(regions: [Region], at: Int) -> Bool {
  any region in regions { region.start <= at < region.end }
}

pub spec fn is_reported(ranges: [Range], at: Int) -> Bool {
  any range in ranges { range.start <= at < range.end }
}

// A byte that only one of the files has is a difference too.
pub spec fn differs_at(left: [u8], found: [u8], regions: [Region], at: Int) -> Bool {
  not is_ignored(regions, at) and left.get(at) != found.get(at)
}

pub spec fn are_alike(left: [u8], found: [u8], regions: [Region]) -> Bool {
  every at: Int { not differs_at(left, found, regions, at) }
}

// Says for each of the first `size` bytes whether it's ignored.
fn ignored_mask(regions: [Region], size: Size) -> List<Bool> {
  claim result.size == size
  claim every at in 0..size { result[at] == is_ignored(regions, at) }

  // Going in order marks each byte once, however many regions overlap there.
  in_order = regions.sorted_by(region => region.start)
  var mask = List.filled(size, false), marked_to = 0
  for done, region in in_order {
    invariant mask.size == size and 0 <= marked_to <= size
    invariant every at in 0..size { mask[at] == is_ignored(in_order[..done], at) }
    invariant if done < in_order.size {
      every at in in_order[done].start..marked_to { mask[at] }
    }

    (start, end) = (max(region.start, marked_to), min(region.end, size))
    if start < end {
      mask[start..end].fill(true)
      marked_to = end
    }
  }

  mask
}

pub fn differences(left: [u8], found: [u8], regions: [Region]) -> List<Range> {
  // Exactly the bytes that differ outside the regions are reported.
  claim every at: Int {
    is_reported(result, at) == differs_at(left, found, regions, at)
  }

  // The ranges are in order, and no two could be joined.
  claim every i in 1..result.size { result[i - 1].end < result[i].start }

  // There's nothing to report if, and only if, the files differ only in the regions.
  claim result.is_empty() == are_alike(left, found, regions)

  size = max(left.size, found.size)
  mask = ignored_mask(regions, size)
  var ranges = List<Range>(), start = 0
  for at in 0..size {
    // The range that's still open began at `start`.
    invariant every i in start..at { differs_at(left, found, regions, i) }
    invariant every i: Int {
      is_reported(ranges, i) == (i < start and differs_at(left, found, regions, i))
    }

    if mask[at] or left.get(at) == found.get(at) {
      if start < at { ranges.push(Range { start, end: at }) }
      start = at + 1
    }
  }

  if start < size { ranges.push(Range { start, end: size }) }
  ranges
}

// Says that each byte that differs under the regions `now` also did under those of `then`.
pub spec fn covers(left: [u8], found: [u8], then: [Region], now: [Region]) -> Bool {
  every at: Int {
    if differs_at(left, found, now, at) { differs_at(left, found, then, at) }
  }
}

pub fn uncovers_nothing(left: [u8], found: [u8], then: [Region], now: [Region]) -> Bool {
  claim result == covers(left, found, then, now)

  size = max(left.size, found.size)
  (mask_then, mask_now) = (ignored_mask(then, size), ignored_mask(now, size))
  for at in 0..size {
    if mask_then[at] and not mask_now[at] and left.get(at) != found.get(at) { return false }
  }

  true
}

// Returns the file with its ignored bytes set to 0, and without those that it ends with.
pub fn blanked(file: [u8], regions: [Region]) -> List<u8> {
  claim every at: Int {
    if not is_ignored(regions, at) { result.get(at) == file.get(at) }
  }

  claim every at in 0..result.size {
    if is_ignored(regions, at) { result[at] == 0 }
  }

  claim result.is_empty() or not is_ignored(regions, result.size - 1)

  mask = ignored_mask(regions, file.size)
  last_kept = mask.find_last_where(ignored => not ignored) else return []
  List.filled_by(last_kept + 1, at => if mask[at] { u8(0) } else { file[at] })
}

// So a hash of the blanked file can stand in for a comparison.
pub proof fn blanked_files_match_if_nothing_differs(left: [u8], found: [u8], regions: [Region]) {
  claim (blanked(left, regions) == blanked(found, regions))
    == differences(left, found, regions).is_empty()
}

// Two files have the same digest if they differ only in the regions.
pub fn digest(file: [u8], regions: [Region]) -> [u8; 32] { sha256.sha256(blanked(file, regions)) }

// Says that these two are a collision of SHA-256. None has ever been found, but some must exist, so
// a claim that rests on digests has to leave them out.
pub spec fn collide(left: [u8], found: [u8]) -> Bool {
  left != found and sha256.sha256_of(left) == sha256.sha256_of(found)
}

pub proof fn digests_match_if_nothing_differs(left: [u8], found: [u8], regions: [Region]) {
  claim if not collide(blanked(left, regions), blanked(found, regions)) {
    (digest(left, regions) == digest(found, regions)) == are_alike(left, found, regions)
  }

  // A digest is the hash of the blanked file.
  blanked_files_match_if_nothing_differs(left, found, regions)
}
