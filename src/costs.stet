// What the steps of listing findings cost, so that a long history or huge files can't stall a
// request. A unit of work is about what it takes to compare one byte.

// A page stops at the visit that uses this up.
pub const work_per_page = 32 << 20

pub const work_per_visit = 1_000
pub const work_per_range = 250
pub const work_per_region = 25
pub const work_per_hashed_byte = 2
