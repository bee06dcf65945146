// The units that lengths are counted in, and how long one may be.

// Once it's read, a length is a whole number of its smallest units.
pub const decimal_places = 4
pub const units_per_whole = 10.pow(decimal_places)

// The limit on a length or a coordinate, in the job's own unit.
pub const max_wholes = 10_000_000

// The same limit, in the smallest units. It's a tenth of a geometry.Coordinate's range, which
// leaves room to mount a clamp beyond the part.
pub const max_extent = max_wholes * units_per_whole
