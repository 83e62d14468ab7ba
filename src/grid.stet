// Regular grids of latitude and longitude. Angles are in millionths of a degree, so that a place on
// a grid's edge is exactly on it.

pub const full_circle = 360_000_000
pub const max_points = 2_000_000

pub type Latitude = Int where -90_000_000 <= it <= 90_000_000

// East of Greenwich. 350 degrees and -10 degrees are the same meridian.
pub type Longitude = Int where -180_000_000 <= it <= full_circle

pub type Spacing = Int where 1 <= it <= full_circle
pub type PointCount = Int where 1 <= it <= max_points

// Evenly spaced points, going north or east from `first`.
pub data Axis { first: Longitude, spacing: Spacing, count: PointCount }

// Returns none unless `last` is one of the points, and they go around at most once.
pub fn Axis.spanning(first: Longitude, last: Longitude, spacing: Spacing) -> Axis? {
  extent = last - first
  if extent < 0 or extent > full_circle or extent % spacing != 0 { return none }
  Axis { first, spacing, count: try PointCount.of(extent / spacing + 1) }
}

pub data Grid { latitudes: Axis, longitudes: Axis }

pub fn Grid.point_count(self) -> Int { @latitudes.count * @longitudes.count }
