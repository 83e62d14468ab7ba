// Regular grids of latitude and longitude. Angles are in millionths of a degree, so that a place on
// a grid's edge is exactly on it.
import ./values { Fraction, Value, blend }

pub type Degrees = Decimal(6)

pub const full_circle = 360_000_000
pub const max_points = 2_000_000

pub type Latitude = Int where -90_000_000 <= it <= 90_000_000

// East of Greenwich. 350 degrees and -10 degrees are the same meridian.
pub type Longitude = Int where -180_000_000 <= it <= full_circle

pub type Spacing = Int where 1 <= it <= full_circle
pub type PointCount = Int where 1 <= it <= max_points

pub data Place { latitude: Latitude, longitude: Longitude }

// Returns the same meridian, from -180 degrees up to but not including 180.
pub fn normal_longitude(angle: Int) -> Longitude {
  (angle + full_circle / 2).floor_mod(full_circle) - full_circle / 2
}

pub fn Place.text(self) -> Text { "{degrees_text(@latitude)},{degrees_text(@longitude)}" }

fn degrees_text(angle: Int) -> Text { Degrees.units(angle).text().without_trailing_zeros() }

// Evenly spaced points, going north or east from `first`.
pub data Axis { first: Longitude, spacing: Spacing, count: PointCount }

// Returns none unless `last` is one of the points, and they go around at most once.
pub fn Axis.spanning(first: Longitude, last: Longitude, spacing: Spacing) -> Axis? {
  extent = last - first
  if extent < 0 or extent > full_circle or extent % spacing != 0 { return none }
  Axis { first, spacing, count: try PointCount.of(extent / spacing + 1) }
}

// The points on either side of a position. If it's on a point, both are that one.
pub data Bracket { before: Size, after: Size, along: Fraction }

// `offset` is measured from the first point. Returns none if it's beyond either end.
fn Axis.bracket(self, offset: Int) -> Bracket? {
  claim (result is not none) == (0 <= offset <= (@count - 1) * @spacing)
  claim if result is some(found) {
    found.before < @count
      and found.after < @count
      and found.before * @spacing + found.along.part == offset
      and found.along.whole == @spacing
      and found.after == if found.along.part == 0 { found.before } else { found.before + 1 }
  }

  if offset < 0 or offset > (@count - 1) * @spacing { return none }
  along = Fraction { part: offset % @spacing, whole: @spacing }
  before = offset / @spacing
  Bracket { before, after: if along.part == 0 { before } else { before + 1 }, along }
}

// Like `bracket`, but if the points go all the way around, the last one is next to the first.
fn Axis.bracket_around(self, longitude: Longitude) -> Bracket? {
  offset = (longitude - @first).floor_mod(full_circle)
  past_last = offset - (@count - 1) * @spacing
  if past_last > 0 and @count * @spacing == full_circle {
    return Bracket {
      before: @count - 1,
      after: 0,
      along: Fraction { part: past_last, whole: @spacing },
    }
  }

  @bracket(offset)
}

pub data Grid { latitudes: Axis, longitudes: Axis }

pub fn Grid.point_count(self) -> Int { @latitudes.count * @longitudes.count }

pub fn Grid.cell_area(self) -> Int { @latitudes.spacing * @longitudes.spacing }

// The four grid points around a place, as positions in a piece, and where it lies among them.
pub data Cell {
  south_west: Size,
  south_east: Size,
  north_west: Size,
  north_east: Size,
  eastward: Fraction,
  northward: Fraction,
}

pub spec fn Cell.fits(self, point_count: Int) -> Bool {
  max(max(@south_west, @south_east), max(@north_west, @north_east)) < point_count
}

pub spec fn Grid.contains(self, place: Place) -> Bool {
  north = place.latitude - @latitudes.first
  east = (place.longitude - @longitudes.first).floor_mod(full_circle)
  is_global = @longitudes.count * @longitudes.spacing == full_circle
  0 <= north <= (@latitudes.count - 1) * @latitudes.spacing
    and (is_global or east <= (@longitudes.count - 1) * @longitudes.spacing)
}

// Returns none for a place outside the grid, since nothing is extrapolated.
pub fn Grid.locate(self, place: Place) -> Cell? {
  claim (result is not none) == @contains(place)
  claim if result is some(cell) { cell.fits(@point_count()) }

  row = try @latitudes.bracket(place.latitude - @latitudes.first)
  column = try @longitudes.bracket_around(place.longitude)
  width = @longitudes.count
  Cell {
    south_west: row.before * width + column.before,
    south_east: row.before * width + column.after,
    north_west: row.after * width + column.before,
    north_east: row.after * width + column.after,
    eastward: column.along,
    northward: row.along,
  }
}

// Bilinear interpolation. It rounds twice, so it's within a thousandth of the exact answer.
pub fn Cell.interpolate(self, piece: [Value]) -> Value {
  proved require @fits(piece.size)
  spec corners = [piece[@south_west], piece[@south_east], piece[@north_west], piece[@north_east]]
  claim corners.any(corner => corner <= result) and corners.any(corner => corner >= result)

  south = blend(piece[@south_west], piece[@south_east], @eastward)
  north = blend(piece[@north_west], piece[@north_east], @eastward)
  blend(south, north, @northward)
}
