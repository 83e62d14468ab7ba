// Regular grids of latitude and longitude. Angles are in millionths of a degree, so that a place on
// a grid's edge is exactly on it.
import ./values { Fraction, Value, blend }

pub type Degrees = Decimal(6)

pub const full_circle = 360_000_000
pub const max_points = 2_000_000

pub type Latitude = Int where -90_000_000 <= it <= 90_000_000

// East of Greenwich. 350 degrees and -10 degrees are the same meridian.
pub type Longitude = Int where -180_000_000 <= it <= full_circle

pub type Spacing = Int where 1 <= it <= full_circle
pub type PointCount = Int where 1 <= it <= max_points

pub data Place { latitude: Latitude, longitude: Longitude }

// Returns the same meridian, from -180 degrees up to but not including 180.
pub fn normal_longitude(angle: Int) -> Longitude {
  (angle + full_circle / 2).floor_mod(full_circle) - full_circle / 2
}

pub fn Place.text(self) -> Text { "{degrees_text(@latitude)},{degrees_text(@longitude)}" }

fn degrees_text(angle: Int) -> Text { Degrees.units(angle).text().without_trailing_zeros() }

// Evenly spaced points, going north or east from `first`.
pub data Axis { first: Longitude, spacing: Spacing, count: PointCount }

// Returns none unless `last` is one of the points, and they go around at most once.
pub fn Axis.spanning(first: Longitude, last: Longitude, spacing: Spacing) -> Axis? {
  claim if result is some(axis) {
    axis.first == first and axis.spacing == spacing and first + (axis.count - 1) * spacing == last
  }

  extent = last - first
  if extent < 0 or extent > full_circle or extent % spacing != 0 { return none }
  Axis { first, spacing, count: try PointCount.of(extent / spacing + 1) }
}

// The points on either side of a position. If it's on a point, both are that one.
pub data Bracket { before: Size, after: Size, along: Fraction }

// `offset` is measured from the first point. Returns none if it's beyond either end.
fn Axis.bracket(self, offset: Int) -> Bracket? {
  claim (result is not none) == (0 <= offset <= (@count - 1) * @spacing)
  claim if result is some(found) {
    found.before < @count
      and found.after < @count
      and found.before * @spacing + found.along.part == offset
      and found.along.whole == @spacing
      and found.after == if found.along.part == 0 { found.before } else { found.before + 1 }
  }

  if offset < 0 or offset > (@count - 1) * @spacing { return none }
  along = Fraction { part: offset % @spacing, whole: @spacing }
  before = offset / @spacing
  Bracket { before, after: if along.part == 0 { before } else { before + 1 }, along }
}

// Like `bracket`, but if the points go all the way around, the last one is next to the first.
fn Axis.bracket_around(self, longitude: Longitude) -> Bracket? {
  offset = (longitude - @first).floor_mod(full_circle)
  past_last = offset - (@count - 1) * @spacing
  if past_last > 0 and @count * @spacing == full_circle {
    return Bracket {
      before: @count - 1,
      after: 0,
      along: Fraction { part: past_last, whole: @spacing },
    }
  }

  @bracket(offset)
}

pub data Grid { latitudes: Axis, longitudes: Axis }

pub fn Grid.point_count(self) -> Int { @latitudes.count * @longitudes.count }

pub fn Grid.cell_area(self) -> Int { @latitudes.spacing * @longitudes.spacing }

// The four grid points around a place, as positions in a piece, and where it lies among them.
pub data Cell {
  south_west: Size,
  south_east: Size,
  north_west: Size,
  north_east: Size,
  eastward: Fraction,
  northward: Fraction,
}

pub spec fn Cell.fits(self, point_count: Int) -> Bool {
  max(max(@south_west, @south_east), max(@north_west, @north_east)) < point_count
}

pub spec fn Grid.contains(self, place: Place) -> Bool {
  north = place.latitude - @latitudes.first
  east = (place.longitude - @longitudes.first).floor_mod(full_circle)
  is_global = @longitudes.count * @longitudes.spacing == full_circle
  0 <= north <= (@latitudes.count - 1) * @latitudes.spacing
    and (is_global or east <= (@longitudes.count - 1) * @longitudes.spacing)
}

// Where the value at a position in a piece is, going by the order in which PUT takes them.
spec fn Grid.latitude_of(self, position: Int) -> Int {
  @latitudes.first + position / @longitudes.count * @latitudes.spacing
}

spec fn Grid.longitude_of(self, position: Int) -> Int {
  @longitudes.first + position % @longitudes.count * @longitudes.spacing
}

spec fn angle_eastward(from: Int, to: Int) -> Int { (to - from).floor_mod(full_circle) }

// The cell's south-west corner is less than a spacing south and west of the place, by just the
// fractions that it gives. Its other corners are one spacing on, unless the place is on that edge.
pub spec fn Grid.surrounds(self, cell: Cell, place: Place) -> Bool {
  Cell { south_west, south_east, north_west, north_east, eastward, northward } = cell
  south = @latitude_of(south_west)
  west = @longitude_of(south_west)
  height = if northward.part == 0 { 0 } else { @latitudes.spacing }
  width = if eastward.part == 0 { 0 } else { @longitudes.spacing }

  place.latitude - south == northward.part < northward.whole == @latitudes.spacing
    and angle_eastward(west, place.longitude) == eastward.part
    and eastward.part < eastward.whole == @longitudes.spacing
    and @latitude_of(south_east) == south
    and @latitude_of(north_west) == @latitude_of(north_east) == south + height
    and @longitude_of(north_west) == west
    and @longitude_of(north_east) == @longitude_of(south_east)
    and angle_eastward(west + width, @longitude_of(south_east)) == 0
}

// Returns none for a place outside the grid, since nothing is extrapolated.
pub fn Grid.locate(self, place: Place) -> Cell? {
  claim (result is not none) == @contains(place)
  claim if result is some(cell) { cell.fits(@point_count()) }
  claim if result is some(cell) { @surrounds(cell, place) }

  row = try @latitudes.bracket(place.latitude - @latitudes.first)
  column = try @longitudes.bracket_around(place.longitude)
  width = @longitudes.count
  Cell {
    south_west: row.before * width + column.before,
    south_east: row.before * width + column.after,
    north_west: row.after * width + column.before,
    north_east: row.after * width + column.after,
    eastward: column.along,
    northward: row.along,
  }
}

// Each corner counts for the area of the part of the cell that's across the place from it.
spec fn Cell.weighted_sum(self, piece: [Value]) -> Int {
  require @fits(piece.size)

  (east, west) = (@eastward.part, @eastward.whole - @eastward.part)
  (north, south) = (@northward.part, @northward.whole - @northward.part)
  piece[@south_west] * south * west
    + piece[@south_east] * south * east
    + piece[@north_west] * north * west
    + piece[@north_east] * north * east
}

// Bilinear interpolation. It rounds twice, so it's within a thousandth of the exact answer.
pub fn Cell.interpolate(self, piece: [Value]) -> Value {
  proved require @fits(piece.size)
  spec corners = [piece[@south_west], piece[@south_east], piece[@north_west], piece[@north_east]]
  claim corners.any(corner => corner <= result) and corners.any(corner => corner >= result)
  spec area = @eastward.whole * @northward.whole
  claim -area < result * area - @weighted_sum(piece) <= area

  south = blend(piece[@south_west], piece[@south_east], @eastward)
  north = blend(piece[@north_west], piece[@north_east], @eastward)
  spec exact_south = values.weighted_sum(piece[@south_west], piece[@south_east], @eastward)
  spec exact_north = values.weighted_sum(piece[@north_west], piece[@north_east], @eastward)
  proof rounding_adds_up(south, north, exact_south, exact_north, @eastward.whole, @northward)
  blend(south, north, @northward)
}

// Blending two values that are each within a half of exact gives one that's within a whole.
proof fn rounding_adds_up(
  start: Value,
  end: Value,
  exact_start: Int,
  exact_end: Int,
  scale: Int,
  along: Fraction,
) {
  require -scale < 2 * (start * scale - exact_start) <= scale
  require -scale < 2 * (end * scale - exact_end) <= scale

  spec area = scale * along.whole
  spec exact = values.weighted_sum(exact_start, exact_end, along)
  claim -area < blend(start, end, along) * area - exact <= area

  // The ends' errors add up to a half at most, and this blend's own rounding is the other half.
  inherited = values.weighted_sum(start * scale - exact_start, end * scale - exact_end, along)
  prove -area < 2 * inherited <= area
}
