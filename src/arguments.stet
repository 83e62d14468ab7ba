// Reads the words of a request. Each function returns none if its text is malformed or out of
// range.
import ./choices { Choice, Selector, Term, Window }
import ./declaration { Fields, Leads, Name, RunId, max_fields, max_leads }
import ./grid {
  Axis, Degrees, Grid, Latitude, Longitude, Place, Spacing, max_points, normal_longitude,
}
import ./hours { Hour, Lead }
import ./routes { Route, Waypoint }
import ./values { Piece, Value }

const max_choice_words = 16

// Such as fine@2027-01-07T06Z.
pub fn run_id(text: Str) -> RunId? {
  (model, issued) = text.cut('@')
  RunId { model: try Name.of(model), issued: try hours.parse(try issued) }
}

// Such as temp,rain.
pub fn fields(text: Str) -> Fields? {
  var names = List<Name>()
  for name in text.split(',') {
    if names.size == max_fields { return none }
    names.push(try Name.of(name))
  }

  Fields.of(names)
}

pub fn lead(text: Str) -> Lead? { Lead.of(try text.parse_digits(10)) }

// Such as 0..48,51..120/3,144.
pub fn leads(text: Str) -> Leads? {
  var all = List<Lead>()
  for part in text.split(',') {
    range = split_range(part)
    first = try lead(range.first)
    last = try lead(range.last)
    step = try lead(range.step)
    if step == 0 or last < first or (last - first) % step != 0 { return none }
    for each in first..=last by step { all.push(each) }

    if all.size > max_leads { return none }
  }

  Leads.of(all)
}

// Such as 50..52/0.5 and -2..1/0.5.
pub fn grid_of(latitudes: Str, longitudes: Str) -> Grid? {
  rows = split_range(latitudes)
  columns = split_range(longitudes)
  parsed = Grid {
    latitudes: try Axis.spanning(
      try latitude(rows.first),
      try latitude(rows.last),
      try spacing(rows.step),
    ),
    longitudes: try Axis.spanning(
      try longitude(columns.first),
      try longitude(columns.last),
      try spacing(columns.step),
    ),
  }

  if parsed.point_count() <= max_points { parsed } else { none }
}

// Numbers with spaces between them.
pub fn piece(text: Str) -> Piece? {
  var all = List<Value>()
  for word in text.words() {
    if all.size == max_points { return none }
    all.push(try values.parse(word))
  }

  Piece(all)
}

// Such as 51.5,-0.1.
pub fn place(text: Str) -> Place? {
  (north, east) = text.cut(',')
  Place { latitude: try latitude(north), longitude: normal_longitude(try longitude(try east)) }
}

// Each word is a waypoint, such as 51.5,-0.1@2027-01-07T06:30Z.
pub fn route(text: Str) -> Route? {
  var waypoints = List<Waypoint>()
  for word in text.words() {
    (position, time) = word.cut('@')
    waypoints.push(Waypoint(try place(position), try hours.parse_minute(try time)))
  }

  waypoints.shrink_to_fit()
  Route.of(waypoints)
}

// Such as 2027-01-07T06Z..2027-01-08T06Z, or just one hour.
pub fn period(text: Str) -> (Hour, Hour)? {
  (start, end) = text.cut_text("..")
  first = try hours.parse(start)
  last = try hours.parse(end else start)
  if first <= last { (first, last) } else { none }
}

// Such as ukv+3..36 glob * -ukv@2027-01-07T00Z asof=2027-01-07T06Z.
pub fn choice(text: Str) -> Choice? {
  words = text.words_n(max_choice_words + 1)
  if words.size > max_choice_words { return none }

  var parsed = Choice { terms: [], excluded: [], as_of: none }
  for word in words {
    if word.strip_prefix("asof=") is some(hour) {
      if parsed.as_of is not none { return none }
      parsed.as_of = try hours.parse(hour)
    } else if word.strip_prefix("-") is some(name) {
      parsed.excluded.push(try model_or_run(name))
    } else {
      parsed.terms.push(try term(word))
    }
  }

  if parsed.terms.is_empty() { parsed.terms = choices.everything.terms }
  parsed
}

fn term(text: Str) -> Term? {
  (name, range) = text.cut('+')
  Term {
    selector: if name == "*" { :every_run } else { try model_or_run(name) },
    window: if range is some(ends) { try window(ends) } else { none },
  }
}

fn model_or_run(text: Str) -> Selector? {
  if text.has('@') { :run(try run_id(text)) } else { :model(try Name.of(text)) }
}

// Unlike a range of leads, this needs both of its ends, and has no step.
fn window(text: Str) -> Window? {
  (start, end) = text.cut_text("..")
  first = try lead(start)
  last = try lead(try end)
  if first <= last { Window { first, last } } else { none }
}

pub type Positive = Int where it >= 1

pub fn positive(text: Str) -> Positive? { Positive.of(try text.parse_digits(10)) }

fn latitude(text: Str) -> Latitude? { Latitude.of((try Degrees.read(text)).units) }

fn longitude(text: Str) -> Longitude? { Longitude.of((try Degrees.read(text)).units) }

fn spacing(text: Str) -> Spacing? { Spacing.of((try Degrees.read(text)).units) }

data RangeText { first: Str, last: Str, step: Str }

// Splits FIRST..LAST/STEP, of which only FIRST is required.
fn split_range(text: Str) -> RangeText {
  (ends, step) = text.cut('/')
  (first, last) = ends.cut_text("..")
  RangeText { first, last: last else first, step: step else "1" }
}
