// Cursors, which give a timeline a few hours at a time. A row is only worked out when it's fetched.
import ./choices { Choice }
import ./declaration { Fields }
import ./grid { Place }
import ./hours { Hour }
import ./routes { Route, place_at }
import ./stitching { Lineup, Reading }

// Both hours are included.
pub data Query { fields: Fields, route: Route, first: Hour, last: Hour } where first <= last

pub fn along(take fields: Fields, take route: Route) -> Query {
  (first, last) = routes.period(route)
  Query { fields, route, first, last }
}

// There's a reading for each of the query's fields, in the same order.
pub data Row { hour: Hour, place: Place, readings: List<Reading> }

pub type Cursor {
  pub readonly query: Query,
  pub readonly choice: Choice,
  pub readonly fetched: Size = 0,
}
  claim @query.first + @fetched <= @query.last + 1

pub fn Cursor.new(take query: Query, take choice: Choice) -> Cursor {
  claim result.query == query and result.choice == choice and result.fetched == 0

  Cursor { query, choice }
}

pub spec fn Cursor.next_hour(self) -> Int { @query.first + @fetched }

pub fn Cursor.hours_left(self) -> Int { @query.last + 1 - @query.first - @fetched }

pub fn Cursor.next_rows(self, lineup: Lineup, count: Size) -> List<Row> {
  require count <= @hours_left()

  // It goes on from where the last fetch stopped.
  claim result.size == count
  claim every i, row in result { row.hour == @query.first + @fetched + i }
  claim every row in result { answers(row, @query, @choice, lineup) }

  List.filled_by(count, i => row_at(@query, @choice, lineup, @query.first + @fetched + i))
}

pub fn Cursor.advance(edit self, count: Size) {
  require count <= @hours_left()
  claim @query == old @query and @choice == old @choice and @fetched == old @fetched + count

  @fetched += count
}

pub spec fn answers(row: Row, query: Query, choice: Choice, lineup: Lineup) -> Bool {
  row.place == place_at(query.route, row.hour)
    and row.readings.size == query.fields.size
    and row.readings == lineup.readings(choice, query.fields, row.place, row.hour)
}

fn row_at(query: Query, choice: Choice, lineup: Lineup, hour: Hour) -> Row {
  place = place_at(query.route, hour)
  Row { hour, place, readings: lineup.readings(choice, query.fields, place, hour) }
}

// Asking for one more field, such as the wind's speed, changes no other cell in a row.
pub proof fn other_fields_change_no_cell(
  query: Query,
  other_fields: Fields,
  choice: Choice,
  lineup: Lineup,
  row: Row,
  other_row: Row,
) {
  require row.hour == other_row.hour, answers(row, query, choice, lineup)
  require answers(other_row, Query { ..query, fields: other_fields }, choice, lineup)
  claim row.place == other_row.place
  claim every f, field in query.fields {
    every g, other_field in other_fields {
      if field == other_field { row.readings[f] == other_row.readings[g] }
    }
  }
}
