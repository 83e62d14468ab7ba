import ./fixtures { place, run_of }

fn Cursor.fetch(edit self, lineup: Lineup, max_rows: Size) -> List<Row> {
  rows = @next_rows(lineup, min(max_rows, @hours_left()))
  @advance(rows.size)
  rows
}

test "however it's fetched, a timeline has each hour once, with the same readings" (
  sizes: List<u8>,
) {
  lineup = Lineup([
    run_of("m@1970-01-01T05Z lat=0 lon=0 hours=0..12/3 fields=rain", (_, lead, _) => lead * lead),
  ])
  query = Query {
    fields: ["rain", "temp"],
    route: routes.staying_at(place(0, 0)),
    first: 3,
    last: 22,
  }

  var at_once = Cursor(query, choices.everything), in_parts = copy at_once, rows = List<Row>()
  for size in sizes { rows += in_parts.fetch(lineup, size % 8) }

  rows += in_parts.fetch(lineup, 20)
  expect rows.map(row => Int(row.hour)) == List.filled_by(20, i => 3 + i)
  expect rows == at_once.fetch(lineup, 100)
  expect in_parts.hours_left() == 0 and in_parts.fetch(lineup, 1).is_empty()
}
