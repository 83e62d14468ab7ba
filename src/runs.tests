import ./arguments

// Assembles a run of one point, from the values that each field has at hours 0, 1 and 2.
fn assemble_point(temp: [values.Value], totals: [values.Value]) -> Run {
  id = arguments.run_id("fine@2027-01-07T06Z") else panic("that's an id")
  grid = arguments.grid_of("50", "0") else panic("that's a grid")
  assemble(id, Declaration { grid, leads: [0, 1, 2], fields: ["temp", "rain"] }, (field, lead) => {
    value = try (if field == "rain" { totals } else { temp }).get(lead)
    Piece([value])
  })
}

test "a run needs every hour of every field" {
  expect assemble_point([3, 2, 1], [0, 0, 5]).pieces[1][2].values[0] == 5
  expect assemble_point([3, 2], [0, 0, 5]) fails :incomplete
  expect assemble_point([3, 2, 1], [0, 0]) fails :incomplete
}

test "rain totals can't fall, or start below zero" {
  expect assemble_point([1, 2, 3], [0, 5, 4]) fails :rain_falls
  expect assemble_point([1, 2, 3], [-1, 0, 0]) fails :rain_falls
}
