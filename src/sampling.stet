// What one run says of a field at a place and an hour. Nothing here is ever given two runs, so
// their rain totals can't be mixed.
import ./declaration { Leads, Name }
import ./grid { Cell, Place }
import ./hours { Hour, Lead }
import ./runs { Run, is_whole, never_falls, rain }
import ./values { Fraction, Piece, Value, blend }

// `amount` is in thousandths, and comes from the run's pieces at these two leads, which may be the
// same.
pub data Sample { amount: Int, first_lead: Lead, last_lead: Lead }

// An hour's rain needs the total at its start too, so a run has none for its own first hour.
pub spec fn covers(run: Run, field: Name, place: Place, hour: Hour) -> Bool {
  leads = run.declared.leads
  lead = hour - run.id.issued
  run.declared.fields.has(field)
    and run.declared.grid.contains(place)
    and leads[0] <= (if field == rain { lead - 1 } else { lead })
    and lead <= leads[leads.size - 1]
}

pub fn sample(run: Run, field: Name, place: Place, hour: Hour) -> Sample? {
  claim (result is not none) == covers(run, field, place, hour)
  claim if result is some(found) { found.first_lead <= hour - run.id.issued <= found.last_lead }
  claim if result is some(found) and field == rain { found.amount >= 0 }

  leads = run.declared.leads
  lead = hour - run.id.issued
  if lead < leads[0] or lead > leads[leads.size - 1] { return none }
  series = run.pieces[try run.declared.fields.find(field)]
  cell = try run.declared.grid.locate(place)

  step = leads.partition_point(each => each < lead)
  if field != rain and leads[step] == lead {
    return Sample { amount: cell.interpolate(series[step]), first_lead: lead, last_lead: lead }
  }

  if step == 0 { return none }
  first_lead = leads[step - 1]
  last_lead = leads[step]
  start = cell.interpolate(series[step - 1])
  end = cell.interpolate(series[step])
  along = Fraction { part: lead - first_lead, whole: last_lead - first_lead }
  proof if field == rain {
    larger_piece_gives_more(cell, series[step - 1], series[step])
  }

  amount = if field == rain {
    rain_in_hour(start, end, along)
  } else {
    Int(blend(start, end, along))
  }

  Sample { amount, first_lead, last_lead }
}

// Spreads the rain between two totals over the hours of their step, and returns the share of the
// hour that ends at `along`. It rounds the totals and not the shares, so the shares add up.
fn rain_in_hour(start: Value, end: Value, along: Fraction) -> Int {
  require along.part >= 1
  claim if start <= end { result >= 0 }
  claim if along.whole == 1 { result == end - start }

  blend(start, end, along) - Int(blend(start, end, Fraction { ..along, part: along.part - 1 }))
}

proof fn larger_piece_gives_more(cell: Cell, earlier: [Value], later: [Value]) {
  require earlier.size == later.size, cell.fits(later.size)
  require every point in 0..later.size { earlier[point] <= later[point] }
  claim cell.interpolate(earlier) <= cell.interpolate(later)

  Cell { south_west, south_east, north_west, north_east, eastward, northward } = cell

  // The cell's south edge keeps the order,
  larger_ends_give_more(
    earlier[south_west],
    earlier[south_east],
    later[south_west],
    later[south_east],
    eastward,
  )

  // and so does its north edge,
  larger_ends_give_more(
    earlier[north_west],
    earlier[north_east],
    later[north_west],
    later[north_east],
    eastward,
  )

  // and so does the line between them.
  larger_ends_give_more(
    blend(earlier[south_west], earlier[south_east], eastward),
    blend(earlier[north_west], earlier[north_east], eastward),
    blend(later[south_west], later[south_east], eastward),
    blend(later[north_west], later[north_east], eastward),
    northward,
  )
}

proof fn larger_ends_give_more(
  start: Value,
  end: Value,
  larger_start: Value,
  larger_end: Value,
  along: Fraction,
) {
  require start <= larger_start, end <= larger_end
  claim blend(start, end, along) <= blend(larger_start, larger_end, along)

  // The exact answers are in order, and rounding keeps that.
  prove values.weighted_sum(start, end, along)
    <= values.weighted_sum(larger_start, larger_end, along)
}
