// What one run says of a field at a place and an hour. Nothing here is ever given two runs, so
// their rain totals can't be mixed, and nor can the components of their winds.
import ./declaration { Leads, Name }
import ./grid { Cell, Place }
import ./hours { Hour, Lead }
import ./runs { Run, is_whole, never_falls, rain }
import ./values { Fraction, Piece, Value, blend, is_nearest_root, magnitude }

// Unless a run declares this field, it's worked out from the run's `u` and `v`.
pub const wind_speed = "wind_speed"

// `amount` is in thousandths, and comes from the run's pieces at these two leads, which may be the
// same.
pub data Sample { amount: Int, first_lead: Lead, last_lead: Lead }

// Whether the run has values of this field anywhere.
pub spec fn offers(run: Run, field: Name) -> Bool {
  run.declared.fields.has(field)
    or (field == "wind_speed" and run.declared.fields.has("u") and run.declared.fields.has("v"))
}

pub fn has_field(run: Run, field: Name) -> Bool {
  claim result == offers(run, field)

  fields = run.declared.fields
  fields.has(field) or (field == wind_speed and fields.has("u") and fields.has("v"))
}

// An hour's rain needs the total at its start too, so a run has none for its own first hour.
pub spec fn covers(run: Run, field: Name, place: Place, hour: Hour) -> Bool {
  leads = run.declared.leads
  lead = hour - run.id.issued
  offers(run, field)
    and run.declared.grid.contains(place)
    and leads[0] <= (if field == rain { lead - 1 } else { lead })
    and lead <= leads[leads.size - 1]
}

// The run's own value at a place, at one of its declared leads. For rain, that's a running total.
pub spec fn declared_value(run: Run, field: Name, place: Place, lead: Int) -> Value? {
  cell = try run.declared.grid.locate(place)
  piece = try run.piece(field, lead)
  if cell.fits(piece.values.size) { cell.interpolate(piece.values) } else { none }
}

// Whether these are declared leads, with no other between them.
pub spec fn is_step(run: Run, first_lead: Int, last_lead: Int) -> Bool {
  leads = run.declared.leads
  any step in 1..leads.size { leads[step - 1] == first_lead and leads[step] == last_lead }
}

// How much of a step's rain has fallen after some of its hours, to the nearest thousandth.
spec fn fallen(rise: Int, elapsed: Int, length: Int) -> Int {
  opaque

  claim if elapsed == 0 { result == 0 }
  claim if elapsed == length and length > 0 { result == rise }

  if length <= 0 { 0 } else { (2 * rise * elapsed + length).floor_div(2 * length) }
}

// It's this hour's share of the rise in the run's total, at this place, over the step that it
// names.
pub spec fn is_share_of_rain(found: Sample, run: Run, place: Place, lead: Int) -> Bool {
  Sample { amount, first_lead, last_lead } = found
  start = declared_value(run, rain, place, first_lead) else return false
  end = declared_value(run, rain, place, last_lead) else return false
  (elapsed, length) = (lead - first_lead, last_lead - first_lead)
  is_step(run, first_lead, last_lead)
    and first_lead < lead <= last_lead
    and amount == fallen(end - start, elapsed, length) - fallen(end - start, elapsed - 1, length)
}

// It's the run's own value, or else the nearest thousandth to a line between the two that it names.
pub spec fn is_interpolated(found: Sample, run: Run, field: Name, place: Place, lead: Int) -> Bool {
  Sample { amount, first_lead, last_lead } = found
  start = declared_value(run, field, place, first_lead) else return false
  end = declared_value(run, field, place, last_lead) else return false
  if first_lead == last_lead { return lead == first_lead and amount == start }
  length = last_lead - first_lead
  error = amount * length - (start * (last_lead - lead) + end * (lead - first_lead))
  is_step(run, first_lead, last_lead)
    and first_lead < lead < last_lead
    and -length < 2 * error <= length
}

// It's the nearest thousandth to the speed of this run's own `u` and `v`, once each of them has
// been interpolated between the leads that it names, and rounded.
pub spec fn is_speed_of_wind(found: Sample, run: Run, place: Place, lead: Int) -> Bool {
  any u: Sample {
    is_interpolated(u, run, "u", place, lead) and any v: Sample {
      is_interpolated(v, run, "v", place, lead)
        and found.first_lead == u.first_lead == v.first_lead
        and found.last_lead == u.last_lead == v.last_lead
        and is_nearest_root(found.amount, u.amount * u.amount + v.amount * v.amount)
    }
  }
}

pub fn sample(run: Run, field: Name, place: Place, hour: Hour) -> Sample? {
  claim never panics
  claim (result is not none) == covers(run, field, place, hour)
  claim if result is some(found) { found.first_lead <= hour - run.id.issued <= found.last_lead }
  claim if result is some(found) and field == rain { found.amount >= 0 }
  claim if result is some(found) and field == rain {
    is_share_of_rain(found, run, place, hour - run.id.issued)
  }

  claim if result is some(found) and field != rain and run.declared.fields.has(field) {
    is_interpolated(found, run, field, place, hour - run.id.issued)
  }

  claim if result is some(found) and not run.declared.fields.has(field) {
    field == wind_speed
      and found.amount >= 0
      and is_speed_of_wind(found, run, place, hour - run.id.issued)
  }

  leads = run.declared.leads
  lead = hour - run.id.issued
  if lead < leads[0] or lead > leads[leads.size - 1] { return none }

  fields = run.declared.fields
  if fields.find(field) is some(position) { return sample_declared(run, position, place, lead) }
  if field != wind_speed { return none }

  u = try sample_declared(run, try fields.find("u"), place, lead)
  v = try sample_declared(run, try fields.find("v"), place, lead)
  Sample { ..u, amount: magnitude(Value(u.amount), Value(v.amount)) }
}

// `position` is a field's, in the run's declaration.
fn sample_declared(run: Run, position: Size, place: Place, lead: Lead) -> Sample? {
  proved require run.declared.leads[0] <= lead <= run.declared.leads[run.declared.leads.size - 1]
  proved require position < run.declared.fields.size

  spec name = run.declared.fields[position]
  claim (result is not none)
    == (run.declared.grid.contains(place) and (name != rain or lead > run.declared.leads[0]))
  claim if result is some(found) and name == rain { found.amount >= 0 }
  claim if result is some(found) and name == rain { is_share_of_rain(found, run, place, lead) }
  claim if result is some(found) and name != rain { is_interpolated(found, run, name, place, lead) }
  claim if result is some(found) and name != rain { Value.of(found.amount) is not none }

  field = run.declared.fields[position]
  leads = run.declared.leads
  series = run.pieces[position]
  cell = try run.declared.grid.locate(place)

  step = leads.partition_point(each => each < lead)
  prove run.piece(field, leads[step]) == series[step]
  if field != rain and leads[step] == lead {
    return Sample {
      amount: cell.interpolate(series[step].values),
      first_lead: lead,
      last_lead: lead,
    }
  }

  if step == 0 { return none }
  prove run.piece(field, leads[step - 1]) == series[step - 1]
  first_lead = leads[step - 1]
  last_lead = leads[step]
  start = cell.interpolate(series[step - 1].values)
  end = cell.interpolate(series[step].values)
  along = Fraction { part: lead - first_lead, whole: last_lead - first_lead }
  prove is_step(run, first_lead, last_lead)
  prove declared_value(run, field, place, first_lead) == start
  prove declared_value(run, field, place, last_lead) == end
  proof if field == rain {
    larger_piece_gives_more(cell, series[step - 1].values, series[step].values)
  }

  amount = if field == rain {
    rain_in_hour(start, end, along)
  } else {
    Int(blend(start, end, along))
  }

  Sample { amount, first_lead, last_lead }
}

// Spreads the rain between two totals over the hours of their step, and returns the share of the
// hour that ends at `along`. It rounds the totals and not the shares, so the shares add up.
fn rain_in_hour(start: Value, end: Value, along: Fraction) -> Int {
  require along.part >= 1
  claim if start <= end { result >= 0 }
  claim if along.whole == 1 { result == end - start }
  claim result
    == fallen(end - start, along.part, along.whole)
      - fallen(end - start, along.part - 1, along.whole)

  blend(start, end, along) - Int(blend(start, end, Fraction { ..along, part: along.part - 1 }))
}

// However a step's rain is rounded, its hours add up to the rise in its total.
pub proof fn no_rain_is_lost(
  run: Run,
  place: Place,
  first_lead: Lead,
  last_lead: Lead,
  samples: [Sample],
) {
  require is_step(run, first_lead, last_lead), samples.size == last_lead - first_lead
  require every i, found in samples { is_share_of_rain(found, run, place, first_lead + i + 1) }
  claim declared_value(run, rain, place, first_lead) is some(start)
    and declared_value(run, rain, place, last_lead) is some(end)
    and samples.sum(found => found.amount) == end - start

  rise = (declared_value(run, rain, place, last_lead) else 0)
    - (declared_value(run, rain, place, first_lead) else 0)
  length = last_lead - first_lead
  prove every found in samples {
    found.first_lead == first_lead and found.last_lead == last_lead
  }

  prove every i, found in samples {
    found.amount == fallen(rise, i + 1, length) - fallen(rise, i, length)
  }

  prove every n in 0..=length {
    samples[..n].sum(found => found.amount) == fallen(rise, n, length)
  }
}

proof fn larger_piece_gives_more(cell: Cell, earlier: [Value], later: [Value]) {
  require earlier.size == later.size, cell.fits(later.size)
  require every point in 0..later.size { earlier[point] <= later[point] }
  claim cell.interpolate(earlier) <= cell.interpolate(later)

  Cell { south_west, south_east, north_west, north_east, eastward, northward } = cell

  // The cell's south edge keeps the order,
  larger_ends_give_more(
    earlier[south_west],
    earlier[south_east],
    later[south_west],
    later[south_east],
    eastward,
  )

  // and so does its north edge,
  larger_ends_give_more(
    earlier[north_west],
    earlier[north_east],
    later[north_west],
    later[north_east],
    eastward,
  )

  // and so does the line between them.
  larger_ends_give_more(
    blend(earlier[south_west], earlier[south_east], eastward),
    blend(earlier[north_west], earlier[north_east], eastward),
    blend(later[south_west], later[south_east], eastward),
    blend(later[north_west], later[north_east], eastward),
    northward,
  )
}

proof fn larger_ends_give_more(
  start: Value,
  end: Value,
  larger_start: Value,
  larger_end: Value,
  along: Fraction,
) {
  require start <= larger_start, end <= larger_end
  claim blend(start, end, along) <= blend(larger_start, larger_end, along)

  // The exact answers are in order, and rounding keeps that.
  prove values.weighted_sum(start, end, along)
    <= values.weighted_sum(larger_start, larger_end, along)
}
