// Complete runs. Readers are given nothing else, and an incomplete one can't be made.
import ./declaration { Declaration, Name, RunId }
import ./hours { Lead }
import ./rejection { Rejection }
import ./values { Piece }

// The one field whose values are running totals.
pub const rain = "rain"

// `pieces` is indexed by the position of a field in the declaration, and then of a lead.
pub type Run {
  pub readonly id: RunId,
  pub readonly declared: Declaration,
  pub readonly pieces: List<List<Piece>>,
}
  // It has a value for every declared field, hour and grid point.
  claim @pieces.size == @declared.fields.size
  claim every series in @pieces { is_whole(series, @declared) }
  claim every f in 0..@pieces.size {
    if @declared.fields[f] == rain { never_falls(@pieces[f], @declared.grid.point_count()) }
  }

// Returns none unless the run declares this field and lead.
pub spec fn Run.piece(self, field: Name, lead: Int) -> Piece? {
  @pieces[try @declared.fields.find(field)][try @declared.leads.find_where(each => each == lead)]
}

pub spec fn is_whole(series: [Piece], declared: Declaration) -> Bool {
  series.size == declared.leads.size
    and every piece in series { piece.values.size == declared.grid.point_count() }
}

pub spec fn never_falls(totals: [Piece], point_count: Int) -> Bool {
  every step in 1..totals.size {
    every point in 0..point_count { totals[step - 1].values[point] <= totals[step].values[point] }
  }
}

// The run shares its pieces with the caller, so this copies no values.
pub fn assemble(
  id: RunId,
  declared: Declaration,
  find_piece: pure fn(Name, Lead) -> Piece?,
) -> Run {
  claim if succeeds { result.id == id and result.declared == declared }

  // Each piece is the one that was found under that field and lead.
  claim if succeeds {
    every field in declared.fields {
      every lead in declared.leads {
        find_piece(field, lead) is some(piece) and result.piece(field, lead) == piece
      }
    }
  }

  // It's only rejected for a reason that's true.
  claim if fails { fails :incomplete or fails :rain_falls }
  claim if fails :incomplete {
    any field in declared.fields {
      any lead in declared.leads { find_piece(field, lead) is none }
    }
  }

  claim if fails :rain_falls {
    declared.fields.has(rain) and any series: List<Piece> {
      was_found(series, declared, rain, find_piece)
        and not is_running_total(series, declared.grid.point_count())
    }
  }

  var pieces = List<List<Piece>>()
  for field in declared.fields {
    series = gather(declared, field, find_piece)
    if field == rain and not are_running_totals(series, declared.grid.point_count()) {
      fail Rejection.rain_falls
    }

    pieces.push(series)
  }

  Run { id, declared, pieces }
}

spec fn was_found(
  series: [Piece],
  declared: Declaration,
  field: Name,
  find_piece: pure fn(Name, Lead) -> Piece?,
) -> Bool {
  series.size == declared.leads.size
    and every step, lead in declared.leads { find_piece(field, lead) == series[step] }
}

pub spec fn is_running_total(totals: [Piece], point_count: Int) -> Bool {
  totals[0].values.all(total => total >= 0) and never_falls(totals, point_count)
}

fn gather(
  declared: Declaration,
  field: Name,
  find_piece: pure fn(Name, Lead) -> Piece?,
) -> List<Piece> {
  claim if succeeds {
    is_whole(result, declared) and was_found(result, declared, field, find_piece)
  }

  claim if fails {
    fails :incomplete and declared.leads.any(lead => find_piece(field, lead) is none)
  }

  var series = List<Piece>()
  for lead in declared.leads {
    piece = find_piece(field, lead) else fail Rejection.incomplete
    if piece.values.size != declared.grid.point_count() {
      panic("a saved piece doesn't fit its grid")
    }

    series.push(piece)
  }

  series
}

// Totals start from zero, so a marker such as -9999 for "unknown" doesn't pass as one.
fn are_running_totals(totals: [Piece], point_count: Int) -> Bool {
  proved require every piece in totals { piece.values.size == point_count }
  claim result == is_running_total(totals, point_count)

  totals[0].values.all(total => total >= 0) and every step in 1..totals.size {
    every point in 0..point_count { totals[step - 1].values[point] <= totals[step].values[point] }
  }
}
