// Picks the run that each value comes from.
import ./declaration { Name, RunId }
import ./grid { Place }
import ./hours { Hour }
import ./runs { Run }
import ./sampling { Sample, covers, sample }

// The more detailed run is preferred, then the newer, and then the one whose model's name is first.
pub spec fn is_preferred(run: Run, other: Run) -> Bool {
  area = run.declared.grid.latitudes.spacing * run.declared.grid.longitudes.spacing
  other_area = other.declared.grid.latitudes.spacing * other.declared.grid.longitudes.spacing
  if area != other_area { return area < other_area }
  if run.id.issued != other.id.issued { return run.id.issued > other.id.issued }
  run.id.model < other.id.model
}

// A fixed set of runs, with the most preferred first.
pub type Lineup { pub readonly runs: List<Frozen<Run>> }
  claim every later in 0..@runs.size {
    every earlier in 0..later { not is_preferred(@runs[later].value, @runs[earlier].value) }
  }

pub fn Lineup.new(available: [Frozen<Run>]) -> Lineup {
  claim is_permutation(result.runs, available)

  Lineup {
    runs: available.sorted_by(
      run => (run.declared.grid.cell_area(), -run.id.issued, run.id.model[..])
    ),
  }
}

pub type Gap =
  | no_field  // No run has the field.
  | no_area   // None of those that have it reach the place.
  | no_hour   // Some do, but not at this hour.

pub type Reading = value(source: RunId, Sample) | gap(Gap)

pub fn Lineup.reading(self, field: Name, place: Place, hour: Hour) -> Reading {
  claim (result is :gap(_)) == every run in @runs { not covers(run.value, field, place, hour) }

  // The whole value comes from the run that it names, and no preferred run could have given one.
  claim if result is :value(source, found) {
    any run in @runs {
      run.id == source and sample(run.value, field, place, hour) == found and every other in @runs {
        not (is_preferred(other.value, run.value) and covers(other.value, field, place, hour))
      }
    }
  }

  claim if result is :value(_, found) and field == runs.rain { found.amount >= 0 }
  claim if result is :gap(gap) { @is_true_reason(gap, field, place) }

  for run in @runs {
    if sample(run.value, field, place, hour) is some(found) { return :value(run.id, found) }
  }

  :gap(@explain_gap(field, place))
}

pub spec fn Lineup.is_true_reason(self, gap: Gap, field: Name, place: Place) -> Bool {
  has_field = any run in @runs { run.declared.fields.has(field) }
  reaches = any run in @runs {
    run.declared.fields.has(field) and run.declared.grid.contains(place)
  }

  match gap {
    :no_field => not has_field
    :no_area => has_field and not reaches
    :no_hour => reaches
  }
}

fn Lineup.explain_gap(self, field: Name, place: Place) -> Gap {
  claim @is_true_reason(result, field, place)

  var gap = Gap.no_field
  for done, run in @runs {
    invariant gap
      == if @runs[..done].any(seen => seen.declared.fields.has(field)) {
        :no_area
      } else {
        :no_field
      }

    if not run.declared.fields.has(field) { continue }
    if run.declared.grid.locate(place) is not none { return :no_hour }
    gap = :no_area
  }

  gap
}
