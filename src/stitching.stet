// Picks the run that each value comes from.
import ./choices { Choice }
import ./declaration { Fields, Name, RunId }
import ./grid { Place }
import ./hours { Hour }
import ./runs { Run }
import ./sampling { Sample, covers, sample }

// The more detailed run is preferred, then the newer, and then the one whose model's name is first.
pub spec fn is_preferred(run: Run, other: Run) -> Bool {
  area = run.declared.grid.latitudes.spacing * run.declared.grid.longitudes.spacing
  other_area = other.declared.grid.latitudes.spacing * other.declared.grid.longitudes.spacing
  if area != other_area { return area < other_area }
  if run.id.issued != other.id.issued { return run.id.issued > other.id.issued }
  run.id.model < other.id.model
}

// A fixed set of runs, with the most preferred first.
pub type Lineup { pub readonly runs: List<Frozen<Run>> }
  claim every later in 0..@runs.size {
    every earlier in 0..later { not is_preferred(@runs[later].value, @runs[earlier].value) }
  }

pub fn Lineup.new(available: [Frozen<Run>]) -> Lineup {
  claim is_permutation(result.runs, available)

  Lineup {
    runs: available.sorted_by(
      run => (run.declared.grid.cell_area(), -run.id.issued, run.id.model[..])
    ),
  }
}

// The runs that a choice has a term for, whatever the windows. They come term by term, once each.
pub fn Lineup.chosen_runs(self, choice: Choice) -> List<RunId> {
  @ranked(choice, id => choice.first_term(id))
    .filter(entry => entry.term < choice.terms.size)
    .map(entry => @runs[entry.position].id)
}

// A run's position in its lineup, and its first term's in a choice. If it has no term, that's the
// number of terms.
data Ranked { position: Size, term: Size }

// Has each run once, in the order of their terms, and then in the lineup's.
fn Lineup.ranked(self, choice: Choice, term_of: pure fn(RunId) -> Size?) -> List<Ranked> {
  var ranking = List.filled_by(@runs.size, position => {
    Ranked { position, term: term_of(@runs[position].id) else choice.terms.size }
  })

  ranking.sort_by_int(entry => entry.term)
  ranking
}

pub type Gap =
  | no_field    // No run has the field.
  | no_area     // None of those that have it reach the place.
  | no_hour     // Some do, but not at this hour.
  | not_chosen  // Some could give the value, but the choice allows none of them.

pub type Reading = value(source: RunId, Sample) | gap(Gap)

// Returns a reading for each field, in the same order.
pub fn Lineup.readings(
  self,
  choice: Choice,
  fields: Fields,
  place: Place,
  hour: Hour,
) -> List<Reading> {
  // Ranking looks at every run, though the first few usually give all of a row.
  if choice == choices.everything { return fields.map(field => @reading(field, place, hour)) }

  // However many terms match a run, it's only tried once for each value.
  ranking = @ranked(choice, id => choice.first_term_at(id, hour))
  fields.map(field => @chosen_reading(choice, ranking, field, place, hour))
}

fn Lineup.chosen_reading(
  self,
  choice: Choice,
  ranking: [Ranked],
  field: Name,
  place: Place,
  hour: Hour,
) -> Reading {
  for entry in ranking {
    run = @runs[entry.position]
    found = sample(run.value, field, place, hour) else continue
    return if entry.term < choice.terms.size { :value(run.id, found) } else { :gap(:not_chosen) }
  }

  :gap(@explain_gap(field, place))
}

// The reading when every run is allowed.
pub fn Lineup.reading(self, field: Name, place: Place, hour: Hour) -> Reading {
  claim (result is :gap(_)) == every run in @runs { not covers(run.value, field, place, hour) }

  // The whole value comes from the run that it names, and no preferred run could have given one.
  claim if result is :value(source, found) {
    any run in @runs {
      run.id == source and sample(run.value, field, place, hour) == found and every other in @runs {
        not (is_preferred(other.value, run.value) and covers(other.value, field, place, hour))
      }
    }
  }

  claim if result is :value(_, found) and field == runs.rain { found.amount >= 0 }
  claim if result is :gap(gap) { @is_true_reason(gap, field, place) }

  for run in @runs {
    if sample(run.value, field, place, hour) is some(found) { return :value(run.id, found) }
  }

  :gap(@explain_gap(field, place))
}

// Whether this is why no run at all can give a value.
pub spec fn Lineup.is_true_reason(self, gap: Gap, field: Name, place: Place) -> Bool {
  has_field = any run in @runs { run.declared.fields.has(field) }
  reaches = any run in @runs {
    run.declared.fields.has(field) and run.declared.grid.contains(place)
  }

  match gap {
    :no_field => not has_field
    :no_area => has_field and not reaches
    :no_hour => reaches
    :not_chosen => false
  }
}

fn Lineup.explain_gap(self, field: Name, place: Place) -> Gap {
  claim @is_true_reason(result, field, place)

  var gap = Gap.no_field
  for done, run in @runs {
    invariant gap
      == if @runs[..done].any(seen => seen.declared.fields.has(field)) {
        :no_area
      } else {
        :no_field
      }

    if not run.declared.fields.has(field) { continue }
    if run.declared.grid.locate(place) is not none { return :no_hour }
    gap = :no_area
  }

  gap
}
