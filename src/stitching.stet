// Picks the run that each value comes from.
import ./choices { Choice }
import ./declaration { Fields, Name, RunId }
import ./grid { Place }
import ./hours { Hour }
import ./runs { Run }
import ./sampling {
  Sample, covers, has_field, is_interpolated, is_share_of_rain, is_speed_of_wind, offers, sample,
  wind_speed,
}

// The more detailed run is preferred, then the newer, and then the one whose model's name is first.
pub spec fn is_preferred(run: Run, other: Run) -> Bool {
  area = run.declared.grid.latitudes.spacing * run.declared.grid.longitudes.spacing
  other_area = other.declared.grid.latitudes.spacing * other.declared.grid.longitudes.spacing
  if area != other_area { return area < other_area }
  if run.id.issued != other.id.issued { return run.id.issued > other.id.issued }
  run.id.model < other.id.model
}

// A fixed set of runs, with the most preferred first.
pub type Lineup { pub readonly runs: List<Frozen<Run>> }
  claim every later in 0..@runs.size {
    every earlier in 0..later { not is_preferred(@runs[later].value, @runs[earlier].value) }
  }

pub fn Lineup.new(available: [Frozen<Run>]) -> Lineup {
  claim is_permutation(result.runs, available)

  Lineup {
    runs: available.sorted_by(
      run => (run.declared.grid.cell_area(), -run.id.issued, run.id.model[..])
    ),
  }
}

// The runs that a choice has a term for, whatever the windows. They come term by term, once each.
pub fn Lineup.chosen_runs(self, choice: Choice) -> List<Frozen<Run>> {
  claim every run in result { @runs.has(run) and choice.first_term(run.id) is not none }
  claim every run in @runs { choice.first_term(run.id) is none or result.has(run) }
  claim every later in 0..result.size {
    every earlier in 0..later {
      (run, next) = (result[earlier], result[later])
      choice.first_term(run.id) is some(term)
        and choice.first_term(next.id) is some(next_term)
        and (term < next_term or (term == next_term and not is_preferred(next.value, run.value)))
    }
  }

  @ranked(id => choice.first_term(id)).chosen.map(entry => @runs[entry.position])
}

// A run's position in its lineup, and its first term's in a choice.
data Ranked { position: Size, term: Size }

// `left_out` has the positions of the runs that have no term.
data Ranking { chosen: List<Ranked>, left_out: List<Size> }

// Each run is in the right list, and the chosen ones are in the order of their terms, and then in
// the lineup's.
spec fn Lineup.is_ranking(self, ranking: Ranking, term_of: pure fn(RunId) -> Size?) -> Bool {
  Ranking { chosen, left_out } = ranking
  (every entry in chosen {
    entry.position < @runs.size and term_of(@runs[entry.position].id) == entry.term
  })
    and (every position in left_out { position < @runs.size })
    and (every position, run in @runs {
      match term_of(run.id) {
        some(term) => chosen.has(Ranked { position, term })
        none => left_out.has(position)
      }
    })
    and every later in 0..chosen.size {
      every earlier in 0..later {
        (entry, next) = (chosen[earlier], chosen[later])
        entry.term < next.term or (entry.term == next.term and entry.position < next.position)
      }
    }
}

fn Lineup.ranked(self, term_of: pure fn(RunId) -> Size?) -> Ranking {
  claim @is_ranking(result, term_of)

  var chosen = List<Ranked>(), left_out = List<Size>()
  chosen.reserve(@runs.size)
  for position, run in @runs {
    invariant every entry in chosen { entry.position < position }
    invariant every later in 0..chosen.size {
      every earlier in 0..later { chosen[earlier].position < chosen[later].position }
    }

    invariant every seen in 0..position {
      if term_of(@runs[seen].id) is some(term) { chosen.has(Ranked { position: seen, term }) }
    }

    match term_of(run.id) {
      some(term) => chosen.push(Ranked { position, term })
      none => left_out.push(position)
    }
  }

  chosen.sort_by_int(entry => entry.term)
  Ranking { chosen, left_out }
}

fn Lineup.ranked_at(self, choice: Choice, hour: Hour) -> Ranking {
  @ranked(id => choice.first_term_at(id, hour))
}

pub type Gap =
  | no_field    // No run has the field.
  | no_area     // None of those that have it reach the place.
  | no_hour     // Some do, but not at this hour.
  | not_chosen  // Some could give the value, but the choice allows none of them.

pub type Reading = value(source: RunId, Sample) | gap(Gap)

// The choice allows this run at this hour, and puts no run before it that could give the value.
spec fn Lineup.is_first_choice(
  self,
  run: Run,
  choice: Choice,
  field: Name,
  place: Place,
  hour: Hour,
) -> Bool {
  any term in 0..choice.terms.size {
    choice.allows(term, run.id, hour) and every other in @runs {
      every other_term in 0..=term {
        if choice.allows(other_term, other.id, hour) and covers(other.value, field, place, hour) {
          other_term == term and not is_preferred(other.value, run)
        }
      }
    }
  }
}

pub spec fn Lineup.follows_choice(
  self,
  reading: Reading,
  choice: Choice,
  field: Name,
  place: Place,
  hour: Hour,
) -> Bool {
  is_covered = any run in @runs { covers(run.value, field, place, hour) }
  match reading {
    // `sample` knows nothing of the choice or the other runs.
    :value(source, found) => any run in @runs {
      run.id == source
        and sample(run.value, field, place, hour) == found
        and @is_first_choice(run.value, choice, field, place, hour)
    }
    :gap(:not_chosen) => is_covered and every run in @runs {
      every term in 0..choice.terms.size {
        not (choice.allows(term, run.id, hour) and covers(run.value, field, place, hour))
      }
    }
    :gap(gap) => not is_covered and @is_true_reason(gap, field, place)
  }
}

// Returns a reading for each field, in the same order.
pub fn Lineup.readings(
  self,
  choice: Choice,
  fields: Fields,
  place: Place,
  hour: Hour,
) -> List<Reading> {
  claim result.size == fields.size
  claim every f, field in fields { @follows_choice(result[f], choice, field, place, hour) }

  // No reading depends on the row's other fields.
  claim every f, field in fields {
    result[f]
      == if choice == choices.everything {
        @reading(field, place, hour)
      } else {
        @chosen_reading(choice, @ranked_at(choice, hour), field, place, hour)
      }
  }

  // Wherever a window ends, an hour's rain is a share of the rise in one run's own total.
  claim every f, field in fields {
    if field == runs.rain and result[f] is :value(source, found) {
      found.amount >= 0 and any run in @runs {
        run.id == source and is_share_of_rain(found, run.value, place, hour - source.issued)
      }
    }
  }

  // A speed is a producer's own, or else both of its components are from the run that it names.
  claim every f, field in fields {
    if field == wind_speed and result[f] is :value(source, found) {
      any run in @runs {
        run.id == source
          and if run.declared.fields.has(field) {
            is_interpolated(found, run.value, field, place, hour - source.issued)
          } else {
            found.amount >= 0 and is_speed_of_wind(found, run.value, place, hour - source.issued)
          }
      }
    }
  }

  // Ranking looks at every run, though the first few usually give all of a row.
  if choice == choices.everything { return fields.map(field => @reading(field, place, hour)) }

  // However many terms match a run, it's only tried once for each value.
  ranking = @ranked_at(choice, hour)
  fields.map(field => @chosen_reading(choice, ranking, field, place, hour))
}

fn Lineup.chosen_reading(
  self,
  choice: Choice,
  ranking: Ranking,
  field: Name,
  place: Place,
  hour: Hour,
) -> Reading {
  proved require @is_ranking(ranking, id => choice.first_term_at(id, hour))
  claim @follows_choice(result, choice, field, place, hour)

  for done, entry in ranking.chosen {
    // No run that's earlier in the ranking could give the value.
    invariant every tried in ranking.chosen[..done] {
      not covers(@runs[tried.position].value, field, place, hour)
    }

    run = @runs[entry.position]
    found = sample(run.value, field, place, hour) else continue

    // Any other chosen run that could give the value comes later in the ranking.
    prove every position, other in @runs {
      if covers(other.value, field, place, hour)
          and choice.first_term_at(other.id, hour) is some(term) {
        entry.term < term or (entry.term == term and entry.position <= position)
      }
    }

    prove choice.allows(entry.term, run.id, hour)
      and @is_first_choice(run.value, choice, field, place, hour)
    return :value(run.id, found)
  }

  for position in ranking.left_out {
    if sample(@runs[position].value, field, place, hour) is not none { return :gap(:not_chosen) }
  }

  :gap(@explain_gap(field, place))
}

// The same with no choice. It's kept apart for speed, since it needs no ranking.
fn Lineup.reading(self, field: Name, place: Place, hour: Hour) -> Reading {
  claim @follows_choice(result, choices.everything, field, place, hour)

  for run in @runs {
    if sample(run.value, field, place, hour) is some(found) { return :value(run.id, found) }
  }

  :gap(@explain_gap(field, place))
}

// Whether this is why no run at all can give a value.
pub spec fn Lineup.is_true_reason(self, gap: Gap, field: Name, place: Place) -> Bool {
  is_offered = any run in @runs { offers(run.value, field) }
  reaches = any run in @runs {
    offers(run.value, field) and run.declared.grid.contains(place)
  }

  match gap {
    :no_field => not is_offered
    :no_area => is_offered and not reaches
    :no_hour => reaches
    :not_chosen => false
  }
}

fn Lineup.explain_gap(self, field: Name, place: Place) -> Gap {
  claim @is_true_reason(result, field, place)

  var gap = Gap.no_field
  for done, run in @runs {
    invariant gap
      == if @runs[..done].any(seen => has_field(seen.value, field)) { :no_area } else { :no_field }

    if not has_field(run.value, field) { continue }
    if run.declared.grid.locate(place) is not none { return :no_hour }
    gap = :no_area
  }

  gap
}
