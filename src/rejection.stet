// Why a request was rejected. The client gets "ERR" and the case's name.
pub type Rejection =
  | unknown_command
  | bad_token
  | try_later  // This address has sent too many wrong tokens.
  | not_signed_in
  | bad_arguments  // There are too many or too few, or a label is wrong.
  | bad_run        // It isn't a model's name, an @ and an hour.
  | bad_grid
  | bad_hours
  | bad_fields
  | bad_value
  | bad_place
  | bad_route   // A waypoint is malformed, or isn't later than the one before.
  | bad_choice  // A word is malformed, or there are too many, or two are an `asof`.
  | no_run
  | not_yours   // Another producer began the run, or has its model's name.
  | conflict    // The run was begun with a different declaration.
  | undeclared  // The run has no such field or hour.
  | wrong_size  // The piece doesn't have one value for each point of the grid.
  | stale       // The run was begun, or a later piece was saved, while this piece was under way.
  | incomplete  // Some of the run's pieces haven't been sent.
  | rain_falls  // A rain total is below zero, or below the one before it.
  | committed   // The run can no longer be changed.
  | full        // The server has too many runs, or they take too much of its memory.
  | not_saved   // There's no room to begin or commit a run. A failing disk gives this word too.
  | busy        // A line is crowded out, a route doesn't fit the share, or work was cut short.
  | no_pin      // Nothing was pinned, or the pin has ended.
  | no_cursor
  | too_many_cursors

// After these, the client may be speaking another protocol or guessing at tokens, so its later
// lines mustn't run.
pub fn Rejection.ends_connection(self) -> Bool {
  self is :unknown_command | :bad_token | :try_later
}
