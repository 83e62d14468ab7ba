// Why a request was rejected. The client gets "ERR" and the case's name.
pub type Rejection =
  | unknown_command
  | bad_arguments  // There are too many or too few, or a label is wrong.
  | bad_run        // It isn't a model's name, an @ and an hour.
  | bad_grid
  | bad_hours
  | bad_fields
  | conflict  // The run was begun with a different declaration.
  | full      // The server has as many runs as it can hold.
