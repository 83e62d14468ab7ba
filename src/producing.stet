// Carries out a producer's requests. A change gets its reply only once it's safely on disk.
import cores
import server/config
import server/rules
import ./arguments
import ./grid { max_points }
import ./protocol { ProducerRequest }
import ./rejection { Rejection }
import ./replies
import ./state { State, database }
import ./values { Piece }

// Reading and saving a piece briefly takes many times the memory that it keeps.
const peak_bytes_per_value = 48

pub fn respond(producer: Str, request: ProducerRequest) -> Text {
  match request {
    :begin(id, declaration) => {
      "{save(state => state.begin(producer, id, declaration))} {declaration.piece_count()}"
    }
    :put(id, field, lead, numbers) => {
      piece = read_piece(numbers)
      save(state => state.put(producer, id, field, lead, piece))
    }
    :commit(id) => save(state => state.commit(producer, id))
    :abort(id) => save(state => state.abort(producer, id))
    :drop(id) => save(state => state.drop(producer, id))
    :list_missing(id) => {
      missing = database.state().missing_pieces(producer, id)
      replies.listing(missing.map(((field, lead)) => "{field} {lead}"))
    }
    :list_loads => {
      replies.listing(database.state().loads_of(producer).map(((id, is_committed)) => {
        "{id.text()} {if is_committed { "committed" } else { "open" }}"
      }))
    }
  }
}

// Without the check, a piece that nearly fits would end the connection with no reply.
fn read_piece(numbers: Str) -> Piece {
  most_values = min(numbers.size.ceil_div(2), max_points)
  if not config.has_memory_for_growth(most_values * peak_bytes_per_value) { fail Rejection.full }

  cores.compute(() => arguments.piece(numbers) else fail Rejection.bad_value)
    else fail Rejection.busy
}

// Returns the reply that confirms the change.
fn save(change: pure fn(edit State) fails Rejection uses nothing) -> Text {
  database.change(rules.no_caller(), (state, _) => change(edit state))
  "OK"
}
