// Carries out a producer's requests. A change gets its reply only once it's safely on disk.
import server/rules
import ./protocol { ProducerRequest }
import ./rejection { Rejection }
import ./replies
import ./state { State, database }

pub fn respond(producer: Str, request: ProducerRequest) -> Text {
  match request {
    :begin(id, declaration) => {
      "{save(state => state.begin(producer, id, declaration))} {declaration.piece_count()}"
    }
    :put(id, field, lead, piece) => save(state => state.put(producer, id, field, lead, piece))
    :commit(id) => save(state => state.commit(producer, id))
    :abort(id) => save(state => state.abort(producer, id))
    :drop(id) => save(state => state.drop(producer, id))
    :list_missing(id) => {
      missing = database.state().missing_pieces(producer, id)
      replies.listing(missing.map(((field, lead)) => "{field} {lead}"))
    }
    :list_loads => {
      replies.listing(database.state().loads_of(producer).map(((id, is_committed)) => {
        "{id.text()} {if is_committed { "committed" } else { "open" }}"
      }))
    }
  }
}

// Returns the reply that confirms the change.
fn save(change: pure fn(edit State) fails Rejection uses nothing) -> Text {
  database.change(rules.no_caller(), (state, _) => change(edit state))
  "OK"
}
