// Carries out a producer's requests. A change gets its reply only once it's safely on disk.
import server/rules
import ./protocol { ProducerRequest }
import ./replies
import ./state { database }

pub fn respond(producer: Str, request: ProducerRequest) -> Text {
  match request {
    :begin(id, declaration) => {
      database.change(rules.no_caller(), (state, _) => state.begin(producer, id, declaration))
      "OK {declaration.piece_count()}"
    }
    :put(id, field, lead, piece) => {
      database.change(rules.no_caller(), (state, _) => state.put(producer, id, field, lead, piece))
      "OK"
    }
    :list_missing(id) => {
      missing = database.state().missing_pieces(producer, id)
      replies.listing(missing.map(((field, lead)) => "{field} {lead}"))
    }
    :commit(id) => {
      database.change(rules.no_caller(), (state, _) => state.commit(producer, id))
      "OK"
    }
  }
}
