// Carries out a producer's requests. A change gets its reply only once it's safely on disk.
import cores
import server/rules
import server/saved_state
import ./arguments
import ./declaration { RunId }
import ./memory
import ./protocol { ProducerRequest }
import ./rejection { Rejection }
import ./replies
import ./state { Change, State, database }
import ./values { Piece }

// `date` is when the server started to read the request.
pub fn respond(producer: Str, request: ProducerRequest, date: MonotonicTime) -> Text {
  claim before State.apply(_, author, _, _, _) { author == producer }

  // The only change that's made is the one that was asked for.
  claim before State.apply(_, _, id, change, _) {
    match change {
      :begin(declaration) => request is :begin(run, sent) and (run, sent) == (id, declaration)
      :put(field, lead, piece, piece_date) => request
          is :put(sent_id, sent_field, sent_lead, numbers)
        and (id, field, lead, piece_date) == (sent_id, sent_field, sent_lead, date)
        and arguments.piece(numbers) == piece
      :commit => request is :commit(run) and run == id
      :abort => request is :abort(run) and run == id
      :drop => request is :drop(run) and run == id
    }
  }

  // A write is never confirmed unless it was applied, and the store has said that it's saved.
  claim if succeeds and request is not :list_missing(_) | :list_loads {
    State.apply returned _ and saved_state.Database.change returned _
  }

  // If the work on a piece is cut short, the producer is told so, and nothing changes.
  claim if read_piece failed :busy {
    fails Rejection.busy and saved_state.Database.change never called
  }

  match request {
    :begin(id, declaration) =>
      "{save(producer, id, :begin(declaration))} {declaration.piece_count()}"
    :put(id, field, lead, numbers) =>
      save(producer, id, :put(field, lead, read_piece(numbers), date))
    :commit(id) => on_whole_run(id, () => save(producer, id, :commit))
    :abort(id) => on_whole_run(id, () => save(producer, id, :abort))
    :drop(id) => on_whole_run(id, () => save(producer, id, :drop))
    :list_missing(id) => on_whole_run(id, () => {
      missing = database.state().missing_pieces(producer, id)
      replies.listing(missing.map(((field, lead)) => "{field} {lead}"))
    })
    :list_loads => {
      replies.listing(database.state().loads_of(producer).map(((id, is_committed)) => {
        "{id.text()} {if is_committed { "committed" } else { "open" }}"
      }))
    }
  }
}

fn read_piece(numbers: Str) -> Piece {
  claim if succeeds { arguments.piece(numbers) == result }

  // A producer is never told that good values are bad, or that the server is full when it isn't.
  claim succeeds
    or (fails :bad_value and arguments.piece(numbers) is none)
    or (fails :full and memory.is_full returned true)
    or fails :busy

  // The line's hold only covers the work on it, under a higher ceiling. Pieces stop at this one, so
  // that there's still room to commit the runs that they complete.
  if memory.is_full() { fail Rejection.full }

  cores.compute(() => arguments.piece(numbers) else fail Rejection.bad_value)
    else fail Rejection.busy
}

fn on_whole_run<E>(id: RunId, work: fn() -> Text fails E) -> Text {
  memory.with_room_for_run(database.state().piece_count(id), work)
}

// Returns the reply that confirms the change.
fn save(producer: Str, id: RunId, change: Change) -> Text {
  has_room = memory.room_under(:new_run) >= 0
  database.change(rules.no_caller(), (state, _) => {
    needs_room = state.would_begin_or_commit(id, change)

    // The clock is read here, since a run is only begun when its change has its turn.
    state.apply(producer, id, change, Clock.monotonic())

    // This comes last, so that a repeat still succeeds, and an invalid request keeps its word.
    if needs_room and not has_room { fail Rejection.not_saved }
  })

  "OK"
}
