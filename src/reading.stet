// Carries out a reader's requests.
import server/saved_state
import ./protocol { ReaderRequest }
import ./readers { Reader }
import ./replies { Reply }
import ./state { State, database }

pub fn respond(edit reader: Reader, take request: ReaderRequest) -> Reply {
  // Only PIN looks at the store, so nothing that a producer does can reach another reply.
  claim never uses saved_state.Store except [pin]
  claim request is :pin or (pin never called and reader.keeps_runs_of(old reader))

  // USE makes the choice that was asked for, and only it or PIN can replace that.
  claim if succeeds and request is :use(choice) { reader.choice() == choice }
  claim request is :pin | :use(_) or reader.keeps_choice_of(old reader)

  // A cursor is opened for just the fields, places and hours that were asked for.
  claim if succeeds and request is :open(query) {
    any Reader.open(_, _) returned opened {
      reader.cursor(opened.id) is some(cursor) and cursor.query == query and cursor.fetched == 0
    }
  }

  claim before Reader.close(_, id) { request is :close(asked) and id == asked }

  // Only FETCH takes rows from a cursor. It does so once, and replies with all of them.
  claim Reader.fetch.calls.size == if request is :fetch(_, _) { 1 } else { 0 }
  claim before Reader.fetch(_, id, max_rows) {
    request is :fetch(asked, count) and id == asked and max_rows == count
  }

  claim every Reader.fetch(_, _, _) returned batch { succeeds and result == replies.batch(batch) }
  claim if Reader.fetch failed :busy { fails :busy }

  match request {
    :pin => :text(pin(edit reader))
    :unpin => {
      reader.unpin()
      :text("OK")
    }
    :use(choice) => :text(replies.listing(reader.choose(choice)))
    :open(query) => {
      opened = reader.open(query)
      :text("OK {opened.id} {opened.hour_count}")
    }
    :fetch(id, max_rows) => replies.batch(reader.fetch(id, max_rows))
    :close(id) => {
      reader.close(id)
      :text("OK")
    }
  }
}

fn pin(edit reader: Reader) -> Text {
  claim any State.visible_runs(_) returned visible {
    reader.lineup() is some(lineup) and is_permutation(lineup.runs, visible)
  }

  replies.listing(reader.pin_runs(database.state().visible_runs(), Clock.monotonic()))
}
