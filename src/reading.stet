// Carries out a reader's requests. Only PIN looks at the store.
import ./protocol { ReaderRequest }
import ./readers { Reader }
import ./replies
import ./state { database }

pub fn respond(edit reader: Reader, request: ReaderRequest) -> Text {
  match request {
    :pin => replies.listing(reader.pin_runs(database.state().visible_runs(), Clock.monotonic()))
    :unpin => {
      reader.unpin()
      "OK"
    }
    :open(query) => {
      opened = reader.open(query)
      "OK {opened.id} {opened.hour_count}"
    }
    :fetch(id, max_rows) => replies.batch(reader.fetch(id, max_rows))
    :close(id) => {
      reader.close(id)
      "OK"
    }
  }
}
