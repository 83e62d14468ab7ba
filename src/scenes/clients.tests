// How the scenes talk to the server. Each connection has a name, and a reader's is "reader".
import server/scenarios { write_bytes }

pub fn token_of(producer: Str) -> Text { "made-up-token-of-{producer}" }

// Sends a request on the named connection, which stays open. Returns the reply, which is empty if
// there wasn't one.
pub fn send(connection: Str, request: Str) -> Text {
  write_bytes(connection, "{request}\n", 10s).bytes().utf8_lossy().trim_end()
}

// Sends requests that all have to succeed.
pub fn send_all(connection: Str, requests: [Str]) {
  replies = send(connection, requests.join("\n")).lines()
  expect replies.size == requests.size and replies.all(reply => reply.starts_with("OK"))
}

// Sends the start of a line, and lets a second pass.
pub fn start_line(connection: Str, text: Str) {
  expect write_bytes(connection, text, 1s).bytes().is_empty()
}

pub fn sign_in(connection: Str, producer: Str = "ann") {
  expect send(connection, "AUTH {token_of(producer)}") == "OK {producer}"
}

pub fn expect_listing(request: Str, names: [Str]) {
  expect send("reader", request) == "OK {names.size}{names.map(name => "\n{name}").join("")}"
}

pub fn open_cursor(request: Str) -> Text {
  ["OK", cursor, _] = send("reader", request).words().list() else panic("{request} was rejected")
  cursor
}

// Returns the rows without their hours and places.
pub fn fetch_cells(cursor: Str, count: Int) -> List<Text> {
  send("reader", "FETCH {cursor} {count}").lines()[1..].map(row => Text(row.words_n(3)[2]))
}

pub fn cells_at(hour: Int, fields: Str = "temp,rain", place: Str = "50,0") -> Text {
  fetch_cells(open_cursor("POINT {fields} {place} 2027-01-07T0{hour}Z"), 1)[0]
}
