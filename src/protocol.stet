// Parses a line into a request.
import ./arguments { Positive }
import ./choices { Choice }
import ./declaration { Declaration, Name, RunId }
import ./hours { Lead }
import ./rejection { Rejection }
import ./routes
import ./timelines { Query }

pub type Request = sign_in(token: Text) | produce(ProducerRequest) | consult(ReaderRequest)

// These need a producer who has signed in.
pub type ProducerRequest =
  | begin(RunId, Declaration)
  | put(RunId, field: Name, Lead, numbers: Str)
  | list_missing(RunId)
  | commit(RunId)
  | abort(RunId)
  | drop(RunId)
  | list_loads

pub type ReaderRequest =
  | pin
  | unpin
  | use(Choice)
  | open(Query)
  | fetch(cursor: Positive, max_rows: Positive)
  | close(cursor: Positive)

pub fn parse(line: [u8]) -> Request {
  (command, rest) = as_text(line).cut(' ')
  text = rest else ""
  match command {
    "AUTH" => :sign_in(only_word(text))
    "BEGIN" => :produce(parse_begin(text))
    "PUT" => :produce(parse_put(text))
    "MISSING" => :produce(:list_missing(run_id(only_word(text))))
    "COMMIT" => :produce(:commit(run_id(only_word(text))))
    "ABORT" => :produce(:abort(run_id(only_word(text))))
    "DROP" => :produce(:drop(run_id(only_word(text))))
    "LOADS" => without_arguments(text, :produce(:list_loads))
    "PIN" => without_arguments(text, :consult(:pin))
    "UNPIN" => without_arguments(text, :consult(:unpin))
    "USE" => :consult(:use(arguments.choice(text) else fail Rejection.bad_choice))
    "POINT" => :consult(:open(parse_point(text)))
    "ROUTE" => :consult(:open(parse_route(text)))
    "FETCH" => :consult(parse_fetch(text))
    "CLOSE" => :consult(:close(positive(only_word(text))))
    else => fail Rejection.unknown_command
  }
}

// However malformed a choice is, it mustn't cost a reader its connection.
fn as_text(line: [u8]) -> Str {
  line.utf8()
    else fail if line.starts_with("USE ") { Rejection.bad_choice } else { :unknown_command }
}

fn parse_begin(text: Str) -> ProducerRequest {
  [run, latitudes, longitudes, leads, fields] =
    split_words(text, 5) else fail Rejection.bad_arguments
  :begin(run_id(run), Declaration {
    grid: arguments.grid_of(labeled("lat=", latitudes), labeled("lon=", longitudes))
      else fail Rejection.bad_grid,
    leads: arguments.leads(labeled("hours=", leads)) else fail Rejection.bad_hours,
    fields: arguments.fields(labeled("fields=", fields)) else fail Rejection.bad_fields,
  })
}

// There may be millions of values, so they're left as text until there's room for them.
fn parse_put(text: Str) -> ProducerRequest {
  (run, after_run) = first_word(text)
  (field, after_field) = first_word(after_run)
  (lead, numbers) = first_word(after_field)
  :put(
    run_id(run),
    Name.of(field) else fail Rejection.bad_fields,
    arguments.lead(lead) else fail Rejection.bad_hours,
    numbers,
  )
}

fn parse_point(text: Str) -> Query {
  [fields, place, period] = split_words(text, 3) else fail Rejection.bad_arguments
  (first, last) = arguments.period(period) else fail Rejection.bad_hours
  Query {
    fields: arguments.fields(fields) else fail Rejection.bad_fields,
    route: routes.staying_at(arguments.place(place) else fail Rejection.bad_place),
    first,
    last,
  }
}

fn parse_route(text: Str) -> Query {
  (fields, waypoints) = first_word(text)
  route = arguments.route(waypoints) else fail Rejection.bad_route
  timelines.along(arguments.fields(fields) else fail Rejection.bad_fields, route)
}

fn parse_fetch(text: Str) -> ReaderRequest {
  [cursor, max_rows] = split_words(text, 2) else fail Rejection.bad_arguments
  :fetch(positive(cursor), positive(max_rows))
}

// Stops one past `count`, since a list of all of a long line's words may not fit in memory.
fn split_words(text: Str, count: Positive) -> List<Str> { text.words_n(count + 1) }

// Returns the first word, and what follows it.
fn first_word(text: Str) -> (Str, Str) {
  (word, rest) = text.trim_start().cut(' ')
  (word, rest else fail Rejection.bad_arguments)
}

fn without_arguments(text: Str, take request: Request) -> Request {
  if not text.is_blank() { fail Rejection.bad_arguments }
  request
}

fn only_word(text: Str) -> Str {
  [word] = split_words(text, 1) else fail Rejection.bad_arguments
  word
}

fn run_id(word: Str) -> RunId { arguments.run_id(word) else fail Rejection.bad_run }

fn positive(word: Str) -> Positive { arguments.positive(word) else fail Rejection.bad_arguments }

fn labeled(label: Str, word: Str) -> Str {
  word.strip_prefix(label) else fail Rejection.bad_arguments
}
