// Parses a line into a request.
import ./arguments
import ./declaration { Declaration, RunId }
import ./rejection { Rejection }

pub type Request = sign_in(token: Text) | produce(ProducerRequest)

// These need a producer who has signed in.
pub type ProducerRequest = begin(RunId, Declaration)

pub fn parse(line: [u8]) -> Request {
  (command, rest) = (line.utf8() else fail Rejection.unknown_command).cut(' ')
  text = rest else ""
  match command {
    "AUTH" => :sign_in(only_word(text))
    "BEGIN" => :produce(parse_begin(text))
    else => fail Rejection.unknown_command
  }
}

fn parse_begin(text: Str) -> ProducerRequest {
  [run, latitudes, longitudes, leads, fields] =
    text.words().list() else fail Rejection.bad_arguments
  :begin(run_id(run), Declaration {
    grid: arguments.grid_of(labeled("lat=", latitudes), labeled("lon=", longitudes))
      else fail Rejection.bad_grid,
    leads: arguments.leads(labeled("hours=", leads)) else fail Rejection.bad_hours,
    fields: arguments.fields(labeled("fields=", fields)) else fail Rejection.bad_fields,
  })
}

fn only_word(text: Str) -> Str {
  [word] = text.words().list() else fail Rejection.bad_arguments
  word
}

fn run_id(word: Str) -> RunId { arguments.run_id(word) else fail Rejection.bad_run }

fn labeled(label: Str, word: Str) -> Str {
  word.strip_prefix(label) else fail Rejection.bad_arguments
}
