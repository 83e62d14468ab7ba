// Compares the replies to two producers and a reader with those of a plain model.
import server/scenarios { power_loss, start }
import /src/main { with_server }
import ./clients { send, sign_in }

with scenarios

type Producer = ann | bo

// Each has a temperature at one point, for the hour of its issue and the next.
table TinyRun | id: Str                | model: Str | issued: Int {
  older       | "older@2027-01-07T00Z" | "older"    | 0
  newer       | "newer@2027-01-07T01Z" | "newer"    | 1
  rerun       | "older@2027-01-07T02Z" | "older"    | 2
}

type ZeroOrOne = Int where 0 <= it <= 1
type Write = begin | put(lead: ZeroOrOne, value: u8) | commit | abort | drop
type RowCount = Int where 1 <= it <= 4

// Each tries these runs in order, as far as that lead.
table TinyChoice | words: Str      | tried: [TinyRun]         | last_lead: Int {
  all            | ""              | [:rerun, :newer, :older] | 1
  older_first    | "older *"       | [:rerun, :older, :newer] | 1
  first_hours    | "*+0..0 -newer" | [:rerun, :older]         | 0
}

// `age` is 0 for the latest cursor, and 1 for the one before it.
type Read = pin | choose(TinyChoice) | open | fetch(age: ZeroOrOne, RowCount)
type Action = write(Producer, TinyRun, Write) | read(Read) | power_cut
type Actions = List<Action> where it.size <= 30

data ModelRun { owner: Producer, values: Map<Int, u8> = Map(), is_committed: Bool = false }

// `cursors` has the next hour and the choice of each open cursor, by its id.
data ModelReader {
  pinned: Map<TinyRun, ModelRun>? = none,
  choice: TinyChoice = :all,
  cursors: Map<Int, (Int, TinyChoice)> = Map(),
  last_id: Int = 0,
}

fn write_text(run: TinyRun, write: Write) -> Text {
  match write {
    :begin => "BEGIN {run.id} lat=0 lon=0 hours=0..1 fields=temp"
    :put(lead, value) => "PUT {run.id} temp {lead} {value}"
    :commit => "COMMIT {run.id}"
    :abort => "ABORT {run.id}"
    :drop => "DROP {run.id}"
  }
}

// Returns the reply that the server should give.
fn model_write(
  edit runs: Map<TinyRun, ModelRun>,
  producer: Producer,
  name: TinyRun,
  write: Write,
) -> Text {
  if write is :begin and not runs.has(name) {
    if runs.any((other, run) => other.model == name.model and run.owner != producer) {
      return "ERR not_yours"
    }

    runs[name] = ModelRun { owner: producer }
  }

  edit run = runs.get(name) else return "ERR no_run"
  if run.owner != producer { return "ERR not_yours" }
  if run.is_committed and write is not :commit | :drop { return "ERR committed" }
  match write {
    :begin => return "OK 2"
    :put(lead, value) => run.values[lead] = value
    :commit if run.values.size < 2 => return "ERR incomplete"
    :commit => run.is_committed = true
    :abort | :drop => _ = runs.swap_remove(name)
  }

  "OK"
}

fn committed_runs(runs: Map<TinyRun, ModelRun>, choice: TinyChoice = :all) -> List<TinyRun> {
  choice.tried.filter(name => runs.get(name)?.is_committed == true)
}

fn model_row(pinned: Map<TinyRun, ModelRun>, choice: TinyChoice, hour: Int) -> Text {
  start = "2027-01-07T0{hour}Z 0,0 temp="
  for name in committed_runs(pinned, choice) {
    lead = hour - name.issued
    if lead > choice.last_lead { continue }
    if pinned[name].values.get(lead) is some(value) { return "{start}{value}:{name.id}+{lead}" }
  }

  if committed_runs(pinned).any(name => pinned[name].values.has(hour - name.issued)) {
    return "{start}gap:not_chosen"
  }

  "{start}gap:{if committed_runs(pinned).is_empty() { "no_field" } else { "no_hour" }}"
}

fn runs_reply(runs: Map<TinyRun, ModelRun>, choice: TinyChoice = :all) -> Text {
  names = committed_runs(runs, choice)
  "OK {names.size}{names.map(name => "\n{name.id}").join("")}"
}

// Returns the request, and the reply that the server should give.
fn ModelReader.read(edit self, runs: Map<TinyRun, ModelRun>, read: Read) -> (Text, Text) {
  match read {
    :pin => {
      @pinned = runs
      @choice = :all
      @cursors.clear()
      ("PIN", runs_reply(runs))
    }
    :choose(choice) => ("USE {choice.words}", @choose(choice))
    :open => ("POINT temp 0,0 2027-01-07T00Z..2027-01-07T03Z", @open())
    :fetch(age, count) => {
      id = max(@last_id - age, 1)
      ("FETCH {id} {count}", @fetch(id, count))
    }
  }
}

fn ModelReader.choose(edit self, choice: TinyChoice) -> Text {
  pinned = @pinned else return "ERR no_pin"
  @choice = choice
  runs_reply(pinned, choice)
}

fn ModelReader.open(edit self) -> Text {
  if @pinned is none { return "ERR no_pin" }
  if @cursors.size == 8 { return "ERR too_many_cursors" }
  @last_id += 1
  @cursors[@last_id] = (0, @choice)
  "OK {@last_id} 4"
}

fn ModelReader.fetch(edit self, id: Int, count: Int) -> Text {
  pinned = @pinned else return "ERR no_pin"
  (first, choice) = @cursors.swap_remove(id) else return "ERR no_cursor"
  end = min(first + count, 4)
  if end < 4 { @cursors[id] = (end, choice) }
  rows = List.filled_by(end - first, i => model_row(pinned, choice, first + i))
  "OK {rows.size} {if end < 4 { "more" } else { "done" }}\n{rows.join("\n")}"
}

// Few random actions would get this far: one run is committed, another is ready to be, and the
// reader has a cursor open.
const opening: List<Action> = [
  :write(:ann, :older, :begin),
  :write(:ann, :older, :put(0, 10)),
  :write(:ann, :older, :put(1, 11)),
  :write(:ann, :older, :commit),
  :write(:bo, :newer, :begin),
  :write(:bo, :newer, :put(0, 20)),
  :write(:bo, :newer, :put(1, 21)),
  :read(:pin),
  :read(:open),
]

// Both producers try for a model's name. The reader finishes its cursor, reads with its latest
// choice, and then reads what they have left.
const closing: List<Action> = [
  :write(:bo, :rerun, :begin),
  :write(:ann, :rerun, :begin),
  :read(:fetch(0, 4)),
  :read(:open),
  :read(:fetch(0, 4)),
  :read(:pin),
  :read(:open),
  :read(:fetch(0, 4)),
]

test "two producers and a reader get the replies that a plain model gives" (actions: Actions) {
  with_server(() => {
    var runs = Map<TinyRun, ModelRun>(), reader = ModelReader {}, connection = "0"
    for step, action in opening + actions + closing {
      match action {
        // They all share a connection, so signing in has to replace the producer and keep the pin.
        :write(producer, run, write) => {
          sign_in(connection, producer.name)
          expect send(connection, write_text(run, write))
            == model_write(edit runs, producer, run, write)
        }
        :read(read) => {
          (request, reply) = reader.read(runs, read)
          expect send(connection, request) == reply
        }
        :power_cut => {
          power_loss()
          start([])
          (reader, connection) = (ModelReader {}, "{step}")
        }
      }

      expect send("onlooker of {connection}", "PIN") == runs_reply(runs)
    }
  })
}
