// These tests run the real main on a simulated network, disk and clock.
import runtime
import tasks
import server/scenarios { checkpoint, close, send_sigterm, wait, write_bytes }
import ./hours
import ./scenes/clients { cells_at, expect_listing, send, send_all, sign_in, start_line, token_of }
import ./scenes/samples { begin_fine, begin_m, fine, m, open_seven }

with scenarios

const tokens_setting = "TOKENS=ann:{token_of("ann")},bo:{token_of("bo")}"
const settings: [Str] = [tokens_setting, "--listen", "127.0.0.1:8090"]

pub fn with_server(scenario: fn()) { scenarios.run(main, settings: settings, scenario) }

pub fn with_limits(connections: Int? = none, waypoints: Size? = none, scenario: fn()) {
  limits = listener.Options { ..talk.options, max_connections: connections }
  scenarios.run(() => {
    run(limits, waypoints else memory.route_share())
    0
  }, settings: settings, scenario)
}

// ## Connections

test "a line that isn't a command closes the connection, and the lines after it aren't run" {
  with_server(() => {
    reply = write_bytes("stranger", "HELLO\n{begin_fine}\n", 1s)
    expect reply.bytes() == "ERR unknown_command\n"
    expect reply.is_closed()
  })
}

test "a wrong token closes the connection" {
  with_server(() => {
    reply = write_bytes("stranger", "AUTH guess\nAUTH {token_of("ann")}\n", 1s)
    expect reply.bytes() == "ERR bad_token\n"
    expect reply.is_closed()
  })
}

test "only a producer may send a long line" {
  with_server(() => {
    request = "PUT {fine} temp 0{" 1".repeat(40_000)}"
    expect send("stranger", request) == "ERR too_long"
    sign_in("ann")
    expect send("ann", request) == "ERR no_run"
  })
}

test "a producer's line reads the same wherever its end falls, and with either ending" {
  (size, ending) = (each(65_534..=65_538) + each(0, 65_536), each("", "\r"))
  with_server(() => {
    sign_in("ann")
    put = "PUT {m} t 0 1".pad_end(size - 3) + " 22{ending}"
    send_all("ann", [begin_m, put, "PUT {m} t 1 0 0", "COMMIT {m}"])
    expect_listing("PIN", [m])
    expect cells_at(0, "t", "0,1") == "t=22:{m}+0"
  })
}

test "a long line has two minutes to arrive, however steadily it comes" {
  with_server(() => {
    sign_in("ann")
    start_line("ann", "PUT {m} t 0")
    is_closed = List.filled_by(3, _ => write_bytes("ann", " 1".repeat(40_000), 50s).is_closed())
    expect is_closed == [false, false, true]
  })
}

test "a shutdown doesn't wait for an idle client" {
  with_server(() => {
    expect send("a", "BEGIN") == "ERR bad_arguments"
    since = checkpoint()
    send_sigterm()
    expect since.exit_codes() == [0]
    expect checkpoint().at - since.at < 1000
  })
}

// ## Crowds

// A connection's first request, and its reply if there's room for it.
table Greeting | reply: Str            | stays: Bool {
  token        | "OK ann"              | true
  wrong_token  | "ERR bad_token"       | false
  no_token     | "ERR bad_arguments"   | true
  pin          | "OK 0"                | true
  unsigned     | "ERR not_signed_in"   | true
  unknown      | "ERR unknown_command" | false
  long         | "ERR too_long"        | false
}

fn Greeting.request(self) -> Text {
  match self {
    :token => "AUTH {token_of("ann")}"
    :wrong_token => "AUTH guess"
    :no_token => "AUTH"
    :pin => "PIN"
    :unsigned => "LOADS"
    :unknown => "HELLO"
    :long => "ROUTE{" 1".repeat(40_000)}"
  }
}

type ServerSize = Int where 1 <= it <= 20
type Headcount = Int where 1 <= it <= 9

type Movement =
  | arrive(Greeting, Headcount)
  | stay_silent(Headcount)
  | reader_signs_in
  | reader_leaves
  | reader_is_sent_away(is_too_long: Bool)
  | producer_leaves

type Movements = List<Movement> where it.size <= 12

// The connections that have been served, and are still open.
data Crowd { size: Int, readers: List<Text> = [], producers: List<Text> = [], arrivals: Int = 0 }

fn Crowd.new_connection(edit self) -> Text {
  @arrivals += 1
  "client {@arrivals}"
}

fn Crowd.has_room_for(self, greeting: Greeting) -> Bool {
  kept = if @size < 16 { (@size + 1) / 2 } else { 8 }
  @readers.size + @producers.size < @size
    and (greeting is :token | :wrong_token or @readers.size + kept < @size)
}

fn Crowd.arrive(edit self, greeting: Greeting) {
  connection = @new_connection()
  has_room = @has_room_for(greeting)
  reply = write_bytes(connection, "{greeting.request()}\n", 1s)
  expect reply.bytes().utf8_lossy() == "{if has_room { greeting.reply } else { "ERR busy" }}\n"
  expect reply.is_closed() == not (has_room and greeting.stays)
  if reply.is_closed() { return }
  if greeting is :token { @producers.push(connection) } else { @readers.push(connection) }
}

fn Crowd.move(edit self, movement: Movement) {
  match movement {
    :arrive(greeting, count) => for _ in 0..count { @arrive(greeting) }

    // After ten seconds these mustn't be in anyone's way, so the model doesn't count them.
    :stay_silent(count) => {
      for _ in 0..count { _ = write_bytes(@new_connection(), "", 1ms) }

      wait(9s)
    }
    :reader_signs_in => {
      connection = @readers.pop() else return
      sign_in(connection)
      @producers.push(connection)
    }
    :reader_leaves => close(@readers.pop() else return)
    :reader_is_sent_away(is_too_long) => {
      greeting: Greeting = if is_too_long { :long } else { :unknown }
      expect send(@readers.pop() else return, greeting.request()) == greeting.reply
    }
    :producer_leaves => close(@producers.pop() else return)
  }
}

test "whoever comes and goes, producers have their connections, and nobody who's served is cut off" (
  size: ServerSize,
  movements: Movements,
) {
  with_limits(connections: size, () => {
    var crowd = Crowd { size }
    for _ in 0..size { crowd.arrive(:pin) }

    for movement in movements { crowd.move(movement) }

    for greeting in [Greeting.pin, :token] {
      while crowd.has_room_for(greeting) { crowd.arrive(greeting) }
      crowd.arrive(greeting)
    }

    for connection in crowd.readers + crowd.producers { expect send(connection, "UNPIN") == "OK" }
  })
}

test "of readers who arrive together, only as many as there are seats are served" {
  with_limits(connections: 6, () => {
    replies = simulate(only: [], () => tasks.map_index(6, i => {
      send("client {i}", if i == 0 { "AUTH {token_of("ann")}" } else { "UNPIN" })
    }))

    expect replies.sorted() == ["ERR busy", "ERR busy", "OK", "OK", "OK", "OK ann"]
  })
}

test "a reader who is partway through a request isn't cut off to make room" {
  with_limits(connections: 2, () => {
    expect send("reader", "PIN") == "OK 0"
    sign_in("ann")
    _ = write_bytes("reader", "POINT temp", 1m)
    expect send("bo", "AUTH {token_of("bo")}") == "ERR busy"
    expect send("reader", " 0,0 2027-01-07T00Z") == "OK 1 1"
  })
}

test "a reader who is closed for being idle leaves its seat for another" {
  with_limits(connections: 2, () => {
    expect send("idle reader", "PIN") == "OK 0"
    expect send("early reader", "PIN") == "ERR busy"
    wait(301s)
    expect send("late reader", "PIN") == "OK 0"
  })
}

// ## Long routes

const small_share = 603

// Its waypoints are a minute apart, so one fetch can finish it.
fn route_of(size: Int) -> Text {
  waypoints = List.filled_by(size, i => {
    "0,0@2027-01-07T{(i / 60).zero_pad(2)}:{(i % 60).zero_pad(2)}Z"
  })

  "ROUTE t {waypoints.join(" ")}"
}

table Trip | waypoints: Int | counted: Int {
  short    | 200            | 0
  third    | 201            | 201
  most     | 402            | 402
  whole    | 603            | 603
  too_long | 604            | 604
}

type TravelerId = Int where 0 <= it <= 2
type RouteCount = Int where 1 <= it <= 8
type Errand = open(Trip, RouteCount) | close | fetch_some | fetch_all | pin | unpin | reconnect
type Errands = List<(TravelerId, Errand)> where it.size <= 16

data Traveler {
  connection: Text,
  spacing: Size = 1,
  is_pinned: Bool = true,
  cursors: List<(Int, Trip)> = [],
  last_id: Int = 0,
}

fn Traveler.new(connection: Str) -> Traveler {
  send_all(connection, ["PIN"])
  Traveler { connection }
}

fn Traveler.counted(self) -> Int { @cursors.sum(((_, trip)) => trip.counted) }

// `room` is what the other travelers have left of the share.
fn Traveler.open(edit self, trip: Trip, room: Int) {
  reply = send(@connection, route_of(trip.waypoints).replace(" ", " ".repeat(@spacing)))
  if not @is_pinned {
    expect reply == "ERR no_pin"
  } else if @cursors.size == 8 {
    expect reply == "ERR too_many_cursors"
  } else if @counted() + trip.counted > room {
    expect reply == "ERR busy"
  } else {
    @last_id += 1
    @cursors.push((@last_id, trip))
    expect reply == "OK {@last_id} {(trip.waypoints - 1).ceil_div(60) + 1}"
  }
}

fn Traveler.act(edit self, errand: Errand, room: Int) {
  match errand {
    :open(trip, count) => for _ in 0..count { @open(trip, room) }
    :close | :fetch_all => {
      (id, _) = @cursors.pop() else return
      request = if errand is :close { "CLOSE {id}" } else { "FETCH {id} 240" }
      expect send(@connection, request).starts_with("OK")
    }
    :fetch_some => {
      (id, _) = @cursors.last() else return
      if send(@connection, "FETCH {id} 1").starts_with("OK 1 done") { _ = @cursors.pop() }
    }
    :pin | :unpin => {
      send_all(@connection, [errand.name.upper_ascii()])
      @is_pinned = errand is :pin
      @cursors.clear()
    }
    :reconnect => {
      close(@connection)
      self = Traveler("{@connection} again")
    }
  }
}

test "a route opens exactly when it fits beside the open ones, however the others ended" (
  errands: Errands,
  is_short_of_memory: Bool,
) {
  with_limits(waypoints: small_share, () => {
    sign_in("0")
    runtime.simulate_memory_shortage(is_short_of_memory)
    var travelers = List.filled_by(3, id => Traveler("{id}"))
    travelers[0].spacing = 400  // It has signed in, so its lines may be over 64 KiB.
    for edit traveler in travelers { traveler.open(:third, small_share) }

    for (id, errand) in errands {
      others = travelers.sum(traveler => traveler.counted()) - travelers[id].counted()
      travelers[id].act(errand, small_share - others)
    }
  })
}

test "of routes that are sent together, just those that fit open" {
  with_limits(waypoints: small_share, () => {
    for i in 0..5 { send_all("{i}", ["PIN"]) }

    replies = simulate(only: [], () => tasks.map_index(5, i => send("{i}", route_of(201))))
    expect replies.sorted() == ["ERR busy", "ERR busy", "OK 1 5", "OK 1 5", "OK 1 5"]
  })
}

test "a route's room is free once its pin runs out, though its reader says nothing" {
  with_limits(waypoints: small_share, () => {
    send_all("first", ["PIN", route_of(small_share)])
    for _ in 0..3 {
      wait(290s)
      send_all("first", ["USE"])
    }

    send_all("second", ["PIN"])
    expect send("second", route_of(small_share)) == "ERR busy"
    wait(40s)
    expect send("second", route_of(small_share)) == "OK 1 12"
  })
}

test "a route's room is free once the server has closed its reader's connection" {
  last_words: Greeting? = each(none, some(Greeting.unknown), some(Greeting.long))
  with_limits(waypoints: small_share, () => {
    send_all("first", ["PIN", route_of(small_share)])
    match last_words {
      some(greeting) => expect send("first", greeting.request()) == greeting.reply
      none => wait(301s)
    }

    send_all("second", ["PIN"])
    expect send("second", route_of(small_share)) == "OK 1 12"
  })
}

test "with no room for routes, one that has no pin or would be a ninth cursor is told so" {
  with_limits(waypoints: small_share, () => {
    send_all("first", ["PIN", route_of(small_share)])
    for _ in 2..=8 { send_all("first", [open_seven]) }

    expect send("second", route_of(201)) == "ERR no_pin"
    expect send("first", route_of(201)) == "ERR too_many_cursors"
  })
}

test "a server that has filled past its ceilings can still be read along a long route" {
  with_server(() => {
    waypoints = List.filled_by(3000, i => "0,0@{hours.format(i)}")
    open = "ROUTE temp {waypoints.join(" ")}"
    runtime.simulate_memory_shortage(true)
    expect send("reader", "PIN") == "OK 0"
    expect send("reader", open) == "OK 1 3000"
  })
}

// Returns the first 190 KB of a route's line, and the rest.
fn long_route_in_two() -> (Text, Text) {
  line = "ROUTE t {List.filled_by(11_000, i => "{i % 90},0@{hours.format(i)}").join(" ")}"
  (line[..190_000], line[190_000..])
}

fn with_full_server(producers: [Str], scenario: fn()) {
  with_server(() => {
    for producer in producers {
      sign_in(producer)
      send_all(producer, ["PIN"])
    }

    runtime.simulate_memory_shortage(true)
    scenario()
  })
}

test "on a full server, a route that waits behind a stalled one still has its time to arrive" {
  (first_part, rest) = long_route_in_two()
  with_full_server(["stalled", "waiting", "short"], () => {
    start_line("stalled", first_part)
    start_line("waiting", first_part)
    expect send("short", route_of(200).replace(" ", " ".repeat(900))) == "OK 1 5"
    wait(3m)
    expect send("waiting", rest) == "OK 1 11000"
    expect send("waiting", "FETCH 1 2").ends_with("1970-01-01T01Z 1,0 t=gap:no_field")
    expect write_bytes("stalled", " ", 1s).is_closed()
  })
}

test "a stalled route that's already too long for the share keeps nobody waiting" {
  with_limits(waypoints: small_share, () => {
    for producer in ["stalled", "next"] {
      sign_in(producer)
      send_all(producer, ["PIN"])
    }

    runtime.simulate_memory_shortage(true)
    start_line("stalled", route_of(1200).replace(" ", " ".repeat(200)))
    expect send("next", route_of(small_share).replace(" ", " ".repeat(200))) == "OK 1 12"
  })
}
