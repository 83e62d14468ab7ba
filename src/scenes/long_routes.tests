// Long routes and their share of the memory, while they arrive and once they're open.
import runtime
import tasks
import server/scenarios { close, wait, write_bytes }
import /src/hours
import /src/main { with_limits, with_server }
import ./clients { send, send_all, sign_in, start_line }
import ./samples { open_seven }

with scenarios

const small_share = 603

// Its waypoints are a minute apart, so one fetch can finish it.
fn route_of(size: Int) -> Text {
  waypoints = List.filled_by(size, i => {
    "0,0@2027-01-07T{(i / 60).zero_pad(2)}:{(i % 60).zero_pad(2)}Z"
  })

  "ROUTE t {waypoints.join(" ")}"
}

table Trip | waypoints: Int | counted: Int {
  short    | 200            | 0
  third    | 201            | 201
  most     | 402            | 402
  whole    | 603            | 603
  too_long | 604            | 604
}

type TravelerId = Int where 0 <= it <= 2
type RouteCount = Int where 1 <= it <= 8
type Errand = open(Trip, RouteCount) | close | fetch_some | fetch_all | pin | unpin | reconnect
type Errands = List<(TravelerId, Errand)> where it.size <= 16

data Traveler {
  connection: Text,
  spacing: Size = 1,
  is_pinned: Bool = true,
  cursors: List<(Int, Trip)> = [],
  last_id: Int = 0,
}

fn Traveler.new(connection: Str) -> Traveler {
  send_all(connection, ["PIN"])
  Traveler { connection }
}

fn Traveler.counted(self) -> Int { @cursors.sum(((_, trip)) => trip.counted) }

// `room` is what the other travelers have left of the share.
fn Traveler.open(edit self, trip: Trip, room: Int) {
  reply = send(@connection, route_of(trip.waypoints).replace(" ", " ".repeat(@spacing)))
  if not @is_pinned {
    expect reply == "ERR no_pin"
  } else if @cursors.size == 8 {
    expect reply == "ERR too_many_cursors"
  } else if @counted() + trip.counted > room {
    expect reply == "ERR busy"
  } else {
    @last_id += 1
    @cursors.push((@last_id, trip))
    expect reply == "OK {@last_id} {(trip.waypoints - 1).ceil_div(60) + 1}"
  }
}

fn Traveler.act(edit self, errand: Errand, room: Int) {
  match errand {
    :open(trip, count) => for _ in 0..count { @open(trip, room) }
    :close | :fetch_all => {
      (id, _) = @cursors.pop() else return
      request = if errand is :close { "CLOSE {id}" } else { "FETCH {id} 240" }
      expect send(@connection, request).starts_with("OK")
    }
    :fetch_some => {
      (id, _) = @cursors.last() else return
      if send(@connection, "FETCH {id} 1").starts_with("OK 1 done") { _ = @cursors.pop() }
    }
    :pin | :unpin => {
      send_all(@connection, [errand.name.upper_ascii()])
      @is_pinned = errand is :pin
      @cursors.clear()
    }
    :reconnect => {
      close(@connection)
      self = Traveler("{@connection} again")
    }
  }
}

test "a route opens exactly when it fits beside the open ones, however the others ended" (
  errands: Errands,
  is_short_of_memory: Bool,
) {
  with_limits(waypoints: small_share, () => {
    sign_in("0")
    runtime.simulate_memory_shortage(is_short_of_memory)
    var travelers = List.filled_by(3, id => Traveler("{id}"))
    travelers[0].spacing = 400  // It has signed in, so its lines may be over 64 KiB.
    for edit traveler in travelers { traveler.open(:third, small_share) }

    for (id, errand) in errands {
      others = travelers.sum(traveler => traveler.counted()) - travelers[id].counted()
      travelers[id].act(errand, small_share - others)
    }
  })
}

test "of routes that are sent together, just those that fit open" {
  with_limits(waypoints: small_share, () => {
    for i in 0..5 { send_all("{i}", ["PIN"]) }

    replies = simulate(only: [], () => tasks.map_index(5, i => send("{i}", route_of(201))))
    expect replies.sorted() == ["ERR busy", "ERR busy", "OK 1 5", "OK 1 5", "OK 1 5"]
  })
}

test "a route's room is free once its pin runs out, though its reader says nothing" {
  with_limits(waypoints: small_share, () => {
    send_all("first", ["PIN", route_of(small_share)])
    for _ in 0..3 {
      wait(290s)
      send_all("first", ["USE"])
    }

    send_all("second", ["PIN"])
    expect send("second", route_of(small_share)) == "ERR busy"
    wait(40s)
    expect send("second", route_of(small_share)) == "OK 1 12"
  })
}

test "a route's room is free once the server has closed its reader's connection" {
  last_words: (Text, Text)? = each(
    none,
    some(("HELLO", "ERR unknown_command")),
    some(("ROUTE{" 1".repeat(40_000)}", "ERR too_long")),
  )
  with_limits(waypoints: small_share, () => {
    send_all("first", ["PIN", route_of(small_share)])
    match last_words {
      some((request, reply)) => expect send("first", request) == reply
      none => wait(301s)
    }

    send_all("second", ["PIN"])
    expect send("second", route_of(small_share)) == "OK 1 12"
  })
}

test "with no room for routes, one that has no pin or would be a ninth cursor is told so" {
  with_limits(waypoints: small_share, () => {
    send_all("first", ["PIN", route_of(small_share)])
    for _ in 2..=8 { send_all("first", [open_seven]) }

    expect send("second", route_of(201)) == "ERR no_pin"
    expect send("first", route_of(201)) == "ERR too_many_cursors"
  })
}

test "a server that has filled past its ceilings can still be read along a long route" {
  with_server(() => {
    waypoints = List.filled_by(3000, i => "0,0@{hours.format(i)}")
    open = "ROUTE temp {waypoints.join(" ")}"
    runtime.simulate_memory_shortage(true)
    expect send("reader", "PIN") == "OK 0"
    expect send("reader", open) == "OK 1 3000"
  })
}

// Returns the first 190 KB of a route's line, and the rest.
fn long_route_in_two() -> (Text, Text) {
  line = "ROUTE t {List.filled_by(11_000, i => "{i % 90},0@{hours.format(i)}").join(" ")}"
  (line[..190_000], line[190_000..])
}

fn with_full_server(producers: [Str], scenario: fn()) {
  with_server(() => {
    for producer in producers {
      sign_in(producer)
      send_all(producer, ["PIN"])
    }

    runtime.simulate_memory_shortage(true)
    scenario()
  })
}

test "on a full server, a route that waits behind a stalled one still has its time to arrive" {
  (first_part, rest) = long_route_in_two()
  with_full_server(["stalled", "waiting", "short"], () => {
    start_line("stalled", first_part)
    start_line("waiting", first_part)
    expect send("short", route_of(200).replace(" ", " ".repeat(900))) == "OK 1 5"
    wait(3m)
    expect send("waiting", rest) == "OK 1 11000"
    expect send("waiting", "FETCH 1 2").ends_with("1970-01-01T01Z 1,0 t=gap:no_field")
    expect write_bytes("stalled", " ", 1s).is_closed()
  })
}

test "a stalled route that's already too long for the share keeps nobody waiting" {
  with_limits(waypoints: small_share, () => {
    for producer in ["stalled", "next"] {
      sign_in(producer)
      send_all(producer, ["PIN"])
    }

    runtime.simulate_memory_shortage(true)
    start_line("stalled", route_of(1200).replace(" ", " ".repeat(200)))
    expect send("next", route_of(small_share).replace(" ", " ".repeat(200))) == "OK 1 12"
  })
}
