// Who is served when there are more clients than connections.
import tasks
import server/scenarios { close, wait, write_bytes }
import /src/main { with_limits }
import ./clients { send, sign_in, token_of }

with scenarios

// A connection's first request, and its reply if there's room for it.
table Greeting | reply: Str            | stays: Bool {
  token        | "OK ann"              | true
  wrong_token  | "ERR bad_token"       | false
  no_token     | "ERR bad_arguments"   | true
  pin          | "OK 0"                | true
  unsigned     | "ERR not_signed_in"   | true
  unknown      | "ERR unknown_command" | false
  long         | "ERR too_long"        | false
}

fn Greeting.request(self) -> Text {
  match self {
    :token => "AUTH {token_of("ann")}"
    :wrong_token => "AUTH guess"
    :no_token => "AUTH"
    :pin => "PIN"
    :unsigned => "LOADS"
    :unknown => "HELLO"
    :long => "ROUTE{" 1".repeat(40_000)}"
  }
}

type ServerSize = Int where 1 <= it <= 20
type Headcount = Int where 1 <= it <= 9

type Movement =
  | arrive(Greeting, Headcount)
  | stay_silent(Headcount)
  | reader_signs_in
  | reader_leaves
  | reader_is_sent_away(is_too_long: Bool)
  | producer_leaves

type Movements = List<Movement> where it.size <= 12

// The connections that have been served, and are still open.
data Crowd { size: Int, readers: List<Text> = [], producers: List<Text> = [], arrivals: Int = 0 }

fn Crowd.new_connection(edit self) -> Text {
  @arrivals += 1
  "client {@arrivals}"
}

fn Crowd.has_room_for(self, greeting: Greeting) -> Bool {
  kept = if @size < 16 { (@size + 1) / 2 } else { 8 }
  @readers.size + @producers.size < @size
    and (greeting is :token | :wrong_token or @readers.size + kept < @size)
}

fn Crowd.arrive(edit self, greeting: Greeting) {
  connection = @new_connection()
  has_room = @has_room_for(greeting)
  reply = write_bytes(connection, "{greeting.request()}\n", 1s)
  expect reply.bytes().utf8_lossy() == "{if has_room { greeting.reply } else { "ERR busy" }}\n"
  expect reply.is_closed() == not (has_room and greeting.stays)
  if reply.is_closed() { return }
  if greeting is :token { @producers.push(connection) } else { @readers.push(connection) }
}

fn Crowd.move(edit self, movement: Movement) {
  match movement {
    :arrive(greeting, count) => for _ in 0..count { @arrive(greeting) }

    // After ten seconds these mustn't be in anyone's way, so the model doesn't count them.
    :stay_silent(count) => {
      for _ in 0..count { _ = write_bytes(@new_connection(), "", 1ms) }

      wait(9s)
    }
    :reader_signs_in => {
      connection = @readers.pop() else return
      sign_in(connection)
      @producers.push(connection)
    }
    :reader_leaves => close(@readers.pop() else return)
    :reader_is_sent_away(is_too_long) => {
      greeting: Greeting = if is_too_long { :long } else { :unknown }
      expect send(@readers.pop() else return, greeting.request()) == greeting.reply
    }
    :producer_leaves => close(@producers.pop() else return)
  }
}

test "whoever comes and goes, producers have their connections, and nobody who's served is cut off" (
  size: ServerSize,
  movements: Movements,
) {
  with_limits(connections: size, () => {
    var crowd = Crowd { size }
    for _ in 0..size { crowd.arrive(:pin) }

    for movement in movements { crowd.move(movement) }

    for greeting in [Greeting.pin, :token] {
      while crowd.has_room_for(greeting) { crowd.arrive(greeting) }
      crowd.arrive(greeting)
    }

    for connection in crowd.readers + crowd.producers { expect send(connection, "UNPIN") == "OK" }
  })
}

test "of readers who arrive together, only as many as there are seats are served" {
  with_limits(connections: 6, () => {
    replies = simulate(only: [], () => tasks.map_index(6, i => {
      send("client {i}", if i == 0 { "AUTH {token_of("ann")}" } else { "UNPIN" })
    }))

    expect replies.sorted() == ["ERR busy", "ERR busy", "OK", "OK", "OK", "OK ann"]
  })
}

test "a reader who is partway through a request isn't cut off to make room" {
  with_limits(connections: 2, () => {
    expect send("reader", "PIN") == "OK 0"
    sign_in("ann")
    _ = write_bytes("reader", "POINT temp", 1m)
    expect send("bo", "AUTH {token_of("bo")}") == "ERR busy"
    expect send("reader", " 0,0 2027-01-07T00Z") == "OK 1 1"
  })
}

test "a reader who is closed for being idle leaves its seat for another" {
  with_limits(connections: 2, () => {
    expect send("idle reader", "PIN") == "OK 0"
    expect send("early reader", "PIN") == "ERR busy"
    wait(301s)
    expect send("late reader", "PIN") == "OK 0"
  })
}
