// Handles one connection: it reads each line, carries out its request, and sends the reply.
import error
import net
import tasks
import server/auth_throttle
import server/config
import server/listener
import ./intake { Line }
import ./line_holds { LineHold, LineHolds }
import ./memory
import ./producing
import ./protocol
import ./readers { Reader }
import ./reading
import ./rejection { Rejection }
import ./replies { Reply }
import ./route_holds { RouteHold }
import ./seating { Seat, Seating }

pub const options: listener.Options = listener.Options {
  idle_timeout: 5m,
  request_read_timeout: 2m,
  shutdown_timeout: 4s,
  files_per_connection: 0,
  // This covers a reader's cursors and its largest reply. The listener gives connections only half
  // of the memory limit, so there's one for each 4 MB of it.
  memory_per_connection: 2 << 20,
}

type Session { producer: Text? = none, seat: Seat? = none, reader: Reader, route_hold: RouteHold }

pub fn handle_connection(edit connection: listener.Connection, tokens: config.Tokens) {
  // No other rejection costs a client its connection, and so its pin. That includes `busy`.
  claim if succeeds {
    Session.respond failed :unknown_command
      or Session.respond failed :bad_token
      or Session.respond failed :try_later
  }

  // Otherwise it only ends for lack of a seat, or because a read or a write has failed.
  claim if fails {
    Session.admit failed _ or wait_for_client failed _ or listener.Connection.send failed _
  }

  var session = Session { reader: Reader(), route_hold: RouteHold() }
  loop {
    connection.mark_idle()  // A shutdown doesn't wait for a connection that is between requests.
    line_hold = LineHold()  // It lasts as long as the line does.
    is_producer = session.producer is not none
    line = wait_for_client(
      edit session,
      () => intake.next_line(edit connection, is_producer, line_hold),
    ) catch :too_long {
      session.admit()  // With no room, even this request gets `busy`.
      fail listener.EndReason.too_long
    }

    // Only a connection that hasn't sent a request yet may be ended to make room for another.
    connection.evict_when_full = :never
    reply: Reply = session.respond(connection.socket, tokens, line) catch e {
      match e {
        Rejection(reason) => {
          if reason.ends_connection() { return connection.send("ERR {reason.name}\n") }
          :text("ERR {reason.name}")
        }
        error.Error(failure) => {
          Log.line("can't save a change: {failure}")
          :text(if failure.had_no_effect() { "ERR not_saved" } else { "ERR maybe_saved" })
        }
        listener.EndReason(reason) => fail reason
      }
    }

    drop(line)  // Its waypoints mustn't be kept while the client is slow to take the reply.
    drop(line_hold)
    session.release_ended_routes()
    wait_for_client(edit session, () => {
      reply.write(part => connection.send(part))
      connection.flush()  // The next request may have arrived already, and may wait for the disk.
    })
  }
}

// Ends the pin on time, however long the client takes, since it may be keeping dropped runs in
// memory.
fn wait_for_client<R>(edit session: Session, wait: fn() -> R fails listener.EndReason) -> R {
  ends = session.reader.pin_end() else return wait()
  tasks.cancel_when_with(edit session, wait, lent => {
    if tasks.sleep(ends - Clock.monotonic()) is not :woke { return }
    lent.reader.unpin()
    lent.release_ended_routes()
    _ = tasks.sleep(forever)  // Returning would cancel the wait.
  })
}

fn Session.respond(edit self, socket: net.Conn, tokens: config.Tokens, line: Line) -> Reply {
  // Not even a producer's request on the same connection changes what's pinned.
  claim @reader.keeps_runs_of(old @reader) or protocol.parse returned :consult(:pin)

  // A line that isn't a PIN or a well-formed USE leaves the choice as it was.
  claim @reader.keeps_choice_of(old @reader)
    or protocol.parse returned :consult(:pin)
    or protocol.parse returned :consult(:use(_))

  // What's carried out is the request on this line.
  claim before producing.respond(_, request, date) {
    line is :whole(bytes, line_date)
      and date == line_date
      and any protocol.parse(text) returned :produce(parsed) { text == bytes and parsed == request }
  }

  claim before reading.respond(_, request) {
    match line {
      :whole(bytes, _) => any protocol.parse(text) returned :consult(parsed) {
        text == bytes and parsed == request
      }
      :long_query(query) => request == :open(query.whole())
      :rejected(_) => false
    }
  }

  // No part of a line that was refused is carried out.
  claim if line is :rejected(_) {
    fails and producing.respond never called and reading.respond never called
  }

  // No route is opened until the share has given room for all of its waypoints.
  claim before reading.respond(_, request) {
    if request is :open(query) {
      Session.hold_route(waypoint_count: query.route.size) returned _
    }
  }

  // A connection acts as the owner of a token that it has sent, and as nobody else.
  claim before producing.respond(producer, _, _) { old @producer == producer }
  claim @producer == old @producer
    or any auth_throttle.verify_token_text(_, _, _) returned outcome {
      outcome is :valid(name) and @producer == name
    }

  // A connection is only left open if it's a producer's or has a seat.
  claim @is_admitted() or fails listener.EndReason.full or fails :bad_token or fails :try_later

  @reader.unpin_if_expired(Clock.monotonic())
  match line {
    :whole(bytes, date) => @carry_out(socket, tokens, bytes, date)
    :long_query(query) => {
      @admit()
      @hold_route(query.waypoint_count())
      reading.respond(edit @reader, :open(query.whole()))
    }
    :rejected(reason) => {
      @admit()
      fail reason
    }
  }
}

fn Session.carry_out(
  edit self,
  socket: net.Conn,
  tokens: config.Tokens,
  line: [u8],
  date: MonotonicTime,
) -> Reply {
  parsed_request = protocol.parse(line) catch rejection {
    @admit()
    fail rejection
  }

  if parsed_request is not :sign_in(_) { @admit() }
  match take parsed_request {
    :sign_in(token) => {
      name = token_owner(socket, tokens, token)
      @producer = name
      @seat = none
      memory.leave_address_share()
      :text("OK {name}")
    }
    :produce(request) => {
      producer = @producer else fail Rejection.not_signed_in
      :text(producing.respond(producer, request, date))
    }
    :consult(request) => {
      if request is :open(query) { @hold_route(query.route.size) }
      reading.respond(edit @reader, request)
    }
  }
}

// A cursor's route is kept for as long as its reader likes.
fn Session.hold_route(self, waypoint_count: Size) {
  // It takes none of the room for loading, and doesn't depend on how much of that is left.
  claim never uses LineHolds
  claim memory.room_under never called

  claim if succeeds {
    RouteHold.resize(
      size: @reader.counted_waypoints() + route_holds.counted(waypoint_count)
    ) returned true
  }

  // A reader is only told to try again if room is all that its route lacks.
  claim if fails :busy { @reader.may_open() and RouteHold.resize returned false }

  @reader.check_may_open()
  if not @route_hold.resize(@reader.counted_waypoints() + route_holds.counted(waypoint_count)) {
    fail Rejection.busy
  }
}

fn Session.release_ended_routes(self) { _ = @route_hold.resize(@reader.counted_waypoints()) }

fn Session.is_admitted(self) -> Bool { @producer is not none or @seat is not none }

// Unlike `Rejection.busy`, this failure closes the connection, which leaves it for a producer.
fn Session.admit(edit self) {
  claim if old @producer is not none or old @seat is not none { succeeds }

  if not @is_admitted() {
    @seat = Seating.take_seat() else fail listener.EndReason.full
  }
}

fn token_owner(socket: net.Conn, tokens: config.Tokens, token: Str) -> Text {
  match auth_throttle.verify_token_text(socket, token, tokens) {
    :valid(name) => name
    :invalid => fail Rejection.bad_token
    :try_later => fail Rejection.try_later
  }
}

pub fn send_goodbye(socket: net.Conn, reason: listener.EndReason) {
  match reason {
    :full => _ = Net.write(socket, "ERR busy\n")
    :too_long => _ = Net.write(socket, "ERR too_long\n")
    :draining | :idle | :stopped(_) | :closed | :aborted => {}
  }
}
