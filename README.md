# Stitched Forecast Cursors

A weather agency has short, detailed forecasts and longer, coarser ones, and they overlap. This server stitches them into one hourly timeline for a place or a timed route, and every value names the forecast that it came from.

One forecast from one model is called a *run*. A *producer* loads a run piece by piece, and nobody sees it until it's complete and committed. A *reader* pins the committed runs, so that they can't change while it reads, and then fetches a timeline a few rows at a time. Both talk to the server in lines of text, over TCP.

## Try it

Run this in bash, from the project's folder. It starts a server, loads two runs of rainfall, and reads four hours at one place.

```bash
stet build
token=$(od -An -N16 -tx1 /dev/urandom | tr -d ' ')
TOKENS=agency:$token tmp/main --listen 127.0.0.1:9000 --data data &
sleep 1

exec 3<> /dev/tcp/127.0.0.1/9000
fine=fine@2027-01-07T06Z coarse=coarse@2027-01-07T00Z
cat >&3 <<END
AUTH $token
BEGIN $fine lat=50..51 lon=0..1 hours=0..1 fields=rain
PUT $fine rain 0 0 0 0 0
PUT $fine rain 1 1 1 3 3
COMMIT $fine
BEGIN $coarse lat=48..52/4 lon=0..4/4 hours=6..9/3 fields=rain
PUT $coarse rain 6 40 40 40 40
PUT $coarse rain 9 41 41 41 41
COMMIT $coarse
PIN
POINT rain 50.5,0.25 2027-01-07T07Z..2027-01-07T10Z
FETCH 1 24
END
head -n 18 <&3 | tail -n 5
kill $!
```

The detailed run gives the first hour, the coarse one takes over, and then both have ended:

```
OK 4 done
2027-01-07T07Z 50.5,0.25 rain=2:fine@2027-01-07T06Z+0..1
2027-01-07T08Z 50.5,0.25 rain=0.334:coarse@2027-01-07T00Z+6..9
2027-01-07T09Z 50.5,0.25 rain=0.333:coarse@2027-01-07T00Z+6..9
2027-01-07T10Z 50.5,0.25 rain=gap:no_hour
```

## Requests and replies

A request is one line of words. The reply is `OK …` or `ERR word`, and a listing is `OK n` followed by n lines. A rejected request changes nothing, and src/rejection.stet lists the words that it can get.

Times are in UTC, as in `2027-01-07T06Z`. A run is named by its model and its time of issue, as in `fine@2027-01-07T06Z`, and its own hours count from that time. A place is a latitude and a longitude, as in `51.5,-0.1`.

## Loading a run

A producer signs in, and declares the run's grid, hours and fields with `BEGIN`. It then sends one *piece*, which is a whole grid of values, for each field at each hour. When they're all there, it commits the run.

| Request | Reply | What it does |
|-|-|-|
| `AUTH token` | `OK name` | Signs in, which the other requests here need. |
| `BEGIN run lat=50..52/0.5 lon=-2..1/0.5 hours=0..48,51..120/3 fields=temp,rain` | `OK pieces` | Declares a run. A range is `first..last/step`, and its step is 1 by default. To cross the date line, write `lon=170..190`. |
| `PUT run field hour value…` | `OK` | Saves or replaces a piece: the whole grid, in rows from south to north, each from west to east. |
| `MISSING run` | a listing of `field hour` | Lists the pieces that are still to come. |
| `COMMIT run` | `OK` | Makes a complete run visible, and final. |
| `ABORT run` | `OK` | Removes a run unless it's committed. |
| `DROP run` | `OK` | Removes a run, even if it's committed. |
| `LOADS` | a listing of `run open` or `run committed` | Lists this producer's runs. |

The field named `rain` holds running totals, which can't fall or be negative. Every other field is interpolated as a plain number, so send the wind as its eastward and northward components, `u` and `v`, and not as a direction. The server knows no units, so producers have to agree on them.

An open run outlasts its connection and a restart, so pieces can come in any order, over hours and over [several connections](#pieces-that-arrive-late). A write that gets `not_saved` or `maybe_saved` is safe to send again. A run stays on the server until its producer removes it.

## Reading a timeline

A reader needs no token. It sends `PIN`, opens a *cursor* with `POINT` or `ROUTE`, and then sends `FETCH` with the cursor's number until the reply says `done`.

| Request | Reply | What it does |
|-|-|-|
| `PIN` | a listing of runs, preferred first | Fixes the runs that this connection reads, whatever producers do later. |
| `POINT temp,rain 51.5,-0.1 2027-01-07T06Z..2027-01-08T06Z` | `OK cursor hours` | Opens a cursor on those hours at one place. Both ends are included. |
| `ROUTE temp,rain 50,0@2027-01-07T06:30Z 51,1@2027-01-07T08Z…` | `OK cursor hours` | Opens a cursor on the whole hours that enclose the trip, each at the place reached by then. |
| `FETCH cursor count` | `OK n more` or `OK n done`, and n rows | Gives up to `count` rows, and 240 at most. `done` closes the cursor. |
| `CLOSE cursor` | `OK` | Closes a cursor early. |
| `USE ukv+0..36 glob` | a listing of runs | [Chooses among the pinned runs](#choosing-runs), for cursors that are opened later. |
| `UNPIN` | `OK` | Ends the pin and its cursors. Another `PIN` ends them too. |

A pin lasts for 15 minutes at most. An idle reader's pin lasts only five, since the server closes a connection that has been idle for five minutes.

A row has an hour, a place, and one of these cells for each field:

| Cell | Meaning |
|-|-|
| `temp=4.5:run+2` | The value is from that run's hour 2, interpolated between the four grid points around the place. |
| `temp=4.5:run+6..9` | It's also interpolated between that run's hours 6 and 9. |
| `rain=0.5:run+6..9` | This much fell there in the hour just ended. It's an even share of the rise in that run's total from hour 6 to hour 9. |
| `temp=gap:no_field` | No pinned run has the field. |
| `temp=gap:no_area` | None of those that have it reach the place. |
| `temp=gap:no_hour` | Some do, but not at this hour. |
| `temp=gap:not_chosen` | Some pinned run could give the value, but the cursor's choice allows none that can. |

Unless the reader chooses otherwise, each value comes from the run with the smallest grid cells that can give it. Ties go to the latest issue, and then to the first model name. So an old detailed run beats a new coarse one until it ends or is dropped. A run is picked for each value, and not for a whole row: if the detailed run has no wind, the wind comes from a coarser one.

## Choosing runs

When the detailed model's feed is late, its two-day-old run is still preferred. Say that a producer has loaded these two runs on a new server. The old `ukv` run says that it's dry, while today's global run says 2 mm an hour.

```
BEGIN ukv@2027-01-05T00Z lat=50..51 lon=0..1 hours=48,54 fields=rain
PUT ukv@2027-01-05T00Z rain 48 3 3 3 3
PUT ukv@2027-01-05T00Z rain 54 3 3 3 3
COMMIT ukv@2027-01-05T00Z
BEGIN glob@2027-01-07T00Z lat=48..52/4 lon=0..4/4 hours=0,3 fields=rain
PUT glob@2027-01-07T00Z rain 0 0 0 0 0
PUT glob@2027-01-07T00Z rain 3 6 6 6 6
COMMIT glob@2027-01-07T00Z
```

With `USE`, the reader takes only the first 36 hours of each `ukv` run, and then falls back on `glob`. Its requests are marked with `>`:

```
> PIN
OK 2
ukv@2027-01-05T00Z
glob@2027-01-07T00Z
> POINT rain 50,0 2027-01-07T02Z
OK 1 1
> FETCH 1 1
OK 1 done
2027-01-07T02Z 50,0 rain=0:ukv@2027-01-05T00Z+48..54
> USE ukv+0..36 glob
OK 2
ukv@2027-01-05T00Z
glob@2027-01-07T00Z
> POINT rain 50,0 2027-01-07T02Z
OK 2 1
> FETCH 2 1
OK 1 done
2027-01-07T02Z 50,0 rain=2:glob@2027-01-07T00Z+0..3
```

`USE` takes up to 16 of these words, in any order. A name that matches no pinned run isn't an error, so the same choice can be sent every day.

| Word | Meaning |
|-|-|
| `ukv`, `ukv@2027-01-07T00Z` or `*` | A *term*, which matches a model's runs, one run or every run. With no term, `*` is meant, so `USE` alone undoes a choice. |
| `ukv+3..36` | Any term may end in a *window* of the run's own hours. Both ends are included, from 0 to 9999. |
| `-ukv` or `-ukv@2027-01-07T00Z` | Leaves those runs out of every term. |
| `asof=2027-01-07T06Z` | Leaves out every run issued after that hour. It may come once. |

The reply lists the runs that a term matches and that aren't left out, whatever the windows. They come term by term, in `PIN`'s order within a term, and once each. A malformed choice gets `bad_choice`, even with no pin.

For each value, the terms are tried from left to right, and each term's runs in `PIN`'s order. It comes from the first run that can give it and whose own hour, at that row, is in the term's window. The value is what that run would give if it were pinned alone, so interpolation and rain may draw on its hours outside the window. A gap's reason is judged over all of the pinned runs.

A cursor keeps the choice that it was opened with, so one reader can compare models side by side. Each `USE` replaces the whole choice. It doesn't renew the pin or see anything since it, and a new `PIN` starts with `*`.

## The wind's speed

A `POINT` or a `ROUTE` can ask for `wind_speed` as any one of its 32 fields, with or without `u` and `v`. It's the square root of u² + v², to the nearest thousandth, and may be above 1,000,000. In this run, the wind reverses in two hours:

```
BEGIN ukv@2027-01-07T00Z lat=50 lon=0 hours=0,2 fields=u,v
PUT ukv@2027-01-07T00Z u 0 3
PUT ukv@2027-01-07T00Z v 0 4
PUT ukv@2027-01-07T00Z u 2 -3
PUT ukv@2027-01-07T00Z v 2 -4
COMMIT ukv@2027-01-07T00Z
```

The components are first interpolated to the row's place and hour, and rounded. So on a server that has just this run, the wind passes through a calm:

```
> PIN
OK 1
ukv@2027-01-07T00Z
> POINT u,v,wind_speed 50,0 2027-01-07T00Z..2027-01-07T02Z
OK 1 3
> FETCH 1 3
OK 3 done
2027-01-07T00Z 50,0 u=3:ukv@2027-01-07T00Z+0 v=4:ukv@2027-01-07T00Z+0 wind_speed=5:ukv@2027-01-07T00Z+0
2027-01-07T01Z 50,0 u=0:ukv@2027-01-07T00Z+0..2 v=0:ukv@2027-01-07T00Z+0..2 wind_speed=0:ukv@2027-01-07T00Z+0..2
2027-01-07T02Z 50,0 u=-3:ukv@2027-01-07T00Z+2 v=-4:ukv@2027-01-07T00Z+2 wind_speed=5:ukv@2027-01-07T00Z+2
```

Both components come from the run that the cell names, which is picked like any other value's. A run with only one of them doesn't have the field, so a row's `u` or `v` may name a different run from its speed. A run that declares a field named `wind_speed` gives its own values, even if it has `u` and `v` too. It isn't preferred for that.

## Running a server

`--listen` gives the server's address. There's no TLS, so keep it on a network that you trust.

### Producers and their models

`TOKENS` lists the producers, as `name:token` pairs with commas between them. A run belongs to the name, and not to the token. So **renaming a producer in `TOKENS` strands its runs** until the old name is back. Readers still get them, but nobody can finish or remove them, or begin another run of their models.

A model's name belongs to a producer while it has any run of that model, open or committed, and is free once the last is aborted or dropped. Until then, a `BEGIN` from a producer who has none gets `not_yours`.

### Saved runs

Runs are saved in the folder that `--data` names, which is `data` by default. Whatever the server has confirmed survives a crash.

**Take care if you copy that folder by hand.** After a crash, a server whose saved log has been cut short starts without the lost runs, and only a line in its own output says so. After a clean stop, it refuses to start on such a log. So stop the server with SIGTERM before you copy the folder.

Runs are also held in memory until they're dropped and their pins have ended. They take 4 to 5 bytes a value, and about 150 bytes a piece. `STET_MEMORY` is the limit, which is the container's or the machine's memory by default. Give it at least `512M` for the largest runs. The server won't start if its runs need over 75% of the limit, so drop some before you lower it.

### Limits

The server holds up to 500 runs, each with up to 32 fields, 512 hours (none past hour 9,999) and 2 million grid points. A pin can have 8 open cursors. A line can have 64 KiB, or 32 MiB after `AUTH`.

Names have up to 32 of `a-z`, `0-9` and `_`. Degrees have up to six decimal places, so a 1/12° grid has to be regridded. Values have up to three, and lie within ±1,000,000.

### Connections

The server closes a connection after five idle minutes, and after it answers `unknown_command`, `bad_token`, `try_later` or `too_long`.

The server has a connection for each 4 MB of `STET_MEMORY`, as far as its limit on open files allows. Eight are kept for producers, or half if there are under sixteen, and producers may also take any other that's free. A connection is a producer's once it has sent a valid `AUTH`. While readers have all of their share, a first request other than `AUTH` gets `ERR busy`, and the connection is closed. Nobody who has been served is cut off to make room, but a connection that has sent nothing for five seconds is, and sooner if there are several.

A flood of new connections, or requests that are stalled on purpose, may still delay a producer, who gets `ERR busy` and should try again. With only two or three connections free, a new silent one each second is enough. On a crowded server, one public address can have only half of the connections, so producers shouldn't share one with readers.

## Pieces that arrive late

This matters to a producer who loads a run over several connections, or reconnects with a `PUT` unanswered.

A `PUT` dates from when the server starts to read its line. It gets `stale` if its run was begun after that, or if a later `PUT` for the same piece has been saved, unless it's refused for another reason. Nothing changes, and the connection stays open. Repeating an open run's `BEGIN` doesn't count as beginning it, and requests on one connection never make each other stale.

The server can't tell a piece that's still on its way, or is queued behind another request on its connection, from a new one. So wait for each `PUT`'s reply before you send the next, and have the replies on all of your connections before you abort a run or correct a piece. If a loader died with requests unanswered, give them time to land before you begin that name again, or send every piece of the new run, whatever `MISSING` says. After `stale`, only send the piece again if it's still the one that you want.

## When memory is short

Each use of memory has a ceiling, which is a share of `STET_MEMORY` less 14 MiB (or two fifths of a limit under `35M`). Above them there's room to remove any run and to serve every connection's fetches, so `ABORT`, `DROP` and `FETCH` may wait their turn, but aren't refused for lack of room. After each of these replies, nothing has changed and the connection stays open.

| Request | Gets | When | What to do |
|-|-|-|-|
| `PUT` | `full` | Runs take 66%, or this line's work wouldn't fit beside them in 68%. That's counted as 18 times the line's size, and 72 MB at most. | Drop a run. Its memory is free within a second or so, once its pins have ended. |
| `PUT` | `busy` | It would fit in 68%, but for other producers' lines. | Send it again. A stalled line keeps its room for up to two minutes. |
| `BEGIN`, `COMMIT` | `not_saved` | Runs take 68%. | Drop a run. |
| `ROUTE` with over 200 waypoints | `busy` | It wouldn't fit in the routes' share beside the open ones, even if the server has no runs. | Close a cursor, try again later, or ask for the route in parts. |

Any line of over 64 KiB counts as a `PUT`'s does, unless it's a well-formed `POINT` or `ROUTE`. So `512M` takes about 335 MB of runs, and the largest piece while they take under 275 MB. `64M` takes about 28 MB.

**Routes of over 200 waypoints share one waypoint for each 1,600 bytes of `STET_MEMORY`,** rounded down, on signed-in connections too. At `512M` that's 335,544 waypoints, or 101 routes of 3,300. Such a route takes room for all of its waypoints until its cursor ends, however it ends. Runs and pieces never use the share, and open routes never use their room. A `POINT` or a shorter route is never refused for lack of room, and `no_pin` and `too_many_cursors` come before `busy`.

A route that's still arriving takes none of the share. If its line has over 64 KiB, which needs `AUTH`, it counts among producers' lines until it has arrived, at 16 bytes a waypoint and 1% of the limit at most. When that doesn't fit, as on a full server, such routes take turns at room that's kept for them. So one may wait up to two minutes for each stalled one ahead of it.

**Short memory can still reset a client** in these cases. The runtime stops a request that needs much memory once about 75% is in use, and its connection is reset with no reply.
- **The runs are above the ceilings,** because an earlier version accepted them or the limit was lowered. They still open if they take under 75%, but a large `DROP` or `ABORT`, or a crowd's fetches, may be reset. Start the server once with a limit that's `64M` higher, and drop some.
- **Most connections hold all that they can at once, on a nearly full server.** The ceilings leave about 150 KB for each, which covers its largest `FETCH` reply. One that also has 64 KiB of requests queued holds up to three times that, and a producer's that leaves the longest `MISSING` unread holds over 1 MB.
- **The machine or the container runs out first,** since `STET_MEMORY` doesn't count other programs or the system's buffers for sockets.

## What's proved, and what's only tested

A proof covers every run and every request that there could be, while a test only tries some of them. These things are proved:
- You never see half of a run. It appears only once all of its fields and hours are there and its producer has committed it, and it never changes after that.
- Each hour that you ask for comes once, in order, with a value or the reason for its gap.
- Each value comes from the run that it names, and that's the most preferred of the runs that you allow and that could give it.
- An hour's rain comes from one run's totals at one place. It's never the difference between two runs, and it's never negative.
- Once you've pinned the runs, nothing that a producer does changes your timeline.

Other things are only tested. They include reading the text of a request and writing that of a reply, keeping confirmed runs through a crash, and coping with crowds and short memory.

The rest of this page gives the detail.

### Proved

**Loading.** Even a valid write can be refused if the server is busy, is short of memory or has a failing disk.
- A saved piece is the last one that was accepted for its run, field and hour, and is removed with its run.
- A piece is never saved in a run that was begun after its date, or over a piece with a later date, and only such a piece gets `stale`. That its date is when the server started to read it, and a run's is when it was begun, is only tested (a model of three connections in src/scenes/late_pieces.tests, and test/late_piece.py).
- A run is visible to `PIN` from its commit until it's dropped, and at no other time.
- A visible run has the saved value for every declared field, hour and grid point, and its rain totals never fall.
- A committed run never changes. No producer can change or remove any part of another's run, and a connection writes only as the owner of a token that it has sent.
- While a producer has a run of a model, no producer who has none can get one. That's exactly when a new run's `BEGIN` gets `not_yours`, even if the server already has 500 runs.
- The only change that a request makes is the one that it asks for, and it gets `OK` only once the store has said that it's saved. A run has the declaration that it was begun with, and is gone after `ABORT` or `DROP`.
- No part of a line that was refused for lack of room is carried out.
- If the server is too busy to read a `PUT`'s values, the answer is `busy` and never `bad_value`, and nothing changes. Telling good values from malformed ones is only tested.
- A `BEGIN`, `PUT`, `ABORT` or `DROP` is accepted exactly when it's valid. An owner's `COMMIT` is refused only if a piece is missing, or if a rain total is negative or falls.

**Values.** A run *covers* a cell if it could give that field at that place and hour.
- Each value is worked out from the one run that it names, and is the same whatever the choice and the other runs. The cursor's choice allows that run at that hour, and no run that it puts earlier covers the cell. With no choice, the order is `PIN`'s.
- There's a gap exactly when no run that the choice allows covers the cell. It's `not_chosen` exactly when another pinned run does, and otherwise its reason is the true one for all of the pinned runs.
- At one of a run's own hours, a declared field's value at a place comes from the grid points around it, across a global grid's seam too. It's within 0.001 of exact bilinear interpolation, and is never above its highest corner or below its lowest.
- Between a run's hours, a declared field's value is the nearest thousandth to the line between its rounded values at the two neighboring hours that the cell names.
- An hour's rain is an even share, in whole thousandths, of the rise in that run's total, at the row's place, between the two neighboring hours that it names, even at a window's edge. It's never negative, and at one place a step's shares add up to exactly that rise.
- A run has `wind_speed` exactly when it declares it, or both `u` and `v`. If it declares it, it gives its own values. Otherwise the speed is never negative, and is the nearest thousandth to the square root of u² + v², where both are that run's, interpolated to the row's place and hour, and rounded. Working it out can't overflow.
- Asking for `wind_speed`, or any other field, changes no other cell in a row.
- On a route, a row's place has covered the same share of its leg as the time has, to a millionth of a degree.

**Reading**
- A cursor is opened for the fields, places and hours in its request, with the connection's choice at that time. Its rows follow that choice, whatever is chosen later.
- `USE` replaces the choice with the one in its request, and leaves the pin's runs, its end and its cursors alone. `PIN` starts with `*`. No other request changes a pin's choice, and nor does a `USE` that's rejected.
- `FETCH` gives each requested hour once and in order, with a value or a gap for each field, whatever the sizes of the fetches. It says `done` exactly at the last hour. A fetch that's rejected loses no hours, and no fetch moves another cursor.
- `PIN` takes just the visible runs. No other request of a reader's looks at the store, and nothing but another `PIN` changes the runs that a connection's rows come from.

**Connections**
- Readers have a *seat* for each of the server's connections, less those kept for producers. No more than that are ever taken, and a seat is only refused when they all are.
- A line is given more room exactly when all that's held for lines would still fit. Working out how much it needs, and how much there is, is only tested.
- The routes' share never changes size, and gives a route room exactly when all that it has given out would still fit. No route opens without that, and giving it neither takes nor looks at the room for loading. A route only gets `busy` if the share refused it, and its reader has a pin and a cursor to spare. The share's size, which waypoints count, and that an ended cursor's room is given back, are only tested.
- A connection stays open after a request only if it's a producer's or has a seat.
- Once a client has been served, the only rejections that close its connection are `unknown_command`, `bad_token` and `try_later`, so `busy` for a `PUT` or a `FETCH` doesn't. A line that's too long, or a client that's idle or too slow, still ends it.

**Where the proofs stop.** They begin with a parsed request, and end with the rows before they're packed and written as text. They cover one request at a time. Of the loop that reads a connection's lines and sends the replies, they only say what can end it. They say nothing of a request that panics. They take the libraries on trust, including the store and the check of a token. After a restart, the step that shows the committed runs again is proved, but it's only tested that the server takes it.

**No proof covers running out of memory.** What each request takes was measured, and that the ceilings leave enough room is only tested.

**Also checked at run time,** on every write, which is refused if it breaks one: a committed run never changes, a run is visible exactly while it's committed, a piece lasts no longer than its run, and a run keeps its producer and its declaration.

### Only tested

Parsing is only tested, including the order of a piece's values, which hours a request asks for and the words of a choice. So is the text of replies. Both are compared from end to end with a model in exact fractions (test/model.py), and with a model of two producers and a reader (src/scenes/model.tests).

Tests also check the following. The scripts in parentheses are in test/.
- A `POINT` or `ROUTE` of over 64 KiB, which is shortened as it arrives, reads as it would whole (src/long_queries.tests).
- The reply to `USE` names the chosen runs, once each. That the right ones are found, in order, is proved.
- The largest choices take at most twice as long to fetch as no choice (largest_choice.py).
- Confirmed writes survive crashes, power cuts and a full disk, and requests that race get consistent answers.
- `MISSING` and `LOADS` list the right things, a pin lasts its 15 minutes, and the limits on lines, connections and memory hold.
- A seat is given back when its reader leaves or signs in, and a producer really gets in past a crowd of idle readers or silent connections, with no reader cut off (crowd.py, and a model of a crowd in src/scenes/crowds.tests).
- A `PUT` or a `FETCH` whose work is cut short gets `busy`. These tests call the functions with an expired deadline, and don't go through a connection.
- A piece reads back from the disk as it was saved, and a server with full memory starts again (full_memory.py).
- A full server can be emptied (removal.py, removal_drawn.py and smallest.py), a crowd's fetches and routes reset nobody (fetching_crowd.py, loading_in_crowd.py, crowds_drawn.py and long_routes.py), and a line with no room gets an answer (full_piece.py and long_lines_drawn.py).
- A producer can load as much beside open routes as without them (loading_beside_routes.py), and the same routes open however full the server is (route_share.py, signed_in_routes.py and a model of three readers in src/scenes/long_routes.tests). routes_drawn.py tries both on servers of drawn sizes.
- A pin's memory is freed on time. slow/pin_memory.py takes 16 minutes, so it's run by hand.

**Not tested:** `try_later` and the limit on one address's connections, which only apply to a public address.
