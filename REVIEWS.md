# Reviews

## 2027-01-07, at a374067

I found three bugs, all when memory is short. I found no wrong value, and no confirmed write was lost in a crash.

**Tried**
- 166,690 cells against a new model in exact fractions, with poles, seams, ties, the first and last years, the largest values, routes, choices, rain and `wind_speed`.
- Odd numbers, times and spacing, lines at their limits, a `PUT` cut off in mid-number, a stranger, another producer's run, and repeats.
- Thirty kills and stops while four producers loaded and dropped runs. Restarts with full memory, for pieces of 1 to 2 million points. A 4 GB run of rain.
- A log that's cut short, altered, removed or reached through a link, a folder replaced while in use, and two servers on one folder.
- Crowds of readers making the slowest and the largest fetches, with and without a producer.

### Bugs

Each starts from a new server with `STET_MEMORY=512M`, which README.md says is enough for the largest runs. They share these parts:
- A *filler* is a committed 4 MB run, with `lat=0..9.9/0.1 lon=0..9.9/0.1 hours=0..99 fields=t`.
- The *wide run* is committed with `lat=0 lon=0 hours=0,9999` and 32 fields. It's issued at 2027-01-07T00Z, its model's and fields' names have 32 characters, and every value is `-999999.999`.
- A *reader* sends `PIN`, and a `POINT` for those 32 fields at `0,0` over `2027-01-07T00Z..2027-12-07T00Z`. Then all the readers at once send `FETCH 1 240` three times, each waiting 0.3 s before it reads a reply. That's about 850 KB.
- The *large run* is begun with `lat=0..9.99/0.01 lon=0..19.99/0.01 hours=0..7 fields=t`, so a piece has 2 million values.

**1. Readers of a plain `POINT` are cut off and lose their pins, on a server that isn't full.**
- Input: the wide run, 64 fillers (half of the memory), and 119 readers. No producer is active.
- Right answer: each reader gets its rows, or `ERR busy` and keeps its cursor. README.md says that nobody who has been served is cut off to make room, and only warns of very long routes on a full server. With 64 fillers, the largest piece is still accepted.
- What happened: 24 readers were cut off with no `ERR`, in each of three tries. The log has `task stopped: Memory`. With full memory, 20 of just 60 readers were. So were 46 to 49 of 119 with 60 fillers, when each had eight routes of 3,300 waypoints.
- It depends on how many replies are under way together. I didn't see it with four fields, or in one try with 500 readers at `2G`.

**2. Readers can make a lone producer's `PUT` fail with a reset, though there's room for the piece.**
- Input: the wide run, 60 fillers and 60 readers. As they start to fetch, one producer sends one piece of the large run, with every value `-999999.999`.
- Right answer: `OK`, which it gets with no readers or with idle ones, or at worst `ERR busy`. Rule 10 in NOTES.md says that a producer can load a run however many readers are connected. NOTES.md only allows a reset for several of the largest pieces at once.
- What happened: the producer was reset with no reply, in three tries of three. With 119 readers it was in six of six, and in three of three with only 50 fillers. The piece was accepted when it was sent again after the readers had finished.

**3. On a full server, a large `PUT` gets a reset in place of `ERR full`.**
- Input: begin the large run. Then send pieces of 10,000 values to another run until one gets `ERR full`, which takes about 9,100. With no other request under way, send one piece of the large run, with every value `273.15`.
- Right answer: `ERR full`. NOTES.md says that a `PUT` that has no room gets `full`, and the same piece does get it when every value is `0`.
- What happened: the connection was reset with no reply, five times of five. A producer who sends the piece again after a reset, as NOTES.md advises, never learns that it has to drop a run. At `2G` it got `ERR full`.

### For the owner to decide

I saw each of these. All but the last are in README.md or NOTES.md, and could still hurt a user.
- **A marker for "unknown" becomes a believable value.** With `temp` of `10` and `-9999` a degree apart, a place 0.01° from the first gets `temp=-90.09`. Should a piece be able to mark a point as unknown?
- **A model's name is free as soon as its last run is dropped.** Ann dropped `ukv@2027-01-07T00Z`, and Bob committed other values under that very name. Readers can't tell, and Ann's next `ukv` run got `not_yours`. Should names be given to producers for good?
- **One producer can shut out the rest.** Bob's empty open runs took the rest of the 500, and Ann's `BEGIN` got `full`. They never expire, and only Bob can remove them.
- **Any reader can hold up loading for 15 minutes.** With one pin open on a full server, a `PUT` still got `full` after the runs that filled it were dropped, until the `UNPIN`.
- **A row's wind can disagree with itself.** Where the preferred run has only `u`, a row had `u=30`, `v=4` and `wind_speed=5`. A producer's own `wind_speed=-5` is passed on too.
- **An idle reader's pin lasts five minutes, and not 15,** since its connection is then closed. Only NOTES.md says so.
- **A log that's cut short after a crash loses runs with only a line in the server's log.** After a kill, I cut the log in half, and the server started with 4 of its 10 runs. After a clean stop it refuses to start. This is the store's way, and matters if the folder is ever copied by hand.

## 2027-01-07, at 88f3aee

I found two more bugs. The first gives readers wrong values with no warning. The code hasn't changed since the review above, and I didn't try its three bugs again.

**Tried**
- A producer who goes away with a `PUT` unanswered and carries on over a new connection, for grids of 1 to 2 million points. Four corrections racing a commit, 300 times.
- Servers from `96M` to `512M` filled with up to 3 million tiny pieces, and then commits, restarts and drops.
- 120 rounds of dropping the oldest run and loading a new one near the memory limit, with 24 kills and stops, checking a value from every piece after each round.
- Dropping 37 of 40 runs, and then lowering the limit from `4G` to `512M`.
- A disk that refuses writes and then recovers, by a limit on a file's size. I didn't try one that's really full.
- A pin that ends in the middle of a `FETCH`'s line or a `PUT`'s, after 15 real minutes.
- 2,000 requests sent at once by a client that then closes its sending side, a second `AUTH` as another producer, and README.md's first example.
- Grids that have one meridian twice, that nearly go around the globe, or that are a single ring at the pole.
- A producer beside 50 readers making the slowest fetches, with memory to spare. Its `PUT` of a million values took 0.2 s at most.

### Bugs

**1. A piece from a closed connection can land in a later run of the same name, or undo a confirmed correction.**

Start a new server with `STET_MEMORY=2G`. RUN is `m@2027-01-07T00Z`. On one connection, Ann sends `BEGIN RUN lat=0..9.99/0.01 lon=0..19.99/0.01 hours=0 fields=t`. She sends all of `PUT RUN t 0` with 2 million values of `-999999.999`, and closes the connection without reading the reply, as a loader does when it's killed. She signs in on a new connection at once, and does one of these:

| She sends, and gets `OK` for | Right answer a second later | What happened, in 20 tries of 20 |
|-|-|-|
| `ABORT RUN`, and the same `BEGIN` | `COMMIT RUN` gets `ERR incomplete`, since she has sent this run no piece. | It got `OK`, and a reader got `t=-999999.999:RUN+0` at `0,0`. |
| `ABORT RUN`, and a `BEGIN` with `lat=50..59.99/0.01` | The same. | It got `OK`, and a reader got the aborted run's values at `50,0`, which is 50° north of the place that they were sent for. |
| `PUT RUN t 0` with 2 million values of `2` | After `COMMIT RUN`, a reader gets `t=2`. | The reader got `t=-999999.999`, so the confirmed correction was lost. |

- Why: rule 8 in NOTES.md says that my run holds just the pieces that I last sent for it, and none from an earlier run of that name. README.md invites a producer to carry on over another connection.
- Nothing warns her. In the first case `MISSING` listed `t 0` just after the new `BEGIN`, and nothing a second later.
- She has to come back quickly, within some tens of milliseconds on loopback. With values of `273.15`, the first case happened in 10 tries of 10 after a pause of 20 ms, and in none after 50 ms. With no pause, it happened in 6 of 10 on a global 0.25° grid. I only saw a correction lost when its line was shorter than the first one's.

**2. On a small server that's full, `DROP` and `ABORT` are reset, so the producer can't make room.**
- Input: start a new server with `STET_MEMORY=128M`. One producer begins `s0@2027-01-07T00Z`, `s1@…` and so on, each with `lat=0 lon=0 hours=0..511` and the 32 fields `f0` to `f31`. It sends each run's 16,384 pieces, with the value `1`, until one gets `ERR full` in the 49th run. Then it commits the 48 whole runs, of which 39 get `OK` and 9 get `ERR not_saved`. With no reader connected, it sends `DROP` for any run.
- Right answer: `OK`, and the run is gone. Dropping runs is the only way for a producer to free memory, and these are within README.md's limits. README.md only asks for `512M` for the largest runs, and these have one grid point.
- What happened: the connection was reset with no reply for each of the 49 runs, on two servers of two. The log has `task stopped: Memory`. It was the same 30 s later, with `ABORT` for the open runs, and after a restart. A `PUT` of one value still got `ERR full`. The runs could be dropped once the server was started with a higher limit.
- At `200M`, none of the 76 whole runs could be dropped. At `256M`, no run could until a restart. I didn't see it at `300M`, `384M` or `512M`, or when each run was committed before the next was begun.

### For the owner to decide

I saw each of these.
- **Runs can take far more memory than README.md's "4 to 5 bytes a value".** Runs of one grid point, such as a station's, took about 115 bytes a value, so `512M` was full at 3.2 million values.
- **Runs with large pieces can't fill README.md's 70%.** At `512M`, a piece of a million values got `ERR full` when the runs took 264 MB, which is about half.
- **A run can have all of its pieces accepted, and then have no room to commit.** At `512M`, 13 of 192 whole runs of one grid point got `ERR not_saved`. NOTES.md allows that, but README.md only says that it's safe to send again, and not that a run has to be dropped first.
- **Renaming a producer in `TOKENS` strands its runs.** With the same token under a new name, `LOADS` was empty, and `DROP` and the model's next `BEGIN` got `not_yours`. Readers still got the old run. Nothing tells the operator that the old name has to be put back.
- **Only a field named exactly `rain` is read as totals.** Totals of 0 and 6 sent as `precip` for hours 0 and 6 were given as 1, 2, 3 and so on, which a reader could take for hourly amounts. README.md names the one field, but a second kind of total, such as snow, has no way in.
