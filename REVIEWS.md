# Reviews

## 2027-01-07, at a374067

I found three bugs, all when memory is short. I found no wrong value, and no confirmed write was lost in a crash.

**Tried**
- 166,690 cells against a new model in exact fractions, with poles, seams, ties, the first and last years, the largest values, routes, choices, rain and `wind_speed`.
- Odd numbers, times and spacing, lines at their limits, a `PUT` cut off in mid-number, a stranger, another producer's run, and repeats.
- Thirty kills and stops while four producers loaded and dropped runs. Restarts with full memory, for pieces of 1 to 2 million points. A 4 GB run of rain.
- A log that's cut short, altered, removed or reached through a link, a folder replaced while in use, and two servers on one folder.
- Crowds of readers making the slowest and the largest fetches, with and without a producer.

### Bugs

Each starts from a new server with `STET_MEMORY=512M`, which README.md says is enough for the largest runs. They share these parts:
- A *filler* is a committed 4 MB run, with `lat=0..9.9/0.1 lon=0..9.9/0.1 hours=0..99 fields=t`.
- The *wide run* is committed with `lat=0 lon=0 hours=0,9999` and 32 fields. It's issued at 2027-01-07T00Z, its model's and fields' names have 32 characters, and every value is `-999999.999`.
- A *reader* sends `PIN`, and a `POINT` for those 32 fields at `0,0` over `2027-01-07T00Z..2027-12-07T00Z`. Then all the readers at once send `FETCH 1 240` three times, each waiting 0.3 s before it reads a reply. That's about 850 KB.
- The *large run* is begun with `lat=0..9.99/0.01 lon=0..19.99/0.01 hours=0..7 fields=t`, so a piece has 2 million values.

**1. Readers of a plain `POINT` are cut off and lose their pins, on a server that isn't full.**
- Input: the wide run, 64 fillers (half of the memory), and 119 readers. No producer is active.
- Right answer: each reader gets its rows, or `ERR busy` and keeps its cursor. README.md says that nobody who has been served is cut off to make room, and only warns of very long routes on a full server. With 64 fillers, the largest piece is still accepted.
- What happened: 24 readers were cut off with no `ERR`, in each of three tries. The log has `task stopped: Memory`. With full memory, 20 of just 60 readers were. So were 46 to 49 of 119 with 60 fillers, when each had eight routes of 3,300 waypoints.
- It depends on how many replies are under way together. I didn't see it with four fields, or in one try with 500 readers at `2G`.

**2. Readers can make a lone producer's `PUT` fail with a reset, though there's room for the piece.**
- Input: the wide run, 60 fillers and 60 readers. As they start to fetch, one producer sends one piece of the large run, with every value `-999999.999`.
- Right answer: `OK`, which it gets with no readers or with idle ones, or at worst `ERR busy`. Rule 10 in NOTES.md says that a producer can load a run however many readers are connected. NOTES.md only allows a reset for several of the largest pieces at once.
- What happened: the producer was reset with no reply, in three tries of three. With 119 readers it was in six of six, and in three of three with only 50 fillers. The piece was accepted when it was sent again after the readers had finished.

**3. On a full server, a large `PUT` gets a reset in place of `ERR full`.**
- Input: begin the large run. Then send pieces of 10,000 values to another run until one gets `ERR full`, which takes about 9,100. With no other request under way, send one piece of the large run, with every value `273.15`.
- Right answer: `ERR full`. NOTES.md says that a `PUT` that has no room gets `full`, and the same piece does get it when every value is `0`.
- What happened: the connection was reset with no reply, five times of five. A producer who sends the piece again after a reset, as NOTES.md advises, never learns that it has to drop a run. At `2G` it got `ERR full`.

### For the owner to decide

I saw each of these. All but the last are in README.md or NOTES.md, and could still hurt a user.
- **A marker for "unknown" becomes a believable value.** With `temp` of `10` and `-9999` a degree apart, a place 0.01° from the first gets `temp=-90.09`. Should a piece be able to mark a point as unknown?
- **A model's name is free as soon as its last run is dropped.** Ann dropped `ukv@2027-01-07T00Z`, and Bob committed other values under that very name. Readers can't tell, and Ann's next `ukv` run got `not_yours`. Should names be given to producers for good?
- **One producer can shut out the rest.** Bob's empty open runs took the rest of the 500, and Ann's `BEGIN` got `full`. They never expire, and only Bob can remove them.
- **Any reader can hold up loading for 15 minutes.** With one pin open on a full server, a `PUT` still got `full` after the runs that filled it were dropped, until the `UNPIN`.
- **A row's wind can disagree with itself.** Where the preferred run has only `u`, a row had `u=30`, `v=4` and `wind_speed=5`. A producer's own `wind_speed=-5` is passed on too.
- **An idle reader's pin lasts five minutes, and not 15,** since its connection is then closed. Only NOTES.md says so.
- **A log that's cut short after a crash loses runs with only a line in the server's log.** After a kill, I cut the log in half, and the server started with 4 of its 10 runs. After a clean stop it refuses to start. This is the store's way, and matters if the folder is ever copied by hand.
