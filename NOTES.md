# Notes

## Rules that must always hold
For a reader:
1. I never see a run until all of its declared fields and hours are there and its producer has committed it.
2. My rainfall is never the difference between totals from different runs or places, even at a window's edge, and is never negative.
3. Each hour that I asked for comes exactly once, in order, with a value or an explicit gap for each field.
4. Every value is what the run that it names says, whatever I chose. My cursor's choice allows that run at that hour, and no run that the choice puts earlier could have given it. I get a gap only if no run that it allows could.
5. Once I've pinned the runs, nothing that a producer does changes my answers. Once I've opened a cursor, nothing that I choose later changes its rows.
6. A wind speed that's worked out for me is never negative, and is the nearest thousandth to the square root of u² + v². Both components come from the one run that it names, and asking for it changes no other cell in my row.
7. Whether my route has room depends only on the open routes and the memory limit.

For a producer:

8. A piece or a commit that was confirmed survives a crash.
9. Nobody else can change or drop my run, and not even I can change it once it's committed. While I have a run of a model, no producer who has none can begin one.
10. My run holds just the pieces that I last sent for it, each under its own field and hour, and none from an earlier run of that name. A piece that the server began to read earlier never lands in a later run, or replaces a later piece.
11. I can always remove a run that the server accepted from me, under the same memory limit.

Between them:

12. However many readers are connected, a producer can sign in and load a run, and the routes that they keep open take nothing from what it can load. No client loses its connection, its pin or an hour for that, or for anyone else's fetch.

## Other rules
These are the ones that neither SPEC.md nor README.md gives.

**Loading**
- Repeating `COMMIT`, or `BEGIN` with the same declaration while the run is open, succeeds and changes nothing. Repeating `ABORT` or `DROP` gets `no_run`.
- A piece has no way to mark a point as unknown.
- For `stale`, a run counts as begun when its `BEGIN` is carried out, and not when that line started to arrive.
- If older data has several producers with runs of one model, each may begin more for as long as it has one.
- A dropped run's name can be used again, by any producer who may use its model's name. A reader who pinned the old run still gets the old values under that name.
- Open runs count toward the 500, and never expire. Producers have no quotas, so one can fill that limit or the memory.

**Values**
- A run gives no rain for its first declared hour, since it has no total from the hour before. That hour's rain comes from another run, or is a gap.
- Nothing is extrapolated past a grid's edge or a run's hours. A grid that goes all the way around the globe has no seam.
- Values are rounded to thousandths at each stage of interpolation, so one may be 0.0015 from the exact answer, and an hour's rain or a wind speed 0.003.
- A run with just one of `u` and `v` doesn't count toward the reason for a gap in `wind_speed`, so a `u` in one run and a `v` in another give `no_field`.
- A producer's own `wind_speed` is a plain field. It's interpolated as a number, and isn't checked against `u` and `v` or for its sign.

**Places and routes**
- On a route, latitude and longitude each change at a steady rate, the short way around, and westward if it's a tie. That isn't a great circle, so a long leg needs more waypoints.
- Before a route's first waypoint and after its last, the place is that waypoint. Waypoints have to be in order, at least a minute apart.
- Rows give longitudes from -180 up to but not including 180.

**Choosing runs**
- In the order of preference, a grid of one point or one row counts as having the step that it declares.
- `asof` takes no account of when a run was committed, and can't bring back a run that was dropped before the pin.
- A `USE` may repeat a term or an exclusion, and each counts toward its sixteen words. A word that isn't UTF-8 is malformed like any other, though in other requests it gets `unknown_command`.
- No choice should make a `FETCH` take much over twice as long as the slowest one with no choice on the same runs, and a reader who makes no choice doesn't pay for them.

**Short memory**
- A line that has no room is still read to its end. A `PUT` with a malformed run, field or hour gets that word, and any other fault in it is hidden by `full` or `busy`. Those words can also hide the fault in a malformed `POINT` or `ROUTE` of over 64 KiB.
- A line that didn't fit beside the runs gets `full`, even if room has come free by its end.
- When the work for a `PUT` or a `FETCH` is cut short, the reply is `ERR busy`, nothing changes, and the connection stays open for another try.

**Connections**
- Wrong tokens are only slowed for public addresses, so tokens have to be random.
- A connection is closed if one request takes over two minutes to arrive. A route that has to take a turn to be read gets two minutes from the start of its turn.
- A connection counts as a reader's from its first request, even one that's rejected, until it closes or signs in. If the server has an odd number of connections under sixteen, producers get the larger half.
