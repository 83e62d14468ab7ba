# Notes

## Open questions
SPEC.md is a brief. These are the guesses that the owner would most want to check.

- **Which run is preferred?** The one with the smallest grid cells, then the latest issue, then the first model name. So an old detailed run beats a new coarse one until it ends or its producer drops it.
- **Is a run picked for a whole hour, or for each value?** For each value. If the detailed run has no wind, the wind comes from a coarser run, and the row says so.
- **What of the hours between a coarse run's steps?** They're interpolated within that run, and its rain is spread evenly over the step. The source shows the two steps that were used.
- **Which interval is an hour's rain for?** The hour that ends then.

## Rules that must always hold
1. I never see a run until all of its declared fields and hours are there and its producer has committed it.
2. My rainfall is never the difference between totals from different runs or places, and is never negative.
3. Each hour that I asked for comes exactly once, in order, with a value or an explicit gap for each field.
4. Every value comes from the run that it names, and no preferred run could have given it. I get a gap only if no run could.
5. Once I've pinned the runs, nothing that a producer does changes my answers.
6. A piece or a commit that was confirmed survives a crash.
7. Nobody else can change or drop my run, and not even I can change it once it's committed.
