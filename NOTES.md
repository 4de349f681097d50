# Notes

## Open questions
None.

## Rules that must always hold
1. The model's total daily demand is the map's, to the liter.
2. Every tank, pump and valve on the map is in the model, and each valve and pump is in a pipe.
3. Lines that merely cross are never joined without a mapped fitting.
4. Demand is never moved across a valve, and a valve or a pump cuts the line that it's in.
5. Simplifying never disconnects a supplied tap or supplies a dry one. The taps that are listed as
   unsupplied are exactly those without a source in the model.
6. A combined pipe loses as much head as the pipes that it replaces, and every meter of every old
   pipe can be traced to a new pipe or to a reason for leaving it out.
7. A model with more junctions than the simulator allows is never written, and a limit that the
   map already meets is never refused.
8. Every part with pipes and no tank has exactly one `cut off from every tank` row in repairs.csv,
   and no other part has one.
9. With `--max-shift`, no model is written in which a supplied tap's pressure has shifted by more
   than that. The bound alone never causes a refusal, and the number of junctions that a refusal
   gives can be asked for.
10. Each pressure that's reported is right to 1 cm, and the model's are those of model.inp as it's
    written.
11. `--drop-cut-off` takes nothing from a part that has a tank, and every meter that it leaves out
    is in pipe-map.csv as `cut off from every tank`.
12. An exactly drawn loop keeps its connections, in any order of the file.
13. No tap's `mapped_pressure_m` is worked out from below its own mapped elevation.
14. A dead end is measured from its farthest tip, rings or not.

## Other rules that a user would notice
Repairing:
- Things within 1 cm of each other count as touching. A line that short is refused.
- A loose end joins the nearest line within the snap distance, whether it falls short or overshoots.
  It stays loose if its own tap or tank is nearer than that line.
- Two loose ends that are each nearest to the other's line are joined end to end.
- Ends within the snap distance of each other become one junction, but two pairs stay apart if each
  was drawn touching or is plainly one pipe. That's two ends that run on within 60 degrees of
  straight, and are less than half as far from each other as from any other line.
- Where a pipe's two pieces meet on another line, they're branches of it if they touch it or are
  nearer to it than to each other. Otherwise they're one pipe passing by.
- An end that's drawn on a pipe joins it there, however small a loop that makes. So does a fitting
  that's drawn on a crossing, unless a closed gap leads round it, as where a branch overshoots.
- An end that's drawn on a crossing with no fitting joins only the line that's read first (rule 3).
- Pieces that lie on each other for up to two snap distances aren't a loop, and are joined once.
- A closed gap adds nothing to a pipe's length.
- A point sits on the nearest line. A valve that's equally near two pieces of one pipe sits on the
  one that's read first.
- A tap or a tank that's exactly in the middle of a branch's gap belongs to the pipe that's read
  first. With the main first, the gap is closed. With the branch first, the map is refused.
- A map is refused if a tap or a tank has a pipe within reach and is as near to another, to within
  1 cm, unless the repaired pipes lead from the one spot to the other within four snap distances,
  through no valve or pump. One that's at either spot is in the way. Two parts of one pipe count
  only if a valve or a pump is between them.
- A tank joins the ends within its reach. A valve or a pump at a loose end joins it to the next line
  within its own reach. If a tap or a tank is on that end too, it joins only another loose end.
- A map is refused if it's unclear which pipe a valve or a pump is in, which way a pump faces, or
  which side of one a tap, a tank or a branch is on. All such places are listed at once.
  - Its pipe is unclear if none is within reach, or if two are equally near. One that stops short
    counts as running straight on across the gap.
  - A pump's direction is unclear anywhere between two pipes that were drawn in opposite directions.
  - A tap's or a tank's side is unclear if it sits at the same place on the pipe.
  - A branch's side is unclear if the valve or pump is at its joint, or is between there and where
    the lines cross, up to four snap distances away.
- A valve or a pump has to name its pipe if it would shut off nothing because it's on an empty stub
  just past a branch, or where two pieces of a pipe overlap. So does one with only an empty dead end
  on one side, if a tip of that is within the snap distance of another line. It's then left as it
  was drawn.
  - A dead end is empty if it has no tap or tank. It may have several pieces, rings, valves or pumps.
  - Its own lines don't count as other lines, and nor does the one that the valve or pump is in.
- A valve and a tap or a tank may share a pipe's loose end. The valve is then on the pipe's side.
- Longitudes and latitudes are flattened around the start of the first pipe. A pipe that goes over
  100 km from there is refused, since its length would be wrong.

repairs.csv:
- A junction of four or more pipe ends has one `joined with no fitting` row, unless a fitting or a
  tank is within reach. It names all of the pipes and has no gap. Gaps closed there keep their rows.
  A pipe counts as ending at a junction if it runs on past it by no more than the snap distance.
- A `cut off from every tank` row gives the narrowest gap to any part with a tank, measured from a
  pipe's end on either side: the cut-off pipe, the other pipe, the gap, and the place on the cut-off
  pipe. With no gap of 50 m or less, it gives one of the part's pipes and a place on it.
- Closed valves and pumps count as connections within a part.

Simplifying:
- A long dead end isn't trimmed away piece by piece, though its last pieces may go. No tip goes
  that's farther than `--trim` from what's left, by the shortest way. A ring's parallel run counts
  with its longer length, so a dead end with a ring may stay though its tips are nearer than that.
- Short dead ends beside a valve or a pump are trimmed too, so one on a scrap of pipe can be left
  with none in model.inp. It's "in a pipe" if it cuts a mapped one.
- A chain's equivalent has the total length, and a parallel run's has the longer length. Each has
  the roughness of the longer part, and whatever diameter gives the same resistance.
- To meet a limit, the taps that would move the fewest liter-meters go first, to the nearer
  neighbor, however far that is. That changes the flows along their chain. Branching junctions and
  long dead ends always stay.
- A pipe that returns to its own junction with nothing on it carries no flow, and is left out. A
  ring that's drawn in several pieces becomes a dead end instead.

Pressures:
- `coefficient` is read only with `--peak`, so a bad one doesn't stop other runs.
- A junction whose elevation is unknown counts as being at 0, as it's written.
- Past twice its duty flow, a pump takes head away, as its curve says. One with no supply at its
  inlet carries nothing.
- Where nothing is drawn behind pumps, the head is the highest that one of them gives at no flow.
- Flows count as unsolved if the heads are too large to be worked out to 1 mm.
- A shift is worked out before the two pressures are rounded, so the columns may differ by 0.01.

With `--max-shift`:
- A shift is compared with the bound to a thousandth of a millimeter, and may equal it.
- Steps are tried in the usual order, and each is taken if all taps are then within the bound. A
  move to the farther neighbor takes its turn by its own liter-meters.
- Steps that were passed over are tried again until none can be taken or the limit is met.
- If rounding the numbers in model.inp would break the bound, they're written with more places.

With `--drop-cut-off`:
- A cut-off part with a tap, a valve or a pump stays whole, even if its only tap draws 0 liters.
  It's simplified as usual. It counts against `--max-junctions` and in the warnings, and not in the
  `Cut-off parts left out` line.
- A fitting doesn't keep a part in the model.
- A ring in a part that's left out is `cut off from every tank` too, and not a `loop with no flow`.

The model:
- Without `--drop-cut-off`, parts with no tank stay in it, so the simulator may refuse it until the
  map is mended.
- A tap behind a closed valve or pump is listed as unsupplied, with that reason.
- A valve or a pump adds a second junction at its place. That has the valve's or pump's own
  elevation, or else the first junction's.
- Between two neighboring vertices that both have heights, a line slopes evenly. A vertex that's
  repeated has the highest of its heights, though the slopes beside it go by the first.
- A junction with no mapped elevation takes the nearest one along the pipes, which is another
  junction's or any vertex's, or 0 if there's none. Both cases are marked in model.inp. Of those
  that are equally near, to the millimeter, it takes the highest.
- A tank that shares its place with a tap or another tank is connected by an added 0.1 m pipe.
- A valve is a throttle control valve with its pipe's diameter.
- Tanks, valves and pumps keep their ids as names where EPANET allows. Otherwise they're numbered,
  with the id in a comment.
- The parts of a MultiLineString with several are the pipes `ID/1`, `ID/2` and so on.
- In the tables, an id that a spreadsheet would run as a formula has a `'` before it.
