# Notes

## Rules that must always hold
1. The model's total daily demand is the map's, to the liter.
2. Every tank, pump and valve on the map is in the model, and each valve and pump cuts the mapped
   line that it's in. Short dead ends beside one are still trimmed, so one on a scrap of pipe can be
   left with no pipe in model.inp.
3. Lines that merely cross are never joined without a mapped fitting. So an end that's drawn on a
   crossing with no fitting joins only the line that's read first.
4. Demand is never moved across a valve.
5. Simplifying never disconnects a supplied tap or supplies a dry one. The taps that are listed as
   unsupplied are exactly those without a source in the model.
6. A combined pipe loses as much head as the pipes that it replaces, and every meter of every old
   pipe can be traced to a new pipe or to a reason for leaving it out.
7. A model with more junctions than the simulator allows is never written, and a limit that the
   map already meets is never refused.
8. Every part with pipes and no tank has exactly one `cut off from every tank` row in repairs.csv,
   and no other part has one. Closed valves and pumps count as connections within a part.
9. With `--max-shift`, no model is written in which a supplied tap's pressure has shifted by more
   than that, to a thousandth of a millimeter. A shift may equal the bound. The bound alone never
   causes a refusal, and the number of junctions that a refusal gives can be asked for.
10. Each pressure that's reported is right to 1 cm, and the model's are those of model.inp as it's
    written.
11. `--drop-cut-off` takes nothing from a part that has a tank. Every meter that it leaves out is in
    pipe-map.csv as `cut off from every tank`, even a ring or a dead end that would have gone anyway.
12. An exactly drawn loop keeps its connections, however small it is, in any order of the file. So
    an end that's drawn on a pipe joins it there. So does a fitting that's drawn on a crossing,
    unless a closed gap leads round it, as where a branch overshoots. Pieces that lie on each other
    for up to two snap distances aren't a loop, and are joined once.
13. No tap's `mapped_pressure_m` is worked out from below its own mapped elevation.
14. A dead end is measured from its farthest tip, rings or not, so no tip goes that's farther than
    `--trim` from what's left, by the shortest way. A long dead end may lose its last pieces, but
    isn't trimmed away piece by piece. A ring's parallel run counts with its longer length, so a
    dead end with a ring may stay though its tips are nearer than that.

## Other rules that a user would notice
### Joining lines
- Things within 1 cm of each other count as touching. A line that short is refused.
- A loose end joins the nearest line within the snap distance, whether it falls short or overshoots.
  It stays loose if its own tap or tank is nearer than that line.
- Two loose ends that are each nearest to the other's line are joined end to end.
- Ends within the snap distance of each other become one junction, but two pairs stay apart if each
  was drawn touching or is plainly one pipe. That's two ends that run on within 60 degrees of
  straight, and are less than half as far from each other as from any other line.
- Where a pipe's two pieces meet on another line, they're branches of it if they touch it or are
  nearer to it than to each other. Otherwise they're one pipe passing by.
- A tank joins the ends within its reach. A valve or a pump at a loose end joins it to the next line
  within its own reach. If a tap or a tank is on that end too, it joins only another loose end.
- A closed gap adds nothing to a pipe's length.
- Longitudes and latitudes are flattened around the start of the first pipe. A pipe that goes over
  100 km from there is refused, since its length would be wrong.

### Placing points
- A point sits on the nearest line. A tie that isn't refused goes to the line that's read first, as
  for a valve between two pieces of one pipe.
- A tap or a tank is refused if it has a pipe within reach and is as near to another, to within
  1 cm, unless the repaired pipes lead from the one spot to the other within four snap distances,
  through no valve or pump. One that's at either spot is in the way. Two parts of one pipe count
  only if a valve or a pump is between them.
- A tap or a tank that's exactly in the middle of a branch's gap belongs to the pipe that's read
  first. With the main first, the gap is closed. With the branch first, the map is refused.
- A map is refused if any of these is unclear about a valve or a pump, and all such places are
  listed at once:
  - Its pipe is unclear if none is within reach, or if two are equally near. One that stops short
    counts as running straight on across the gap.
  - A pump's direction is unclear anywhere between two pipes that were drawn in opposite directions.
  - A tap's or a tank's side is unclear if it sits at the same place on the pipe. But they may share
    a pipe's loose end, and the valve is then on the pipe's side.
  - A branch's side is unclear if the valve or pump is at its joint, or is between there and where
    the lines cross, up to four snap distances away.
- For a valve or a pump that `shuts off nothing`, a dead end is empty if it has no tap or tank. It
  may have several pieces, rings, valves or pumps. Its own lines don't count as other lines near
  its tip, and nor does the one that the valve or pump is in.

### Simplifying
- A chain's equivalent has the total length, and a parallel run's has the longer length. Each has
  the roughness of the longer part, and whatever diameter gives the same resistance.
- To meet a limit, the taps that would move the fewest liter-meters go first, to the nearer
  neighbor, however far that is. That changes the flows along their chain. Branching junctions and
  long dead ends always stay.
- With `--max-shift`, a step is taken in its turn only if all taps are then within the bound, and a
  move to the farther neighbor takes its turn by its own liter-meters. Steps that were passed over
  are tried again until none can be taken or the limit is met.
- A pipe that returns to its own junction with nothing on it carries no flow, and is left out. A
  ring that's drawn in several pieces becomes a dead end instead.
- With `--drop-cut-off`, a tap keeps its whole part in the model even if it draws 0 liters, and a
  fitting keeps nothing. A part that stays isn't in the `Cut-off parts left out` line.

### Elevations
- Between two neighboring vertices that both have heights, a line slopes evenly. A vertex that's
  repeated has the highest of its heights, though the slopes beside it go by the first.
- An elevation that's taken from the nearest along the pipes is marked in model.inp. Distances are
  compared to the millimeter. If there's none to take, the junction is marked as unknown, and is at
  0 both there and for its pressure.
- A valve or a pump adds a second junction at its place. That has the valve's or pump's own
  elevation, or else the first junction's.

### Pressures
- Past twice its duty flow, a pump takes head away, as its curve says. One with no supply at its
  inlet carries nothing.
- Where nothing is drawn behind pumps, the head is the highest that one of them gives at no flow.
- A shift is worked out before the two pressures are rounded, so the columns may differ by 0.01.

### The files
- A tank that shares its place with a tap or another tank is connected by an added 0.1 m pipe.
- A valve is a throttle control valve with its pipe's diameter.
- Tanks, valves and pumps keep their ids as names where EPANET allows. Otherwise they're numbered,
  with the id in a comment.
- If rounding the numbers in model.inp would break `--max-shift`, they're written with more places.
- The parts of a MultiLineString with several are the pipes `ID/1`, `ID/2` and so on.
- In the tables, an id that a spreadsheet would run as a formula has a `'` before it.
- A tap behind a closed valve or pump is listed as unsupplied, with that reason.
- A junction of four or more pipe ends has one `joined with no fitting` row, unless a fitting or a
  tank is within reach. It names all of the pipes and has no gap. Gaps closed there have rows too.
  A pipe counts as ending at a junction if it runs on past it by no more than the snap distance.
- The gap in a `cut off from every tank` row is measured from a pipe's end on either side. The row
  gives the cut-off pipe, the other pipe, the gap, and the place on the cut-off pipe. With no gap to
  give, it has one of the part's pipes and a place on it.
