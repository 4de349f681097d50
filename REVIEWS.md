# Reviews

## 2027-01-08, of 5d0c80e
Places are in meters, with `--meters` and the Hazen-Williams formula. Pipes are 50 mm with a
roughness of 140. Unless it says otherwise, a case has a full tank at (0, 0), 3 m high with its floor
at 620 m, and taps draw 1,000 liters a day.

### Bugs, worst first
**1. A valve or a pump on a short piece of pipe is bypassed, with no warning.**
- Input: pipe `a` from (0, 0) to (49.8, 0), pipe `b` from (50, 0) to a tap at (100, 0), and between
  them a roughly drawn piece `s` from (49.7, 0.3) to (50.3, 0.3). A closed valve is at (49.9, 0.3).
- Right: the map is refused, or else the tap is listed as unsupplied. NOTES.md says that a valve has
  to name its pipe if it would shut off nothing on an empty stub just past a branch. The same map is
  refused with the valve at (50.1, 0.3), and gives an unsupplied tap without `s`.
- Seen: exit 0 and `Taps without a source: 0 of 1`. `a` is joined straight to `b`, and the valve is
  left on a stub that leads nowhere. No row of repairs.csv names it.
- With a pump of 1 liter a second at 30 m in the valve's place, and the tap at 600 m, `--peak 4` gives
  23.00 m. Without `s` it gives 62.98 m.

**2. Heights that are mapped part way along a line are ignored, so a pressure can be far too high.**
- Input: one pipe through (0, 0, 600), (499, 0, 619) and (500, 0, 0), and a tap at (500, 0) with no
  elevation. The 0 is the mapping tool's "unknown". Run with `--peak 4`.
- Right: 619 m and a pressure of 3.99 m. README.md says that a line's third coordinate serves as an
  elevation, and NOTES.md that a junction with none takes the nearest along the pipes. That's 1 m
  away. Drawing the same pipe as two, split at (499, 0, 619), does give 3.99 m.
- Seen: the junction gets 600 m, from 500 m away, and the pressure is 22.99 m. model.inp marks it as
  estimated, and there's no warning.
- A pipe through (0, 0, 600), (500, 0, 0) and (500, 0, 619) also gives 22.99 m, though the height is
  mapped at the tap itself. One through (0, 0, 0), (1, 0, 600), (499, 0, 619) and (500, 0, 0) gives
  622.99 m, with the warning that the elevation is unknown.

**3. A dead end with a small ring in it is trimmed though it's longer than `--trim`.** This is minor,
since the pipes that go carry nothing.
- Input: a main to a tap at (100, 0). From (50, 0) a stem runs to (50, 3). Three pipes make a ring
  from there by (50, 6) and (53, 6), and a spur runs from (50, 6) to (50, 15).
- Right: the stem stays. Its farthest tip is 15 m from the main, `--trim` is 10, and NOTES.md says
  that a long dead end isn't trimmed away piece by piece.
- Seen: all five pipes are `trimmed dead end` in pipe-map.csv.

### For the owner to decide
Each was seen. They follow the written rules, or no rule covers them, but they could hurt a user.
- **Should points with different elevations at one junction be refused?** Taps at (100.5, 0.5) and
  (100.5, -0.5), mapped at 622 m and 616 m, share the end of a pipe. With `--peak 4`, both get 6.99 m
  or both get 0.99 m, by which is last in the file. So a weak tap can look fine, with no warning.
- **Are two pumps at one place in series?** Pumps at (50, 0.4) and (50, -0.4) on one line are put in
  series, so their heads add up. A pair at a pumping station is more often side by side. Nothing warns
  of it, and neither README.md nor NOTES.md gives the rule.
- **Should a line that's drawn twice be reported?** Two copies with different ids are combined as a
  parallel run, and repairs.csv has no row. For 100 m of pipe and a tap of 50,000 liters at 600 m,
  `--peak 4` then gives 22.10 m in place of 19.77 m.
- **Should a gap at a valve be closed to a pipe that runs alongside?** A second pipe, 0.5 m from a main,
  stops at a closed valve at (50, 0.5) and carries on from (50.6, 0.5). Both pieces are joined to the
  main, so a tap past the valve counts as supplied. repairs.csv has two ordinary `branch joined` rows.
- **Should a valve that names its pipe be reported if it still shuts off nothing?** With `a` ending at
  49.7, `s` from 49.7 to 50.3 and `b` starting at 49.9, all on y = 0, a closed valve at 50.2 is refused
  with the advice to set its `pipe`. Once that's `s`, the map is accepted and the valve is bypassed.
- **Should `--drop-cut-off` take an old line that has a valve on it?** This is NOTES.md's open
  question. The line stays, and the summary says `left out: 0` while repairs.csv calls it cut off.
- **Should a model with no pipes be refused?** With `--drop-cut-off`, no taps and the only tank 1.5 m
  off its pipe, every pipe goes and the run exits with 0.
- **Is `--max-shift` fast enough on the largest maps?** As README.md warns, a grid of 62,304 lines with
  a tap on each and a tight limit was stopped after 100 s. Grids of 4,900 lines took up to 9 s.

### What else was tried, and showed no bug
- 2,500 generated grids with several tanks, valves and pumps, with and without limits, `--max-shift`
  and `--drop-cut-off`. Demand, supply and the bound held, and each refusal's number could be asked
  for. Pressures agreed with a separate solver, except where that one's own handling of stalled pumps
  is inexact: at heads of hundreds of meters below the ground or more, and where nothing is drawn.
- 25,000 tangles of short lines and points. None panicked, and pipe-map.csv had every meter.
- 25,000 rough tees with a closed valve, which found bug 1. The other wrong answers were on branches
  at 30 degrees or less, where the valve or an end can be nearer to the wrong pipe.
- A map that's cut short, given twice, doubled in one file, piped in, reached by a link or begun with a
  byte order mark. An output folder that's a link or a file, or has a link or a folder in a file's
  place. Ids with quotes, commas and accents, negative coordinates, and odd option values.
- A line with 50,000 taps, one with 200,000 vertices, and 20,000 pieces of 20 cm, each in under 3 s.
  `--snap 200` on a grid of 50 m blocks took 90 s, but no real map would use it.

No model was loaded into EPANET itself.

## 2027-01-08, second review, of bd54276
The program is the same as above, and so are the units and the usual tank, pipes and taps. The three
bugs above weren't tried again. "The main" runs from (0, 0) to a tap at (100, 0), which is at 600 m.

### Bugs, worst first
**1. A small loop that's drawn exactly is broken open, with no warning.** So a bypass round a valve
or a pump carries nothing.
- Input: the main, with a closed valve at (50, 0). A bypass goes round it in three pipes: `up` from
  (49.5, 0) to (49.5, 0.8), `by` from there to (50.5, 0.8), and `down` from there to (50.5, 0).
- Right: the tap is supplied, as it is with `--snap 0.5`. Both ends of the bypass are exactly on the
  main. NOTES.md leaves a *gap* open if the pipes lead round it within four snap distances, but there's
  no gap here, and it says that things within 1 cm are touching.
- Seen: exit 0 and `Taps without a source: 1 of 1`. `down` isn't joined to the main, and all three
  pipes are `trimmed dead end`. repairs.csv has a `branch joined` row for `up`, and nothing on `down`.
- Fittings at (49.5, 0) and (50.5, 0) don't help, though README.md says that a fitting joins all the
  lines within its reach.
- A pressure can be far too high. Put a pump of 1 liter a second at 30 m in the valve's place, and an
  open valve at (50, 0.8). `--peak 4` gives 62.98 m, and with `--snap 0.5` it gives 23.06 m.
- The order of the file can decide it. Draw the main as three pipes that meet at the bypass's ends.
  The tap is dry if they come before the bypass, and supplied if they come after. repairs.csv is empty
  both times.
- A larger `--snap` breaks larger loops. A bypass from (48, 0) by (48, 2) and (52, 2) to (52, 0) works
  by default, and leaves the tap dry with `--snap 3`.

**2. A crossing can be missing from repairs.csv if one line has a vertex exactly on the other.** This
is rare: 3 of 20,000 such crossings, in meters and in degrees. But a mapper who snaps a vertex to a
pipe may well mean a joint, and that row is the only sign that none was made.
- Input: pipe `a` from (38.7, 7455.2) to (-32.4, 7537.5), and pipe `b` through (15.3, 7517.7),
  (10.26, 7488.12) and (3.5, 7448.7). Each has a tank at its start and a tap at its end.
- Right: one `crossing not joined` row. README.md says that each crossing that's left apart is listed,
  and this one is when 10.26 is changed to 10.27.
- Seen: exit 0 and `Places to check in repairs.csv: 0`.

### For the owner to decide
Each was seen.
- **Should a gap that's left open because the pipes lead round it be listed?** Draw bug 1's bypass with
  both ends 0.1 m short of the main. One is joined and the other isn't, as NOTES.md says, so the tap is
  dry. repairs.csv has no row for the open one, though README.md promises each nearby end left apart.
- **Should a bend that touches another pipe be listed?** A pipe through (30, 70), (50, 0.001) and
  (70, 70) comes within 1 mm of the main. Its only row is `cut off from every tank`, with a gap of
  48.08 m at a place 13 m from the main, since gaps are measured from ends. With the bend at (50, 0), a
  crossing is listed too.
- **Should a valve inside a short bypass be refused?** With one line from (49, 0) by (49, 0.9) and
  (51, 0.9) to (51, 0), a valve at (50, 0) "could be on either side of a branch". It's 1 m from both
  tees, which are drawn exactly. Setting its `pipe` doesn't help, but `--snap 0.5` does.
- **Should a `closed` that isn't read be refused?** `"closed": true` on a pipe, or `"Closed": true` on
  a valve, is ignored. The tap beyond it counts as supplied, with no warning.
- **Should a Web Mercator map be refused?** A file whose `crs` says EPSG:3857 gets the advice to use
  `--meters`, and is then taken at face value. At 36 degrees north, a pipe of about 810 m is 1,000 m.
- **Is flattening round the first pipe exact enough?** In degrees, a 300 mm pipe runs from a tank at
  (36, 36) to (36, 36.2), and a usual one on to a tap of 50,000 liters at (36.01, 36.2), at 580 m.
  `--peak 4` gives 13.72 m or 13.79 m, by which pipe is first. Pressures are meant to be right to 1 cm.
- **Should two runs at once into one folder take turns?** In 116 of 300 tries with two maps, the folder
  was left with some files from each, and both runs exited with 0.

### What else was tried
- 7,000 exactly drawn lattices with valves and pumps, whose connections are known. All 3,000 with loops
  of over 4 m were right. Of the 4,000 with smaller loops, 284 had a wrong list of unsupplied taps, and
  1,380 were refused. That fits bug 1, though only a few were looked into. In 108 of them a dry tap
  counted as supplied. In the two of those that were traced, an end that bug 1 left loose was joined to
  another pipe.
- 10,000 exactly drawn manifolds with no loops, with pipes down to 0.2 m. All were right.
- 3,000 rough camps with service pipes and the Chezy-Manning formula, each also turned, shuffled,
  partly reversed, cut into MultiLineStrings and put in degrees, some across the date line. Supply was
  the same and pressures agreed. `--max-shift` held and never refused alone, and each refusal's number
  could be asked for.
- Odd numbers, ids and repeated keys in the JSON, and model.inp with some extreme sizes.
- Grids of 4,900 to 57,000 lines with about 500 pumps, 22,000 valves or 2,000 tanks, a tree of 20,000
  service pipes, and 50,000 taps moved along one line. None took much over 10 s.

No model was loaded into EPANET itself.
