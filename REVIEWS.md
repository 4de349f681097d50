# Reviews

## 2027-01-08, of 5d0c80e
Places are in meters, with `--meters` and the Hazen-Williams formula. Pipes are 50 mm with a
roughness of 140. Unless it says otherwise, a case has a full tank at (0, 0), 3 m high with its floor
at 620 m, and taps draw 1,000 liters a day.

### Bugs, worst first
**1. A valve or a pump on a short piece of pipe is bypassed, with no warning.**
- Input: pipe `a` from (0, 0) to (49.8, 0), pipe `b` from (50, 0) to a tap at (100, 0), and between
  them a roughly drawn piece `s` from (49.7, 0.3) to (50.3, 0.3). A closed valve is at (49.9, 0.3).
- Right: the map is refused, or else the tap is listed as unsupplied. NOTES.md says that a valve has
  to name its pipe if it would shut off nothing on an empty stub just past a branch. The same map is
  refused with the valve at (50.1, 0.3), and gives an unsupplied tap without `s`.
- Seen: exit 0 and `Taps without a source: 0 of 1`. `a` is joined straight to `b`, and the valve is
  left on a stub that leads nowhere. No row of repairs.csv names it.
- With a pump of 1 liter a second at 30 m in the valve's place, and the tap at 600 m, `--peak 4` gives
  23.00 m. Without `s` it gives 62.98 m.

**2. Heights that are mapped part way along a line are ignored, so a pressure can be far too high.**
- Input: one pipe through (0, 0, 600), (499, 0, 619) and (500, 0, 0), and a tap at (500, 0) with no
  elevation. The 0 is the mapping tool's "unknown". Run with `--peak 4`.
- Right: 619 m and a pressure of 3.99 m. README.md says that a line's third coordinate serves as an
  elevation, and NOTES.md that a junction with none takes the nearest along the pipes. That's 1 m
  away. Drawing the same pipe as two, split at (499, 0, 619), does give 3.99 m.
- Seen: the junction gets 600 m, from 500 m away, and the pressure is 22.99 m. model.inp marks it as
  estimated, and there's no warning.
- A pipe through (0, 0, 600), (500, 0, 0) and (500, 0, 619) also gives 22.99 m, though the height is
  mapped at the tap itself. One through (0, 0, 0), (1, 0, 600), (499, 0, 619) and (500, 0, 0) gives
  622.99 m, with the warning that the elevation is unknown.

**3. A dead end with a small ring in it is trimmed though it's longer than `--trim`.** This is minor,
since the pipes that go carry nothing.
- Input: a main to a tap at (100, 0). From (50, 0) a stem runs to (50, 3). Three pipes make a ring
  from there by (50, 6) and (53, 6), and a spur runs from (50, 6) to (50, 15).
- Right: the stem stays. Its farthest tip is 15 m from the main, `--trim` is 10, and NOTES.md says
  that a long dead end isn't trimmed away piece by piece.
- Seen: all five pipes are `trimmed dead end` in pipe-map.csv.

### For the owner to decide
Each was seen. They follow the written rules, or no rule covers them, but they could hurt a user.
- **Should points with different elevations at one junction be refused?** Taps at (100.5, 0.5) and
  (100.5, -0.5), mapped at 622 m and 616 m, share the end of a pipe. With `--peak 4`, both get 6.99 m
  or both get 0.99 m, by which is last in the file. So a weak tap can look fine, with no warning.
- **Are two pumps at one place in series?** Pumps at (50, 0.4) and (50, -0.4) on one line are put in
  series, so their heads add up. A pair at a pumping station is more often side by side. Nothing warns
  of it, and neither README.md nor NOTES.md gives the rule.
- **Should a line that's drawn twice be reported?** Two copies with different ids are combined as a
  parallel run, and repairs.csv has no row. For 100 m of pipe and a tap of 50,000 liters at 600 m,
  `--peak 4` then gives 22.10 m in place of 19.77 m.
- **Should a gap at a valve be closed to a pipe that runs alongside?** A second pipe, 0.5 m from a main,
  stops at a closed valve at (50, 0.5) and carries on from (50.6, 0.5). Both pieces are joined to the
  main, so a tap past the valve counts as supplied. repairs.csv has two ordinary `branch joined` rows.
- **Should a valve that names its pipe be reported if it still shuts off nothing?** With `a` ending at
  49.7, `s` from 49.7 to 50.3 and `b` starting at 49.9, all on y = 0, a closed valve at 50.2 is refused
  with the advice to set its `pipe`. Once that's `s`, the map is accepted and the valve is bypassed.
- **Should `--drop-cut-off` take an old line that has a valve on it?** This is NOTES.md's open
  question. The line stays, and the summary says `left out: 0` while repairs.csv calls it cut off.
- **Should a model with no pipes be refused?** With `--drop-cut-off`, no taps and the only tank 1.5 m
  off its pipe, every pipe goes and the run exits with 0.
- **Is `--max-shift` fast enough on the largest maps?** As README.md warns, a grid of 62,304 lines with
  a tap on each and a tight limit was stopped after 100 s. Grids of 4,900 lines took up to 9 s.

### What else was tried, and showed no bug
- 2,500 generated grids with several tanks, valves and pumps, with and without limits, `--max-shift`
  and `--drop-cut-off`. Demand, supply and the bound held, and each refusal's number could be asked
  for. Pressures agreed with a separate solver, except where that one's own handling of stalled pumps
  is inexact: at heads of hundreds of meters below the ground or more, and where nothing is drawn.
- 25,000 tangles of short lines and points. None panicked, and pipe-map.csv had every meter.
- 25,000 rough tees with a closed valve, which found bug 1. The other wrong answers were on branches
  at 30 degrees or less, where the valve or an end can be nearer to the wrong pipe.
- A map that's cut short, given twice, doubled in one file, piped in, reached by a link or begun with a
  byte order mark. An output folder that's a link or a file, or has a link or a folder in a file's
  place. Ids with quotes, commas and accents, negative coordinates, and odd option values.
- A line with 50,000 taps, one with 200,000 vertices, and 20,000 pieces of 20 cm, each in under 3 s.
  `--snap 200` on a grid of 50 m blocks took 90 s, but no real map would use it.

No model was loaded into EPANET itself.
