# pipemodel

Turns a hand-mapped water network (GeoJSON) into a compact model for the EPANET flow simulator. It
joins nearby ends, splits pipes at branches, trims small dead ends, and replaces chains and parallel
runs with equivalent pipes.

    stet build
    tmp/main examples/camp.geojson --formula formulas/hazen-williams.json --max-junctions 12 --out tmp/camp

This example has one block whose pipe stops 4 m short of the main, so it prints:

    Mapped:  17 junctions, 15 pipes, 27,155 liters a day
    Reduced: 12 junctions, 9 pipes, 27,155 liters a day
    Taps without a source: 1 of 6
    Places to check in repairs.csv: 8
    Warning: no tank is connected to 2 junctions, so the simulator may refuse the model

| Option | Meaning |
|-|-|
| `--formula FILE` | The resistance formula. Required. |
| `--out FOLDER` | Where to write. An earlier run's files are replaced. Required. |
| `--max-junctions N` | The simulator's limit. Taps along chains are moved to neighboring junctions until it's met. |
| `--snap METERS` | The widest gap to close, and the farthest that a point may be from its pipe. 1 by default. |
| `--trim METERS` | The longest dead end to trim, measured from its farthest tip. Its taps move to where it branched off. 10 by default. |
| `--drop-cut-off` | Leave out the parts that are cut off from every tank, unless they have a tap, a valve or a pump. |
| `--meters` | The coordinates are projected meters, and not longitude and latitude. |
| `--peak FACTOR` | Report each tap's pressure before and after simplifying, when taps draw this many times their average flow. From 1 to 100. |
| `--max-shift METERS` | The most that simplifying may shift any supplied tap's pressure, up or down. 0.01 or more. Needs `--peak`. |

It exits with 0 if the model was written, 1 if the limit can't be met, 2 for bad input or flows that
can't be solved, and 3 if the files can't be saved. Nothing is written for 1 or 2.

## Abandoned lines
`--drop-cut-off` leaves the parts that repairs.csv calls `cut off from every tank` out of model.inp,
with their pipes and junctions. It works with every other option, and adds a line after
`Places to check`, with the parts' mapped length:

    Cut-off parts left out: 2, with 1,235 m of pipe

They go before any tap is moved, and don't count against `--max-junctions`. Each of their stretches
has the fate `cut off from every tank` in pipe-map.csv, even if it would have been trimmed.
repairs.csv and the `Mapped:` line don't change, while the `Reduced:` line and the warnings describe
the model that's written. A pipe that's only behind a closed valve or pump isn't cut off, and stays.

**A cut-off part that has a tap, a valve or a pump stays too,** since the model keeps all of the
demand and the equipment. The example's block is one. Such a part counts against the limit, and you
still get the warning that no tank is connected to it. Mend its gap, or delete those points from the
map if they're disused.

## Pressures
Add `--peak 4` to the example, and two more lines come before the warning:

    Lowest pressure at peak: 17.73 m, at tap school
    Largest shift in pressure: 0.91 m, at tap school

The first is from before simplifying. To keep the shifts smaller, give a bound:

    tmp/main examples/camp.geojson --formula formulas/hazen-williams.json --max-junctions 12 --out tmp/camp \
      --peak 4 --max-shift 0.5

It passes over the move that shifted the school's pressure, and meets the limit by another:

    Largest shift in pressure: 0.06 m, at tap a-1

With `--max-junctions 11` it can't meet both. It then exits with 1 and says that it reached 12
junctions, which is a limit that you can ask for. A smaller model within the bound may still exist.
If the usual model is within the bound, that's the one that's written.

A tap's pressure is the head at its junction less that junction's elevation, so it's only as good as
the map's elevations. A junction takes the highest elevation of the taps that are mapped there, so
**a lower tap that shares it has its pressure understated.** Failing that, it takes the highest of
its other points', apart from tanks, and then of its lines'. A tap that's moved changes no
junction's elevation.

Supplied taps draw their peak flow even at a negative pressure, and the others draw nothing.
A tank holds its head at its elevation plus its level. An open valve loses
`loss_coefficient * velocity^2 / (2 * 9.81)`. An open pump adds
`head_m * (4 - (flow / flow_lps)^2) / 3`, and never runs backward.

### Getting the same pressures in EPANET
model.inp has the average demands, with or without `--peak`. In a copy of it:
1. Add `Demand Multiplier 4` under `[OPTIONS]`, with your own factor, and `Accuracy 0.00001`.
2. Set the demand to 0 at the junctions of the taps in unsupplied-taps.csv, which tap-map.csv names.
   Mend or delete any part that has no tank.
3. Make each tank a reservoir whose head is its elevation plus its level. Otherwise EPANET lets no
   water into a full tank, or out of an empty one.
4. Run a single period with demand-driven analysis, which are the defaults.

The pressure at each tap's junction should then be its `model_pressure_m`. EPANET has its own
constants and doesn't read your formula file, so expect a difference if yours aren't the same, and
always with `D-W`.

## Input
Give it one or more FeatureCollections, such as one for pipes and one for points. Every feature needs
an `id` that's unique among its kind. A LineString or a MultiLineString is a pipe, and a Point has a
`kind`.

| Kind | Required properties | Optional properties |
|-|-|-|
| pipe | `diameter_mm`, `roughness` (in the formula's terms) | |
| `tank` | `elevation_m` (of its floor), `diameter_m`, `height_m` | `level_m` (full by default) |
| `tap` | `liters_per_day` (a whole number) | |
| `valve` | | `closed`, `loss_coefficient`, `pipe` |
| `pump` | `flow_lps` and `head_m` (its duty point) | `closed`, `reversed`, `pipe` |
| `fitting` | | |

A fitting joins all the lines within its reach. A roughly drawn junction may need one, since it can
look like two pipes that pass each other. Only a tank is a source, and an empty one counts too, so
map a borehole as a tank.

An end that's drawn on another pipe, to within 1 cm, joins it there. A real gap stays open if the
pipes already lead round it within four snap distances, so **a small, roughly drawn bypass needs a
smaller `--snap`.**

A pump pushes in the direction that its line was drawn, unless it's `reversed`. `pipe` is the id of
the line that a valve or a pump is in, and is asked for where that's unclear. Any point may have
`elevation_m`, and a third coordinate serves too, on a line or a point. One of exactly 0 counts as
none, but `elevation_m: 0` means 0. A junction with no elevation takes the nearest along the pipes,
which may be any vertex's, and the highest on a tie.

A map is refused if a valve or a pump has no pipe within reach, or if a tap or a tank is equally
near two pipes that aren't joined close by with no valve or pump in between. An exact tie that
isn't refused goes to the pipe that's read first.

A valve or a pump is refused too if it seems to shut off nothing: it's on an empty stub just past a
branch, it's where two pieces of a pipe overlap, or it has only an empty dead end on one side, whose
tip is within the snap distance of another line. Setting its `pipe` lifts that refusal, and repairs.csv then lists it as
`shuts off nothing`. **A piece that's joined at both ends is still a bypass,** so a valve or a pump
on it or beside it can be led round with no warning.

A formula file says that head loss is proportional to
`length * flow^flow_exponent * roughness^roughness_exponent / diameter^diameter_exponent`, and its
`headloss` is EPANET's name for the formula: `H-W`, `C-M` or `D-W`. formulas/ has the first two.
Darcy-Weisbach can only be approximated in this form, with a fixed friction factor.

`--peak` also needs the file's `coefficient`, a positive number that multiplies the formula to give
meters of head, with length and diameter in meters and flow in cubic meters a second. Other runs
don't read it.

## Output
| File | Contents |
|-|-|
| model.inp | The reduced model. Demands are in cubic meters a day, to three places. |
| pipe-map.csv | For each stretch of each old pipe, its new pipe or why it was left out. |
| tap-map.csv | The junction that carries each tap's demand. With `--peak`, also `mapped_pressure_m`, `model_pressure_m` and `shift_m` (model less mapped), which are empty for an unsupplied tap. |
| unsupplied-taps.csv | The taps without a source, with the reason and the place. |
| repairs.csv | Each gap that was closed, each junction of four or more ends with no fitting or tank, and each crossing, nearby end and point that was left apart. Each part with no tank has a row too, with its narrowest gap to a part that has one, if that's 50 m or less. So does each valve or pump that `shuts off nothing`, with its mapped place and no gap. |

## How far to trust it
### Proved
The *full network* is the map once it's repaired, and the *reduced network* is what's left after
simplifying. These rules hold in every run that finishes, but they share three gaps:
- **Reading** the files and the options is only tested.
- **Repairing** the map as it was meant is only tested: which lines are within a point's reach, which
  line an end is joined to, and which way a pump faces. A wrong repair can make a dry tap count as
  supplied, so check repairs.csv.
- **Writing** the files and the summary is only tested, except for model.inp's total demand and
  its number of junctions.

| What's proved | Where the proof stops |
|-|-|
| The demands in model.inp add up to exactly the map's. | That each tap's demand is written at its own junction is only tested. |
| Every tank, pump, valve and tap is in the reduced network, with its size, settings or demand. | Their places are only tested. |
| In the full network, a tap that has a mapped elevation is at a junction that's no lower. | That the junction has just the highest of its taps' is only tested, as are all other elevations but a tank's, and taking the junction's from the head to give a pressure. A tap that's moved has its new junction's elevation. |
| In the full network, two lines that both run on past a place are joined there only if a fitting is within reach. Simplifying makes no new connection, and no way round a valve or a pump. | A pipe that's drawn in two pieces is two lines, so it may be joined where they meet on another. |
| In the full network, each valve and pump cuts a line within its reach, which is the one that it names if it names one. | That it shuts anything off isn't proved, since a repair may lead round it. Finding those on an empty dead end or an overlap is only tested. |
| A tap starts on a line within its reach, if there is one. Simplifying never moves it past a valve or a pump. | Which line it starts on is only tested, as is which side of a nearby valve a tap or a branch is on. |
| Simplifying takes no tap's source away, and gives none a source. The rows for unsupplied-taps.csv are exactly the taps that no tank's water can reach in the reduced network. | Their reasons and places are only tested. |
| The search for cut-off parts finds each part with no tank once, and no other part. | Telling it which lines have tanks, measuring each gap and making the row in repairs.csv are only tested. |
| `--drop-cut-off` takes out just the parts that have no tank, tap, valve or pump. It takes nothing that's connected to a tank, even through a closed valve or pump. Each stretch that it takes gets a row for pipe-map.csv, as `cut off from every tank`. | That repairs.csv lists those parts too is only tested. So is that the rest is simplified as if they'd never been mapped. |
| The full network's pipes cover every line from end to end. | Their lengths, diameters and roughness are only tested, as is tracing trimmed and combined pipes to pipe-map.csv. |
| model.inp has no more junctions than `--max-junctions`. A limit that the full network already meets is never refused as too small. | That a tighter limit is met whenever trimming and combining can meet it is only tested. |
| `--peak` alone changes nothing in the reduced network, and nor does a `--max-shift` that the usual model meets. Just the supplied taps get pressures, from the full network and from the reduced one. | That the pressures are right isn't proved: see below. That the reduced network is rounded for them just as in model.inp is only tested. |
| Nothing is written if the map or the limit is refused. | The saving itself is only tested. |

The claims are on `convert`, `assemble`, `draft` and `simplify`, and in src/main.stet,
src/cut_off.stet, src/abandoned.stet, src/reports.stet and src/pressure.stet. src/rules.stet and
src/plan.stet define most of their terms.

### Checked on every run
The proofs rely on these checks, which stop the program before it writes anything. Only tests show
that they never do.
- Each simplifying step is allowed: it moves no tank, valve or pump, puts no tap on a tank's node,
  and drops a parallel pipe only if its twin stays.
- Each line has some length, and is cut only between its ends.
- No column of a junction's row has a space, a line break or a `;` in it.
- With `--max-shift`, the finished model is rounded as it's written and solved afresh, and no
  supplied tap's shift is over the bound by more than a thousandth of a millimeter. It's proved that
  no model is returned without passing this check.

With `--peak`, each set of flows is also checked against every pipe's, valve's and pump's law. If
the misfits add up to more than 1 mm of head, the flows count as unsolved. That happens with heads
of many millions of meters.

### Only tested
Besides the gaps above:
- That a clear map is accepted, and that an unclear one is refused.
- That an exactly drawn loop keeps its connections, in any order of the file.
- That no dead end is trimmed from farther out than `--trim`.
- That combined pipes lose the same head.
- That pressures are right to 1 cm. Generated networks are checked against the laws above.
- That `--max-shift` alone never causes a refusal, that the number in a refusal can be asked for, and
  that a refusal leaves no harmless move untaken.
- That names in model.inp are unique, and that a tank has its node to itself.
- Converting coordinates, estimating elevations, and the rest of repairs.csv.

src/convert.tests reads the files back for generated, roughly drawn maps whose connections are
known. test/large_camp.py does so for a map of 62,500 lines, which takes about a second to convert.
test/broken_camp.py checks the rows for 19,600 parts with no tank, and leaves them out, which
takes no longer. test/many_valves.py has 20,000 valves in small bypasses and on stubs.
test/looped_camp.py solves model.inp itself for two looped camps of 5,000 pipes, which take about
two seconds each with both options. That time grows with the square of the size if many taps have
to move, and is over a minute for the 62,500 lines.
No test loads a model into EPANET itself.
