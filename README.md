# pipemodel

pipemodel turns a hand-drawn map of a water network into a model for the EPANET flow simulator. It's
for engineers, such as those at a refugee camp, whose pipes are mapped as lines and whose tanks,
taps, valves and pumps are separate points.

A simulator needs pipes that meet exactly, and may allow only so many junctions. So pipemodel first
*repairs* the map: it joins ends that nearly meet, and splits pipes at their branches. Then it
*simplifies* it: it trims short dead ends, and replaces chains and parallel runs with single pipes
that resist the flow as much. Along with the model, it tells you what became of each pipe, which
taps have no source, and which places to check on the ground.

## Making a model
Build the program, and run it on the example camp, from the top of this project:

    stet build
    tmp/main examples/camp.geojson --formula formulas/hazen-williams.json --max-junctions 12 --out tmp/camp

It prints this summary:

    Mapped:  17 junctions, 15 pipes, 27,155 liters a day
    Reduced: 12 junctions, 9 pipes, 27,155 liters a day
    Taps without a source: 1 of 6
    Places to check in repairs.csv: 8
    Warning: no tank is connected to 2 junctions, so the simulator may refuse the model

The warning is there because one block's pipe stops 4 m short of the main, which is too far to be
joined. A part with no tank stays in the model, so you would mend that gap in the map and run the
command again. The folder tmp/camp now has five files:

| File | What it holds |
|-|-|
| model.inp | This is the model, for EPANET. Its demands are in cubic meters a day, to three places. |
| repairs.csv | It lists the places to check, such as the gaps that were closed. **Read it before you trust the model.** |
| unsupplied-taps.csv | It lists the taps that have no source, each with the reason and the place. |
| pipe-map.csv | For each stretch of each mapped pipe, it gives the new pipe or the reason for leaving it out. |
| tap-map.csv | It gives the junction that carries each tap's demand. |

### Drawing your map
A map is one or more GeoJSON FeatureCollections, such as one file for pipes and one for points. This
one has a pipe that leads from a tank to a tap:

```json
{"type": "FeatureCollection", "features": [
  {"type": "Feature",
   "geometry": {"type": "LineString", "coordinates": [[34.82, 3.72], [34.821, 3.72]]},
   "properties": {"id": "main", "diameter_mm": 50, "roughness": 140}},
  {"type": "Feature",
   "geometry": {"type": "Point", "coordinates": [34.821, 3.72]},
   "properties": {"id": "school", "kind": "tap", "liters_per_day": 3000, "elevation_m": 597}},
  {"type": "Feature",
   "geometry": {"type": "Point", "coordinates": [34.82, 3.72]},
   "properties": {"id": "hill", "kind": "tank", "elevation_m": 612, "diameter_m": 6, "height_m": 3}}
]}
```

Every feature needs an `id` that's unique among its kind. A LineString or a MultiLineString is a
pipe, and a Point says what it is in its `kind`.

| Kind | Required properties | Optional properties |
|-|-|-|
| pipe | `diameter_mm`, `roughness` (in the formula's terms) | |
| `tank` | `elevation_m` (of its floor), `diameter_m`, `height_m` | `level_m` (full by default) |
| `tap` | `liters_per_day` (a whole number) | |
| `valve` | | `closed`, `loss_coefficient`, `pipe` |
| `pump` | `flow_lps` and `head_m` (its duty point) | `closed`, `reversed`, `pipe` |
| `fitting` | | |

- Lines that merely cross aren't joined. Put a fitting where they really meet, and it joins the
  lines within its reach. A roughly drawn junction may need one too, since it can look like two
  pipes that pass each other.
- Only a tank is a source, and an empty one counts too, so map a borehole as a tank.
- A pump pushes in the direction that its line was drawn, unless it's `reversed`.
- `pipe` is the id of the line that a valve or a pump is in. You're asked for it if that's unclear.
- Any point may have `elevation_m`, and a third coordinate serves too, on a line or a point. A third
  coordinate of exactly 0 counts as unknown, but `elevation_m: 0` means sea level.

### Options
| Option | Meaning |
|-|-|
| `--formula FILE` | This file has the resistance formula, and is required. formulas/ has Hazen-Williams and Chezy-Manning. |
| `--out FOLDER` | The files go here, in place of an earlier run's. It's required. |
| `--max-junctions N` | This is the simulator's limit. Taps along chains are moved to neighboring junctions until it's met. |
| `--snap METERS` | This is the widest gap to close, and a point's *reach*: the farthest that it may be from its pipe. It's 1 by default. |
| `--trim METERS` | This is the longest dead end to trim, and is 10 by default. A trimmed dead end's taps move to where it branched off. |
| `--meters` | The coordinates are projected meters, and not longitude and latitude. |
| `--drop-cut-off` | It leaves out the parts that have nothing but pipes. |
| `--peak FACTOR` | It reports each tap's pressure before and after simplifying, when taps draw this many times their average flow. The factor is from 1 to 100. |
| `--max-shift METERS` | Simplifying may shift no supplied tap's pressure by more than this, up or down. It's 0.01 or more, and needs `--peak`. |

The program exits with 0 if the model was written, 1 if the limit can't be met, 2 for bad input or
flows that can't be solved, and 3 if the files can't be saved. Nothing is written for 1 or 2.

## Checking pressures
Simplifying moves some taps, which shifts their pressures. To see how far, add `--peak 4` to the
example. Two more lines then come before the warning:

    Lowest pressure at peak: 17.73 m, at tap school
    Largest shift in pressure: 0.91 m, at tap school

The lowest pressure is from before simplifying. tap-map.csv also gains `mapped_pressure_m`,
`model_pressure_m` and `shift_m` (model less mapped), which are empty for an unsupplied tap. To keep
the shifts smaller, give a bound:

    tmp/main examples/camp.geojson --formula formulas/hazen-williams.json --max-junctions 12 --out tmp/camp \
      --peak 4 --max-shift 0.5

It passes over the move that shifted the school's pressure, and meets the limit by another:

    Largest shift in pressure: 0.06 m, at tap a-1

With `--max-junctions 11` it can't meet both. It then exits with 1 and says that it reached 12
junctions, which is a limit that you can ask for. A smaller model within the bound may still exist.
If the usual model is within the bound, that's the one that's written.

## Leaving out abandoned pipes
A map often has old pipes that lead nowhere. repairs.csv calls every part that has no tank
`cut off from every tank`. Such a part is *abandoned* if it has no tap, valve or pump either, and
`--drop-cut-off` leaves just the abandoned parts out of the model. It works with every other option,
and adds a line like this after `Places to check`, with their mapped length:

    Cut-off parts left out: 2, with 1,235 m of pipe

They go before any tap is moved, and don't count against `--max-junctions`. pipe-map.csv lists their
stretches as `cut off from every tank`. repairs.csv and the `Mapped:` line don't change, while the
`Reduced:` line and the warnings describe the model that's written. A pipe that's only behind a
closed valve or pump isn't cut off, and stays.

**A cut-off part that has a tap, a valve or a pump stays too,** since the model keeps all of the
demand and the equipment. The example's block is one. Such a part counts against the limit, and you
still get the warning that no tank is connected to it. Mend its gap, or delete those points from the
map if they're disused.

## Known limits
- A line that's drawn twice doubles its capacity, and two pumps at one place are in series. Neither
  is listed in repairs.csv.
- `closed` on a pipe, or a misspelled optional property, is ignored.
- `--meters` takes Web Mercator at face value. Flattening degrees can move a pressure by centimeters
  over tens of kilometers.
- repairs.csv omits a gap that the pipes lead round, a bend that touches another pipe, and, rarely,
  a crossing at a vertex.
- A gap at a valve may be closed to a pipe that runs alongside.
- A valve inside a short bypass that's drawn as one line is refused, until `--snap` is smaller.
- Two runs at once into one folder can leave files from both.

## How far to trust it
Some of the program's rules are proved, which means that the compiler has shown that they hold for
every map, in every run that finishes. The others are only tested on many maps.

### What's proved
The proofs cover the middle of the job. Reading your files and options is only tested, and so is
writing out the results, except where the list says otherwise. **Nor is it proved that the map is
repaired as you meant it:** which lines are within a point's reach, which line an end is joined to,
and which way a pump faces. A wrong repair can make a dry tap count as supplied.

- **No demand is lost.** The demands in model.inp add up to exactly the map's. That each tap's is
  written at its own junction is only tested.
- **No equipment is lost.** The model has every tank, pump, valve and tap, with its size, settings
  or demand. Their places are only tested.
- **No pipe is lost in repairing.** The repaired pipes cover every line from end to end. Their
  lengths, diameters and roughness are only tested, as is tracing trimmed and combined pipes to
  pipe-map.csv.
- **Crossing lines stay apart.** Two lines that both run on past a place are joined there only if a
  fitting is within reach, and simplifying makes no new connection. But a pipe that's drawn in two
  pieces is two lines, so it may be joined where they meet on another.
- **Each valve and pump cuts a line** within its reach, which is the one that it names if it names
  one. Simplifying makes no way round it. That it shuts anything off isn't proved, since a repair may
  lead round it. Finding those that shut off nothing is only tested.
- **No tap is moved past a valve or a pump.** A tap starts on a line within its reach, if there is
  one. Which line that is, and which side of a nearby valve a tap or a branch starts on, is only
  tested.
- **Simplifying takes no tap's source away, and gives none a source.** The taps that are chosen for
  unsupplied-taps.csv are exactly those that no tank's water can reach in the model. Their reasons
  and places are only tested.
- **The limit is kept.** model.inp has no more junctions than `--max-junctions`, and a limit that the
  repaired map already meets is never refused. That a tighter one is met whenever trimming and
  combining can meet it is only tested.
- **The search for cut-off parts finds each part with no tank once,** and no other part. Telling it
  which lines have tanks, measuring each gap and making the row in repairs.csv are only tested.
- **`--drop-cut-off` takes out just the abandoned parts,** and so nothing that's connected to a tank,
  even through a closed valve or pump. Each stretch that it takes gets its row for pipe-map.csv. That
  repairs.csv lists those parts too, and that the rest is simplified as if they'd never been mapped,
  is only tested.
- **Before simplifying, no tap's junction is below the tap's mapped elevation.** All else about
  junctions' elevations is only tested, as is subtracting them from the heads to give pressures.
- **Asking for pressures doesn't change the model.** Nor does a `--max-shift` that the usual model
  meets. Just the supplied taps get pressures, from before simplifying and after. That those are
  right, and go by the model's numbers just as model.inp rounds them, is only tested.
- **Nothing is written if the map or the limit is refused.**

To read the claims themselves, run `stet prove --list-claims`.

### What's checked on every run
The proofs rely on these checks, which stop the program before it writes anything. Only tests show
that they never have to.
- No simplifying step moves a tank, a valve or a pump, puts a tap on a tank, or drops a parallel pipe
  unless its twin stays.
- Each line has some length, and is cut only between its ends.
- No value in a junction's row of model.inp has a space, a line break or a `;` in it.
- With `--max-shift`, the finished model is rounded as it's written and solved afresh, and no
  supplied tap's shift is over the bound by more than a thousandth of a millimeter. It's proved that
  no model is written without passing this check.

With `--peak`, each set of flows is also checked against every pipe's, valve's and pump's law. If
the misfits add up to more than 1 mm of head, the flows count as unsolved. That happens with heads
of many millions of meters.

### What's only tested
Besides what's named above, only tests show these things:
- A clear map is accepted, and an unclear one is refused.
- An exactly drawn loop keeps its connections, in any order of the file.
- No dead end is trimmed from farther out than `--trim`.
- Combined pipes lose the same head as those that they replace.
- Pressures are right to 1 cm.
- `--max-shift` alone never causes a refusal, the number in a refusal can be asked for, and a refusal
  leaves no harmless move untaken.
- Names in model.inp are unique, and no tank shares a junction with a tap or another tank.
- Coordinates are converted, elevations are estimated and repairs.csv is filled in as described.

The tests read the files back for generated, roughly drawn maps whose connections are known. The
scripts in test/ run the built program on a map of 62,500 lines, on 19,600 parts with no tank, on
20,000 valves, and on two looped camps of 5,000 pipes, whose model.inp they solve for themselves.
Each run takes a few seconds at most. But with `--max-shift`, the time grows with the square of the
size if many taps have to move, and is over a minute for the 62,500 lines. **No test loads a model
into EPANET itself.**

To check all of this, run `stet prove --thorough`, and then `stet test --thorough --scripts`.

## Finer rules
[NOTES.md](NOTES.md) has the rest of these.

### Gaps and unclear places
An end that's drawn on another pipe, to within 1 cm, joins it there. A real gap stays open if the
pipes already lead round it within four snap distances, so **a small, roughly drawn bypass needs a
smaller `--snap`.**

A map is refused if it doesn't make clear which pipe a point is on, or what a valve or a pump shuts
off. The message names each such point, and says how to mend it.

A valve or a pump is refused too if it seems to shut off nothing: it's on an empty stub just past a
branch, it's where two pieces of a pipe overlap, or it has only an empty dead end on one side, whose
tip is within the snap distance of another line. If you set its `pipe`, it's left as it was drawn,
and listed in repairs.csv. **A piece that's joined at both ends is still a bypass,** so a valve or a
pump on it or beside it can be led round with no warning.

### What repairs.csv lists
Apart from the known limits above, it has a row for each of these:
- A gap was closed, or a branch was joined.
- Four or more ends meet with no fitting or tank.
- A crossing, a nearby end or a point was left apart.
- A valve or a pump `shuts off nothing`. The row has its mapped place, and no gap.
- A part has no tank. The row has its narrowest gap to a part that has one, if that's 50 m or less.

### Elevations and pressures
A tap's pressure is the head at its junction less that junction's elevation, so it's only as good as
the map's elevations. A junction takes the highest elevation of the taps that are mapped there, so
**a lower tap that shares it has its pressure understated.** Failing that, it takes the highest of
its other points', apart from tanks, and then of its lines'. If it still has none, it takes the
nearest along the pipes, which is another junction's or any vertex's, and the highest on a tie. A
tap that's moved has its new junction's elevation, and doesn't change it.

Supplied taps draw their peak flow even at a negative pressure, and the others draw nothing.
A tank holds its head at its elevation plus its level. An open valve loses
`loss_coefficient * velocity^2 / (2 * 9.81)`. An open pump adds
`head_m * (4 - (flow / flow_lps)^2) / 3`, and never runs backward.

### Getting the same pressures in EPANET
model.inp has the average demands, with or without `--peak`. In a copy of it:
1. Add `Demand Multiplier 4` under `[OPTIONS]`, with your own factor, and `Accuracy 0.00001`.
2. Set the demand to 0 at the junctions of the taps in unsupplied-taps.csv, which tap-map.csv names.
   Mend or delete any part that has no tank.
3. Make each tank a reservoir whose head is its elevation plus its level. Otherwise EPANET lets no
   water into a full tank, or out of an empty one.
4. Run a single period with demand-driven analysis, which are the defaults.

The pressure at each tap's junction should then be its `model_pressure_m`. EPANET has its own
constants and doesn't read your formula file, so expect a difference if yours aren't the same, and
always with `D-W`.

### Writing a formula file
A formula file says that head loss is proportional to
`length * flow^flow_exponent * roughness^roughness_exponent / diameter^diameter_exponent`, and its
`headloss` is EPANET's name for the formula: `H-W`, `C-M` or `D-W`. Darcy-Weisbach can only be
approximated in this form, with a fixed friction factor.

`--peak` also needs the file's `coefficient`, a positive number that multiplies the formula to give
meters of head, with length and diameter in meters and flow in cubic meters a second. Other runs
don't read it.
