# pipemodel

Turns a hand-mapped water network (GeoJSON) into a compact model for the EPANET flow simulator. It
joins nearby ends, splits pipes at branches, trims small dead ends, and replaces chains and parallel
runs with equivalent pipes.

    stet build
    tmp/main examples/camp.geojson --formula formulas/hazen-williams.json --max-junctions 12 --out tmp/camp

This example has one block whose pipe stops 4 m short of the main, so it prints:

    Mapped:  17 junctions, 15 pipes, 27,155 liters a day
    Reduced: 12 junctions, 9 pipes, 27,155 liters a day
    Taps without a source: 1 of 6
    Places to check in repairs.csv: 7
    Warning: no tank is connected to 2 junctions, so the simulator may refuse the model

| Option | Meaning |
|-|-|
| `--formula FILE` | The resistance formula. Required. |
| `--out FOLDER` | Where to write. An earlier run's files are replaced. Required. |
| `--max-junctions N` | The simulator's limit. Taps along chains are moved to neighboring junctions until it's met. |
| `--snap METERS` | The widest gap to close, and the farthest that a point may be from its pipe. 1 by default. |
| `--trim METERS` | The longest dead end to trim. Its taps move to where it branched off. 10 by default. |
| `--meters` | The coordinates are projected meters, and not longitude and latitude. |

It exits with 0 if the model was written, 1 if the limit can't be met, 2 for bad input and 3 if the
files can't be saved. Nothing is written for 1 or 2.

## Input
Give it one or more FeatureCollections, such as one for pipes and one for points. Every feature needs
an `id` that's unique among its kind. A LineString or a MultiLineString is a pipe, and a Point has a
`kind`.

| Kind | Required properties | Optional properties |
|-|-|-|
| pipe | `diameter_mm`, `roughness` (in the formula's terms) | |
| `tank` | `elevation_m` (of its floor), `diameter_m`, `height_m` | `level_m` (full by default) |
| `tap` | `liters_per_day` (a whole number) | |
| `valve` | | `closed`, `loss_coefficient`, `pipe` |
| `pump` | `flow_lps` and `head_m` (its duty point) | `closed`, `reversed`, `pipe` |
| `fitting` | | |

A fitting joins all the lines within its reach. A pump pushes in the direction that its line was
drawn, unless it's `reversed`. `pipe` is the id of the line that a valve or a pump is in, and is
asked for where that's unclear. Any point may have `elevation_m`, and a third coordinate serves too.

A formula file says that head loss is proportional to
`length * flow^flow_exponent * roughness^roughness_exponent / diameter^diameter_exponent`, and its
`headloss` is EPANET's name for the formula: `H-W`, `C-M` or `D-W`. formulas/ has the first two.
Darcy-Weisbach can only be approximated in this form, with a fixed friction factor.

## Output
| File | Contents |
|-|-|
| model.inp | The reduced model. Demands are in cubic meters a day, to three places. |
| pipe-map.csv | For each stretch of each old pipe, its new pipe or why it was left out. |
| tap-map.csv | The junction that carries each tap's demand. |
| unsupplied-taps.csv | The taps without a source, with the reason and the place. |
| repairs.csv | Each gap that was closed, and each crossing, nearby end and point that was left apart. |

## How far to trust it
These are **proved** for every map, of the two stages that build the network and simplify it.
They cover runs that finish: each simplifying step checks that it's allowed, and stops the program
if it isn't. src/rules.stet defines the terms.
- Every tank, pump, valve and tap is in the model, with its properties.
- The junctions' demands add up to exactly the taps' demands.
- Simplifying moves a tap only along plain pipes, and never past a valve or a pump.
- A tap that has a route from a tank before simplifying has one afterward.
- A model is within the junction limit, and simplifying is refused only when there is a limit.
- Two lines run on through the same junction only if it's marked as having a fitting.

These are **only tested**:
- The geometry: which gaps are closed, that crossings without a fitting stay apart, and which side
  of a valve a tap starts on.
- That combined pipes lose the same head, that every old pipe is traced, and that the list of
  unsupplied taps is right.
- Which simplifying steps are chosen, and so whether a limit can be met.
- Reading the files, converting coordinates, estimating elevations, passing the network from stage to
  stage, and writing the files. test/large_camp.py checks the files for a map of 62,500 lines, which
  takes about a second to convert. No test loads a model into EPANET itself.
