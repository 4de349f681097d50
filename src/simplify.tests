import ./networks { Part, hazen_williams, network_of }

fn model_of(parts: [Part], max_junctions: Size? = none) -> Model {
  simplify(network_of(parts), hazen_williams, Goal { trim_m: 10.0, max_junctions })
}

// Each pipe as its two ends and its length.
fn Model.outline(self) -> List<Text> {
  @network.pipes
    .map(pipe => {
      "{min(pipe.from, pipe.to)}-{max(pipe.from, pipe.to)} {pipe.dimensions.length_m}"
    })
    .sorted()
}

fn Model.tap_nodes(self) -> List<Size> { @network.taps.map(placed => placed.node) }

test "chains and parallel runs inside one another become one pipe" {
  ring: List<Part> = [:pipe(1, 2, 40), :pipe(2, 3, 60), :pipe(3, 1, 100)]
  model = model_of(ring + [:tank(0), :pipe(0, 1, 100), :tap(3, 9)])
  expect model.outline() == ["0-3 200"]

  // 50 mm * (200 / (100 + 100 / 2^1.852))^(1 / 4.871)
  expect model.network.pipes[0].dimensions.diameter_mm.to_fixed(2) == "54.82"
}

test "a small dead end is trimmed, and its tap moves to where it branched off" {
  model = model_of([:tank(0), :pipe(0, 1, 50), :pipe(1, 2, 11), :pipe(1, 3, 10), :tap(3, 9)])
  expect model.outline() == ["0-1 50", "1-2 11"]
  expect model.tap_nodes() == [1]
  expect model.omitted.map(gone => (gone.stretch.line_id, gone.reason)) == [("3", :dead_end)]
}

test "a long dead end isn't trimmed away in short pieces" {
  model = model_of([:tank(0), :pipe(0, 1, 6), :pipe(1, 2, 6), :pipe(2, 3, 6), :pipe(3, 4, 6)])
  expect model.outline() == ["0-3 18"]
}

test "trimming stops at a valve" {
  expect model_of([:pipe(0, 1, 50), :valve(1, 2), :pipe(2, 3, 2), :tap(3, 9)]).tap_nodes() == [2]
}

test "trimming doesn't put a tap in a tank" {
  expect model_of([:tank(0), :pipe(0, 1, 2), :tap(1, 0)]).tap_nodes() == [1]
}

test "taps along a chain move only to meet the limit, the least disruptive first" {
  taps: List<Part> = [:tap(1, 900), :tap(2, 10), :tap(3, 5)]
  chain = taps + [:tank(0), :pipe(0, 1, 20), :pipe(1, 2, 50), :pipe(2, 3, 30)]
  expect model_of(chain).tap_nodes() == [1, 2, 3]
  expect model_of(chain, 3).tap_nodes() == [1, 2, 3]
  expect model_of(chain, 2).tap_nodes() == [1, 3, 3]
  expect model_of(chain, 1).tap_nodes() == [3, 3, 3]
  expect model_of(chain, 0) fails TooManyJunctions { fewest: 1, allowed: 0 }

  // Stray scraps and loops vanish, so they don't count against the limit.
  expect model_of(chain + [:pipe(5, 6, 1), :pipe(7, 7, 80)], 3).tap_nodes() == [1, 2, 3]
}

test "a tap between two tanks keeps its junction" {
  expect model_of(
    [:tank(0), :tank(2), :pipe(0, 1, 5), :pipe(1, 2, 5), :tap(1, 9)],
    0,
  ) fails TooManyJunctions { fewest: 1, .. }
}
