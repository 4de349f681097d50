import vectors { Vec2, vec2 }
import ./assemble { Assembled, assemble }
import ./fixtures/drawings { survey_of }
import ./fixtures/repairs { seats_in }
import ./network { Network }
import ./survey { InvalidMap, Survey }

test "a valve on an empty stub past a branch has to be confirmed" {
  corner = "pipe a -20,0 0,0; pipe b -0.02,0 0,20"
  expect seats_in("{corner}; valve v 0,0").starts_with("valve v is on a stub")
  expect seats_in("{corner}; valve v 0,0 a") == "a 20"
  expect seats_in("{corner}; valve v 0,0; tap t 0,0") == "a 20, a 20"
}

test "a valve where two pieces overlap has to be confirmed" {
  overlap = "pipe a 0,0 50,0; pipe b {each("48.5", "47")},0.2 90,0.2"
  expect seats_in("{overlap}; valve v 49.25,0.2").starts_with("valve v is where two pipes overlap")
  expect seats_in("{overlap}; valve v 49.25,0.2 b").starts_with("b ")
}

const joined_pieces = "pipe a -20,0 -0.2,0; pipe b 0,0 20,0; tank k -20,0"

test "a valve before an empty dead end is refused, whatever shape that has" {
  beyond = each(
    "",
    "; pipe t 0.3,0.3 0.6,0.3",
    "; pipe t 0.3,0.3 0.6,0.3; pipe ring 0.3,0.3 0,30 9,30 0.3,0.3; pipe spur 5,30 5,60",
    "; valve w 0.05,0.3 s",
  )
  expect seats_in("{joined_pieces}; pipe s -0.3,0.3 0.3,0.3{beyond}; valve v -0.1,0.3")
    == "valve v is on an empty stub that ends near another pipe. Move it, or set its `pipe`"
}

test "a dead end isn't in doubt if it has a tap, or its tip is near only its own pipes" {
  expect seats_in("{joined_pieces}; pipe s -0.3,0.3 0.3,0.3; valve v -0.1,0.3; tap t 0.3,0.3")
    == "a 0, s 0.2, s 0.6"
  washout = "pipe s 5,0 5,3; pipe t 5,3 5,3.3; pipe u 5,3.3 5,3.6"
  expect seats_in("{joined_pieces}; {washout}; valve v 5,2.5") == "a 0, s 2.5"
}

type Decimeters = Int where -12 <= it <= 12
data Place { x: Decimeters, y: Decimeters }
type Percent = Int where 0 <= it <= 100
type Kind = valve | pump

fn Place.position(self) -> Vec2<F64> { vec2(F64(@x), F64(@y)).scale(0.1) }

fn written(position: Vec2<F64>) -> Text { "{position.x},{position.y}" }

// A main with a break in it, and short pieces about the break. Each piece may carry on from the one
// before it, and may have a valve or a pump in it.
data Repair { gap: Decimeters, pieces: [Scrap; 3], tap: Place?, is_in_use: Bool }
data Scrap { from: Place?, to: Place, device: (Kind, Percent)? }

// Each device has the same id as its piece, and names it unless it's the one that's `unnamed`.
fn Repair.sketch(self, unnamed: Str = "") -> Text {
  var sketch = "pipe a -20,0 0,0; pipe b {F64(@gap) / 20.0},0 20,0"
  var last = Place { x: 0, y: 3 }.position()
  if @is_in_use { sketch.add("; tank k -20,0; tap t 20,0") }
  if @tap is some(place) { sketch.add("; tap u {written(place.position())}") }
  for at, piece in @pieces {
    (from, to) = (piece.from?.position() else last, piece.to.position())
    if from == to { continue }
    sketch.add("; pipe {at} {written(from)} {written(to)}")
    last = to
    (kind, share) = piece.device else continue
    name = if "{at}" == unnamed { "" } else { "{at}" }
    sketch.add("; {kind} {at} {written(from.mix(to, F64(share) / 100.0))} {name}")
  }

  sketch
}

fn links_of(network: Network) -> List<(Size, Size)> {
  network.devices.map(link => (link.from, link.to))
    + network.pipes.map(pipe => (pipe.from, pipe.to))
}

// The rule, worked out slowly from the finished network.
fn has_empty_side_near_a_line(survey: Survey, network: Network, device: Size) -> Bool {
  var others = links_of(network)
  (inlet, outlet) = others.remove(device)
  [inlet, outlet].any(start => {
    var side = Set.of([start])
    for _ in network.nodes {
      for (from, to) in others {
        if side.has(from) or side.has(to) { side.extend([from, to]) }
      }
    }

    is_empty = not side.has_all(Set.of([inlet, outlet]))
      and not network.taps.any(placed => side.has(placed.node))
      and not network.tanks.any(placed => side.has(placed.node))
    own_lines = [network.devices[device].device.id]
      + network.pipes
        .filter(pipe => side.has(pipe.from))
        .flat_map(pipe => { pipe.stretches.map(stretch => stretch.line_id) })
    is_empty and side.any(node => {
      is_tip = links_of(network).sum(link => [link.0, link.1].count(end => end == node)) == 1
      is_tip and survey.index()
        .passes_near(network.nodes[node].position, 1.0)
        .any(pass => { not own_lines.has(survey.lines[pass.spot.line].id) })
    })
  })
}

fn problems_in(sketch: Str) -> List<Text> {
  _ = assemble(survey_of(sketch), 1.0) catch InvalidMap(refusal) { return refusal.problems }
  []
}

fn Assembled.idle_rows(self) -> List<Text> {
  @findings
    .filter(found => found.outcome.text == "shuts off nothing")
    .map(found => found.features.join(" + "))
}

test "a device on an empty dead end near a line is refused, or listed if it names its pipe" (
  repair: Repair,
) {
  survey = survey_of(repair.sketch())
  built = assemble(survey, 1.0) catch InvalidMap(_) { return }
  for device, point in survey.points.filter(point => point.item is :device(_, _)) {
    is_idle = has_empty_side_near_a_line(survey, built.network, device)
    rows = built.idle_rows().count(row => row == point.label())
    if is_idle { expect rows == 1 }

    // Without its name, one that touches a second line might sit on that.
    if survey.index().passes_near(point.position, 0.02).size > 1 { continue }
    problems = problems_in(repair.sketch(unnamed: built.network.devices[device].device.id))
      .filter(problem => problem.starts_with("{point.label()} "))
    if is_idle { expect not problems.is_empty() }
    if problems.any(problem => problem.contains("empty stub")) { expect is_idle }
    expect rows
      == problems.count(problem => problem.contains("stub") or problem.contains("overlap"))
  }
}
