import random
import ./assemble { assemble }
import ./fixtures/drawings { drawing_of }
import ./fixtures/networks { network_of }
import ./survey { Survey }

test "a node takes the nearest elevation along its pipes, if there is one" {
  var network = network_of([:pipe(0, 1, 10), :pipe(1, 2, 30), :valve(2, 3), :pipe(3, 4, 35)])
  network.nodes[0].elevation_m = 500.0
  network.nodes[4].elevation_m = 480.0
  estimate_missing(edit network, [])
  nodes = network.nodes[..6]
  expect nodes.map(node => node.elevation_m) == [500.0, 500.0, 480.0, 480.0, 480.0, none]
  expect nodes.map(node => node.is_elevation_estimated) == [false, true, true, true, false, false]
}

type Height = Int where 1 <= it <= 9
type Station = Int where 0 <= it <= 12

// Of the vertices of a straight pipe, which may repeat, the nearest that has a height.
fn nearest_height(vertices: [(Station, Height?)], tap: Station) -> F64? {
  offers = vertices.filter_map(((at, height)) => some(((at - tap).abs(), -(try height))))
  offers.min().map(((_, depth)) => F64(-depth))
}

test "a tap is between its neighbors' heights, or takes the nearest, or the highest on a tie" (
  inner: [(Station, Height?); 4],
  ends: [Height?; 2],
  taps: [Station; 3],
  is_reversed: Bool,
) {
  var vertices: List<(Station, Height?)> = [(0, ends[0])]
  vertices.append(inner.sorted_by(vertex => vertex.0))
  vertices.push((12, ends[1]))
  if is_reversed { vertices.reverse() }

  // A step of 0.7 m makes ties inexact.
  var sketch = "pipe a {vertices.map(vertex => "{F64(vertex.0) * 0.7},0").join(" ")}"
  for id, at in taps { sketch.add("; tap {id} {F64(at) * 0.7},0") }
  var drawing = drawing_of(sketch)
  for at, (_, height) in vertices {
    drawing.lines[0].vertices[at].elevation_m = height.map(meters => F64(meters))
  }

  built = assemble(Survey.of(drawing, :meters), 1.0).network
  for id, at in taps {
    found = built.nodes[built.taps[id].node].elevation_m
    before = vertices.filter(vertex => vertex.0 <= at).map(vertex => vertex.0).max() else 0
    after = vertices.filter(vertex => vertex.0 >= at).map(vertex => vertex.0).min() else 12
    low = vertices.filter_map(vertex => if vertex.0 == before { vertex.1 } else { none }).first()
    high = vertices.filter_map(vertex => if vertex.0 == after { vertex.1 } else { none }).first()
    if before < after and low is some(from) and high is some(to) {
      expected = F64(from) + F64((to - from) * (at - before)) / F64(after - before)
      expect found is some(meters) and (meters - expected).abs() < 1e-9
    } else {
      expect found == nearest_height(vertices, at)
    }
  }
}

test "a vertex's height reaches a tap through a branch and a valve" {
  var drawing =
    drawing_of("pipe a 0,0 49,0 90,0; pipe b 50,0 50,20; valve v 50,5; tap t 50,20; tap u 40,0")
  drawing.lines[0].vertices[1].elevation_m = 619.0
  drawing.points[2].elevation_m = 600.0
  built = assemble(Survey.of(drawing, :meters), 1.0).network
  expect built.taps.map(placed => built.nodes[placed.node].elevation_m) == [619.0, 600.0]
  expect built.taps.map(placed => built.nodes[placed.node].is_elevation_estimated) == [true, false]
}

fn highest(heights: [Height?]) -> F64? {
  heights.filter_map(height => height).max().map(meters => F64(meters))
}

test "a junction takes the highest of its taps, or else of its other points, or else of its lines" (
  taps: [Height?; 2],
  others: [Height?; 2],
  lines: [Height?; 3],
  tank: Height,
  seed: u64,
) {
  var drawing = drawing_of(
    "pipe a -9,0 -0.4,0; pipe b 0,0 0,9; pipe c 9,0 0.4,0; "
      + "tap t 0,-0.2; tap u 0,-0.5; fitting f 0,0; valve v 0,0 b; tank k 0,-0.5"
  )
  for at, height in taps[..] + others + [some(tank)] {
    drawing.points[at].elevation_m = highest([height])
  }

  for line, vertex in [1, 0, 1] {
    drawing.lines[line].vertices[vertex].elevation_m = highest([lines[line]])
  }

  var rng = random.new(seed)
  rng.shuffle(edit drawing.points)
  rng.shuffle(edit drawing.lines)
  built = assemble(Survey.of(drawing, :meters), 1.0).network
  expected = highest(taps) else highest(others) else highest(lines)
  expect built.taps.all(placed => built.nodes[placed.node].elevation_m == expected)
  expect built.nodes[built.devices[0].to].elevation_m == (highest([others[1]]) else expected)
}
