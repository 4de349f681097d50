// Decides each junction's elevation, and fills in those that the map doesn't give. Lines are often
// drawn without any, and a tap that was moved to a junction at sea level would seem to have a huge
// pressure.
import ./chart { Chart }
import ./joints { Joints, Piece }
import ./network { Network, Pipe }
import ./plan
import ./seating { Seated }
import ./shortest { Search, Way }
import ./survey { Line }

// Each joint has the highest elevation of its taps, so that none seems to have more pressure than
// it does. Failing that, it has the highest of its other points', and then of its lines'.
pub fn at_joints(lines: [Line], joints: Joints, seated: [Seated]) -> List<F64?> {
  claim reach_their_taps(result, seated)

  unknown: List<F64?> = List.filled(joints.all.size, none)
  var of_taps = copy unknown, of_others = copy unknown, of_lines = copy unknown
  for at, entry in seated {
    invariant reach_their_taps(of_taps, seated[..at])

    joint = (entry.seat else continue).mark.joint
    match entry.point.item {
      :tap(_) => raise(edit of_taps[joint], entry.point.elevation_m)
      :device(_, _) | :fitting(_) => raise(edit of_others[joint], entry.point.elevation_m)
      :tank(_) => {}  // It may stand on a tower.
    }
  }

  for line, marks in joints.marks {
    for mark in marks {
      raise(edit of_lines[mark.joint], lines[line].shape.elevation_at(mark.station))
    }
  }

  List.filled_by(
    joints.all.size,
    joint => of_taps[joint] else of_others[joint] else of_lines[joint],
  )
}

spec fn reach_their_taps(elevations: [F64?], seated: [Seated]) -> Bool {
  every entry in seated {
    if plan.is_tap(entry) and entry.seat is some(seat) {
      elevations.get(seat.mark.joint) is some(ground_m)
        and plan.is_no_lower(ground_m, entry.point.elevation_m)
    }
  }
}

fn raise(edit highest_m: F64?, elevation_m: F64?) {
  given = elevation_m else return
  if highest_m is some(known) and not known < given { return }
  highest_m = given
}

// Gives each node that has none the nearest elevation along the pipes, which is another node's or a
// vertex's.
pub fn estimate_missing(edit network: Network, from_vertices: [Offer]) {
  claim identical(network, Network { ..old network, nodes: network.nodes })
  claim network.nodes.size == (old network).nodes.size
  claim every at, node in (old network).nodes {
    if node.elevation_m is not none { identical(network.nodes[at], node) }
  }

  var neighbors = List.filled(network.nodes.size, List<(Size, F64)>())
  pipes = network.pipes.map(pipe => (pipe.from, pipe.to, pipe.dimensions.length_m))
  for (from, to, length) in pipes + network.devices.map(link => (link.from, link.to, 0.0)) {
    neighbors[from].push((to, length))
    neighbors[to].push((from, length))
  }

  // The search starts from every elevation at once, and each way carries its own along.
  var search = Search<Offer>()
  for node, known in network.nodes {
    if known.elevation_m is some(elevation_m) {
      search.offer(Offer(node, elevation_m, distance: 0.0))
    }
  }

  for offer in from_vertices { search.offer(offer) }

  while search.next() is some(offer) {
    edit settled = network.nodes[offer.node]
    if settled.elevation_m is none {
      settled.elevation_m = offer.elevation_m
      settled.is_elevation_estimated = true
    }

    for (node, length) in neighbors[offer.node] {
      search.offer(Offer(node, offer.elevation_m, offer.distance + length))
    }
  }
}

// An elevation that was mapped at this distance from a node.
pub type Offer { node: Size, elevation_m: F64, distance: F64, rounded_mm: F64 }

fn Offer.new(node: Size, elevation_m: F64, distance: F64) -> Offer {
  Offer { node, elevation_m, distance, rounded_mm: (distance * 1000.0).round() }
}

Offer is Way {
  fn end(self) -> Size { @node }

  // Of two that are equally near, to the millimeter, the higher comes first.
  fn is_shorter(self, other: Offer) -> Bool {
    (@rounded_mm, -@elevation_m) < (other.rounded_mm, -other.elevation_m)
  }
}

// For each end of each pipe, the nearest height that was drawn along it. `pieces` has the part of a
// line that each pipe was made of, if any.
pub fn offers_from_vertices(chart: Chart, pipes: [Pipe], pieces: [Piece?]) -> List<Offer> {
  var offers = List<Offer>()
  for at, pipe in pipes {
    piece = pieces[at] else continue
    (start, end) = chart.joints.marks_of(piece)
    heights = chart.shape(piece.line).heights_between(start.station, end.station)
    for (node, station) in [(pipe.from, start.station), (pipe.to, end.station)] {
      nearest = heights.min_by(height => ((height.station - station).abs(), -height.elevation_m))
        else continue
      distance = (nearest.station - station).abs()
      offers.push(Offer(node, nearest.elevation_m, distance))
    }
  }

  offers
}
