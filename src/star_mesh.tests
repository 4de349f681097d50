type Node = Int where 0 <= it <= 11

test "what flows in at each node flows on through its links" (
  tree: [(Node, u8); 11],
  more: [(Node, Node, u8)?; 14],
  inflows: [i8; 12],
  ground: Node,
) {
  var links = List<(Size, Size)>(), conductances = List<F64>()
  for at, (parent, conductance) in tree {
    links.push((parent % (at + 1), at + 1))
    conductances.push(F64(conductance) + 1.0)
  }

  for (from, to, conductance) in more.filter_map(link => link) {
    links.push((from, to))
    conductances.push(F64(conductance))
  }

  mesh = Mesh(12, ground, links)
  var left = inflows.map(inflow => F64(inflow))
  potentials = mesh.potentials(mesh.weigh(conductances), left)
  for at, (from, to) in links {
    flow = conductances[at] * (potentials[from] - potentials[to])
    left[from] -= flow
    left[to] += flow
  }

  expect potentials[ground] == 0.0
  for node, flow in left { expect node == ground or flow.abs() < 1e-7 }
}

test "a huge conductance doesn't swamp a tiny one, and a node with no links is left at 0" {
  mesh = Mesh(4, 0, [(0, 1), (1, 2)])
  expect mesh.potentials(mesh.weigh([0.25, 1e30]), [0.0, 0.0, 1.0, 0.0]) == [0.0, 4.0, 4.0, 0.0]
}
