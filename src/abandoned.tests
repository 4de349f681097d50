import ./fixtures/networks { Part, network_of }

// The ids of the pipes that go, and how many parts they make.
fn taken_from(parts: [Part]) -> (List<Text>, Size) {
  taken = clear(network_of(parts)).abandoned
  (taken.stretches.map(stretch => stretch.line_id), taken.part_count)
}

test "branches, rings and scraps go, and each part counts once" {
  branched: List<Part> = [:pipe(2, 3, 50), :pipe(4, 3, 50), :pipe(3, 5, 50)]
  others: List<Part> = [:pipe(6, 6, 80), :pipe(7, 8, 1), :tank(0), :pipe(0, 1, 50)]
  expect taken_from(branched + others) == (["0", "1", "2", "3", "4"], 3)
}

test "a part stays whole if it has a tank, a tap, a valve or a pump" {
  equipment: Part = each(:tank(0), :tap(0, 9), :tap(0, 0), :valve(0, 5), :pump(5, 0))
  expect taken_from([equipment, :pipe(0, 1, 50), :pipe(2, 1, 50), :pipe(3, 4, 50)]) == (["3"], 1)
}

test "a pipe behind a closed valve, or a pump that faces away, stays" {
  device: Part = each(:closed_valve(1, 2), :pump(2, 1))
  expect taken_from([:tank(0), :pipe(0, 1, 50), device, :pipe(2, 3, 50)]) == ([], 0)
}

// The nodes that pipes, valves and pumps lead to from `start`, whichever way water could flow.
fn part_around(whole: Network, start: Size) -> Set<Size> {
  links =
    whole.pipes.map(pipe => (pipe.from, pipe.to)) + whole.devices.map(link => (link.from, link.to))
  var nodes = Set.of([start])
  for _ in whole.nodes {
    for (from, to) in links {
      if nodes.has(from) or nodes.has(to) { nodes.extend([from, to]) }
    }
  }

  nodes
}

test "just the parts with nothing but pipes go" (parts: [Part?; 10]) {
  whole = network_of(parts.filter_map(part => part))
  var kept = Network { ..whole, pipes: [] }, stretches = List<Stretch>(), gone = List<Set<Size>>()
  for pipe in whole.pipes {
    nodes = part_around(whole, pipe.from)
    if whole.tanks.any(placed => nodes.has(placed.node))
        or whole.taps.any(placed => nodes.has(placed.node))
        or whole.devices.any(link => nodes.has(link.from)) {
      kept.pipes.push(pipe)
    } else {
      stretches.extend(pipe.stretches)
      gone.push_unique(nodes)
    }
  }

  expect clear(whole)
    == Cleared { network: kept, abandoned: Abandoned { stretches, part_count: gone.size } }
}
