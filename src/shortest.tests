type Node = Int where 0 <= it <= 5

test "each node is reached once, by its shortest way, nearest first" (
  links: [(Node, Node, u8); 9],
) {
  var search = Search<Walk>(), found = List<Walk>()
  search.offer(Walk { to: 0, length_m: 0.0 })
  while search.next() is some(walk) {
    found.push(walk)
    for (from, to, meters) in links {
      if from == walk.to {
        search.offer(Walk { to, length_m: walk.length_m + F64(meters) })
      }
    }
  }

  var least = Map<Size, F64>()
  least[0] = 0.0
  for _ in links {
    for (from, to, meters) in links {
      length_m = (least.get(from) else continue) + F64(meters)
      least[to] = min(least.get(to) else length_m, length_m)
    }
  }

  expect found.size == least.size and Map.of(found, walk => (walk.to, walk.length_m)) == least
  expect found.map(walk => walk.length_m).is_sorted()
}
