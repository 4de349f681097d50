// The search for the shortest way to each node, by Dijkstra's method. The caller offers the ways to
// its starts, and then those onward from each node that's reached. So it decides which links count
// and how far to go. The library's search won't do, since it can't add up floats.

// A way that has been found to a node.
pub trait Way {
  end(self) -> Size
  is_shorter(self, other: Self) -> Bool
}

// A way that's judged by its length alone.
pub data Walk { to: Size, length_m: F64 }

pub Walk is Way {
  fn end(self) -> Size { @to }
  fn is_shorter(self, other: Walk) -> Bool { (@length_m, @to) < (other.length_m, other.to) }
}

pub type Search<W: Way> { offered: Heap<W>, reached: Set<Size> }

pub fn Search.new<W: Way>() -> Search<W> { Search { offered: Heap(), reached: Set() } }

pub fn Search.offer(edit self, take way: W) { @offered.push(way, (a, b) => a.is_shorter(b)) }

// The shortest way that's on offer to a node that hasn't been reached yet.
pub fn Search.next(edit self) -> W? {
  loop {
    way = try @offered.pop((a, b) => a.is_shorter(b))
    if @reached.add(way.end()) { return way }
  }
}
