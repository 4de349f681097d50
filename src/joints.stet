// Keeps track of which spots on the mapped lines are connected to each other.
import ./line_index { Spot }
import ./polyline { touching_m }

// Spots that have become one node. At a side, the line runs on in both directions.
pub type Joint {
  pub readonly ends: List<Spot> = [],
  pub readonly sides: List<Spot> = [],
  pub readonly has_fitting: Bool = false,
}
  // Two lines run through the same joint only if a fitting joins them.
  claim @has_fitting or @sides.size <= 1

// A station where a line has a joint.
pub data Mark { station: F64, joint: Size }

pub type Joints {
  // For each line, its marks in order of station. The first and the last are its ends.
  pub readonly marks: List<List<Mark>>,
  // A joint that has been merged into another is left empty.
  pub readonly all: List<Joint>,
}

pub fn Joint.spot_count(self) -> Int { @ends.size + @sides.size }

pub fn Joint.is_loose_end(self) -> Bool { @ends.size == 1 and @sides.is_empty() }

// Starts with each end of each line by itself.
pub fn Joints.new(lengths: [F64]) -> Joints {
  var marks = List<List<Mark>>(), all = List<Joint>()
  for line, length in lengths {
    marks.push([
      Mark { station: 0.0, joint: all.size },
      Mark { station: length, joint: all.size + 1 },
    ])
    for station in [0.0, length] { all.push(Joint { ends: [Spot { line, station }] }) }
  }

  Joints { marks, all }
}

// The joint that a spot touches. A spot with no mark is just the side of its own line.
pub fn Joints.at(self, spot: Spot) -> Joint {
  if @find(spot) is some(mark) { @all[mark.joint] } else { Joint { sides: [spot] } }
}

// Returns the mark that a spot touches, adding one if there's none.
pub fn Joints.mark(edit self, spot: Spot) -> Mark {
  if @find(spot) is some(found) { return found }
  added = Mark { station: spot.station, joint: @all.size }
  @all.push(Joint { sides: [spot] })
  @marks[spot.line].insert(@count_before(spot), added)
  added
}

// Connects two spots, unless that would join two lines that both run on. Says whether it did.
pub fn Joints.join(edit self, a: Spot, b: Spot) -> Bool { @merge(a, b, is_fitting: false) }

pub fn Joints.join_by_fitting(edit self, a: Spot, b: Spot) { _ = @merge(a, b, is_fitting: true) }

// Whether water could get from one spot to the other within this distance along the lines.
pub fn Joints.is_within(self, from: Spot, to: Spot, limit_m: F64) -> Bool {
  var queue = Heap<(F64, Size)>(), visited = Set<Size>()
  var spots: List<Spot> = [from], traveled = 0.0
  loop {
    for spot in spots {
      if spot.line == to.line and traveled + (spot.station - to.station).abs() <= limit_m {
        return true
      }

      for mark in @around(spot) {
        distance = traveled + (mark.station - spot.station).abs()
        if distance <= limit_m { queue.push((distance, mark.joint), (a, b) => a < b) }
      }
    }

    (distance, joint) = queue.pop((a, b) => a < b) else return false
    traveled = distance
    spots = if visited.add(joint) { @all[joint].ends + @all[joint].sides } else { [] }
  }
}

fn Joints.merge(edit self, a: Spot, b: Spot, is_fitting: Bool) -> Bool {
  (emptied, kept) = (@mark(a).joint, @mark(b).joint)
  is_crossing = not @all[kept].sides.is_empty() and not @all[emptied].sides.is_empty()
  if kept == emptied or (is_crossing and not is_fitting) { return false }

  moved = replace(edit @all[emptied], Joint {})
  for spot in moved.ends + moved.sides { @marks[spot.line][@count_before(spot)].joint = kept }

  edit joint = @all[kept]
  if is_fitting or moved.has_fitting { joint.has_fitting = true }
  joint.ends.extend(moved.ends)
  joint.sides.extend(moved.sides)
  true
}

fn Joints.find(self, spot: Spot) -> Mark? {
  nearest = try @around(spot).min_by(mark => (mark.station - spot.station).abs())
  if (nearest.station - spot.station).abs() <= touching_m { nearest } else { none }
}

// A few marks, which include the nearest one on each side of a spot and any that's at it.
fn Joints.around(self, spot: Spot) -> [Mark] {
  @marks[spot.line][max(@count_before(spot) - 1, 0)..].first_items(3)
}

fn Joints.count_before(self, spot: Spot) -> Int {
  @marks[spot.line].partition_point(mark => mark.station < spot.station)
}
