// Keeps track of which spots on the mapped lines are connected to each other.
import ./line_index { Spot }
import ./polyline { touching_m }
import ./shortest { Search, Walk }

// Spots that have become one node. At a side, the line runs on in both directions.
pub type Joint {
  pub readonly ends: List<Spot> = [],
  pub readonly sides: List<Spot> = [],
  pub readonly has_fitting: Bool = false,
}
  // Two lines run through the same joint only if a fitting joins them.
  claim @has_fitting or @sides.size <= 1

// A station where a line has a joint.
pub data Mark { station: F64, joint: Size }

// The part of a line between its mark number `end` and the one before.
pub data Piece { line: Size, end: Size }

pub type Joints {
  // For each line, its marks in order of station. The first and the last are its ends.
  pub readonly marks: List<List<Mark>>,
  // A joint that has been merged into another is left empty.
  pub readonly all: List<Joint>,
  pub readonly lengths: ProofOnly<List<F64>>,
  pub readonly fittings: ProofOnly<List<Spot>>,  // Where `join_by_fitting` was told of one.
}
  claim every marks in @marks { is_in_order(marks) }
  claim @marks.size == @lengths.size and every line, marks in @marks {
    identical(marks[0].station, 0.0) and identical(marks[marks.size - 1].station, @lengths[line])
  }
  // The marks and the joints agree, so a joint's sides are all the lines that run through it.
  claim every line, marks in @marks {
    every at, mark in marks {
      mark.joint < @all.size
        and lists(
          if 0 < at < marks.size - 1 { @all[mark.joint].sides } else { @all[mark.joint].ends },
          line,
          mark.station,
        )
    }
  }
  claim every number, joint in @all {
    (every spot in joint.ends { is_marked(@marks, spot, number) })
      and every spot in joint.sides { is_marked(@marks, spot, number) }
  }
  claim every number, joint in @all {
    if joint.has_fitting {
      any spot in @fittings { touches_joint(@marks, spot, number) }
    }
  }

pub spec fn is_in_order(marks: [Mark]) -> Bool {
  marks.size >= 2 and every later in 0..marks.size {
    every earlier in 0..later { marks[earlier].station < marks[later].station }
  }
}

spec fn lists(spots: [Spot], line: Int, station: F64) -> Bool {
  any spot in spots { spot.line == line and identical(spot.station, station) }
}

spec fn is_marked(marks: [List<Mark>], spot: Spot, joint: Int) -> Bool {
  spot.line < marks.size and any mark in marks[spot.line] {
    mark.joint == joint and identical(mark.station, spot.station)
  }
}

pub spec fn touches(mark: Mark, spot: Spot) -> Bool {
  identical(mark.station, spot.station) or (mark.station - spot.station).abs() <= touching_m
}

pub spec fn touches_joint(marks: [List<Mark>], spot: Spot, joint: Int) -> Bool {
  spot.line < marks.size
    and any mark in marks[spot.line] { mark.joint == joint and touches(mark, spot) }
}

pub spec fn has_mark(marks: [List<Mark>], line: Size, mark: Mark) -> Bool {
  line < marks.size and any other in marks[line] { identical(other, mark) }
}

pub fn Joint.spot_count(self) -> Int { @ends.size + @sides.size }

pub fn Joint.is_loose_end(self) -> Bool { @ends.size == 1 and @sides.is_empty() }

pub fn Joint.spots(self) -> List<Spot> { @ends + @sides }

// Two lines run through one joint, or one does twice, only where there's a fitting.
pub spec fn Joints.has_no_bare_crossing(self) -> Bool {
  every line, marks in @marks {
    every other_line, others in @marks {
      every at in 1..marks.size - 1 {
        every other_at in 1..others.size - 1 {
          if marks[at].joint == others[other_at].joint and (line, at) != (other_line, other_at) {
            any spot in @fittings { touches_joint(@marks, spot, marks[at].joint) }
          }
        }
      }
    }
  }
}

pub proof fn crossings_have_fittings(joints: Joints) { claim joints.has_no_bare_crossing() }

// Starts with each end of each line by itself.
pub fn Joints.new(lengths: [F64]) -> Joints {
  claim identical(result.lengths, lengths) and result.fittings.is_empty()

  var marks = List<List<Mark>>(), all = List<Joint>()
  for line, length in lengths {
    if not length > 0.0 { panic("a line has some length") }
    marks.push([
      Mark { station: 0.0, joint: all.size },
      Mark { station: length, joint: all.size + 1 },
    ])
    all.push(Joint { ends: [Spot { line, station: 0.0 }] })
    all.push(Joint { ends: [Spot { line, station: length }] })
  }

  Joints { marks, all, lengths: proof_only(lengths), fittings: proof_only([]) }
}

// The joint that a spot touches. A spot with no mark is just the side of its own line.
pub fn Joints.at(self, spot: Spot) -> Joint {
  if @find(spot) is some(mark) { @all[mark.joint] } else { Joint { sides: [spot] } }
}

// The spot, moved onto the mark that it touches if there is one.
pub fn Joints.settled(self, spot: Spot) -> Spot {
  Spot { ..spot, station: @find(spot)?.station else spot.station }
}

// Returns the mark that a spot touches, adding one if there's none.
pub fn Joints.mark(edit self, spot: Spot) -> Mark {
  claim has_mark(@marks, spot.line, result) and touches(result, spot)
  claim every line, marks in old @marks {
    every mark in marks { has_mark(@marks, line, mark) }
  }

  if @find(spot) is some(found) { return found }
  at = count_before(@marks[spot.line], spot.station)
  if not @marks[spot.line][at - 1].station < spot.station < @marks[spot.line][at].station {
    panic("a spot is between the ends of its line")
  }

  added = Mark { station: spot.station, joint: @all.size }
  @all.push(Joint { sides: [spot] })
  @marks[spot.line].insert(at, added)
  added
}

// Connects two spots, unless that would join two lines that both run on. Says whether it did.
pub fn Joints.join(edit self, a: Spot, b: Spot) -> Bool { @merge(a, b, is_fitting: false) }

pub fn Joints.join_by_fitting(edit self, a: Spot, b: Spot) { _ = @merge(a, b, is_fitting: true) }

// The piece that starts at a marked spot or, at the line's far end, the last piece.
pub fn Joints.piece_from(self, spot: Spot) -> Piece {
  marks = @marks[spot.line]
  Piece { line: spot.line, end: min(count_before(marks, spot.station) + 1, marks.size - 1) }
}

// The marks at which a piece starts and stops.
pub fn Joints.marks_of(self, piece: Piece) -> (Mark, Mark) {
  (@marks[piece.line][piece.end - 1], @marks[piece.line][piece.end])
}

// Each piece that leaves a joint, with the joint at its other end.
pub fn Joints.exits(self, joint: Size) -> List<(Piece, Size)> {
  var exits = List<(Piece, Size)>()
  for Spot { line, station } in @all[joint].spots() {
    marks = @marks[line]
    at = count_before(marks, station)
    if at > 0 { exits.push((Piece { line, end: at }, marks[at - 1].joint)) }
    if at + 1 < marks.size {
      exits.push((Piece { line, end: at + 1 }, marks[at + 1].joint))
    }
  }

  exits
}

// Whether water could get from one spot to the other within this distance along the lines.
pub fn Joints.is_within(self, from: Spot, to: Spot, limit_m: F64) -> Bool {
  @has_route(from, to, limit_m, (_, _) => true)
}

// The same, where `is_clear` says whether it may go from a spot to a station on the same line.
pub fn Joints.has_route(
  self,
  from: Spot,
  to: Spot,
  limit_m: F64,
  is_clear: fn(Spot, F64) -> Bool,
) -> Bool {
  // Neither spot need be at a joint, so the search looks along each line that it comes to.
  var search = Search<Walk>(), spots: List<Spot> = [from], traveled = 0.0
  loop {
    for spot in spots {
      is_in_range = spot.line == to.line and traveled + (spot.station - to.station).abs() <= limit_m
      if is_in_range and is_clear(spot, to.station) { return true }

      for mark in @around(spot) {
        length_m = traveled + (mark.station - spot.station).abs()
        if length_m <= limit_m and is_clear(spot, mark.station) {
          search.offer(Walk { to: mark.joint, length_m })
        }
      }
    }

    walk = search.next() else return false
    traveled = walk.length_m
    spots = @all[walk.to].spots()
  }
}

fn Joints.merge(edit self, a: Spot, b: Spot, is_fitting: Bool) -> Bool {
  claim identical(
    @fittings,
    if result and is_fitting { old @fittings + [b] } else { old @fittings },
  )

  (emptied, kept) = (@mark(a).joint, @mark(b).joint)
  is_crossing = not @all[kept].sides.is_empty() and not @all[emptied].sides.is_empty()
  if kept == emptied or (is_crossing and not is_fitting) { return false }

  moved = replace(edit @all[emptied], Joint {})
  relabel(edit @marks, moved.ends + moved.sides, emptied, kept)
  if is_fitting { @fittings = proof_only(@fittings + [b]) }

  edit joint = @all[kept]
  if is_fitting or moved.has_fitting { joint.has_fitting = true }
  joint.ends.extend(moved.ends)
  joint.sides.extend(moved.sides)
  true
}

fn Joints.find(self, spot: Spot) -> Mark? {
  claim if result is some(mark) { has_mark(@marks, spot.line, mark) and touches(mark, spot) }

  nearest = try @around(spot).min_by(mark => (mark.station - spot.station).abs())
  if (nearest.station - spot.station).abs() <= touching_m { nearest } else { none }
}

// A few marks, which include the nearest one on each side of a spot and any that's at it.
fn Joints.around(self, spot: Spot) -> [Mark] {
  @marks[spot.line][max(count_before(@marks[spot.line], spot.station) - 1, 0)..].first_items(3)
}

// The marks at a line's two ends.
pub fn end_marks(marks: [Mark]) -> List<Mark> { [marks[0], marks[marks.size - 1]] }

pub fn nearer_end(marks: [Mark], station: F64) -> Mark {
  last = marks[marks.size - 1]
  if station <= last.station / 2.0 { marks[0] } else { last }
}

pub fn marks_near(marks: [Mark], station: F64, reach_m: F64) -> [Mark] {
  marks_between(marks, station - reach_m, station + reach_m)
}

pub fn marks_between(marks: [Mark], low: F64, high: F64) -> [Mark] {
  first = marks.partition_point(mark => mark.station < low)
  last = marks.partition_point(mark => mark.station <= high)
  marks[first..last]
}

// Whether a station is past `from`, and no farther than `to`, which may be the lower one.
pub fn is_between(station: F64, from: F64, to: F64) -> Bool {
  from < station <= to or to <= station < from
}

fn count_before(marks: [Mark], station: F64) -> Int {
  claim 0 <= result <= marks.size
  claim if is_in_order(marks) {
    every at, mark in marks {
      if identical(mark.station, station) { result == at }
    }
  }

  marks.partition_point(mark => mark.station < station)
}

// Moves the marks of a joint, which are at these spots, to another joint.
fn relabel(edit marks: List<List<Mark>>, spots: [Spot], from: Size, to: Size) {
  proved require every along in marks { is_in_order(along) }
  proved require every spot in spots { is_marked(marks, spot, from) }
  proved require every line, along in marks {
    every mark in along {
      if mark.joint == from { lists(spots, line, mark.station) }
    }
  }

  claim has_same_stations(old marks, marks)
  claim every line, along in old marks {
    every at, mark in along {
      marks[line][at].joint == if mark.joint == from { to } else { mark.joint }
    }
  }

  for done, spot in spots {
    invariant every line, along in old marks {
      every at, mark in along {
        marks[line][at].joint
          == if lists(spots[..done], line, mark.station) { to } else { mark.joint }
      }
    }

    marks[spot.line][count_before(marks[spot.line], spot.station)].joint = to
  }
}

spec fn has_same_stations(before: [List<Mark>], after: [List<Mark>]) -> Bool {
  after.size == before.size and every line, along in before {
    after[line].size == along.size
      and every at, mark in along { identical(after[line][at].station, mark.station) }
  }
}
