// Generates exactly drawn maps of small loops, for which what meets where is known from the grid.
import random

// A pipe runs round each block that's piped, in a grid of three by three. The seed decides how the
// pipes are drawn: as which lines, in which direction, and in which order.
pub data Blocks { is_piped: [Bool; 9], width: Side, height: Side, turn_degrees: u8, seed: u64 }

type Side = Int where 3 <= it <= 150  // In centimeters.

pub data Corner { x: Int, y: Int }

// Each line as the corners that it passes. No stretch is drawn twice, and no end is loose.
pub fn Blocks.lines(self) -> List<List<Corner>> {
  var sides = List<(Corner, Corner)>()
  for at, is_piped in @is_piped {
    if not is_piped { continue }
    [a, b, c, d] = [0, 1, 4, 5].map(step => {
      Corner { x: at % 3 + step % 4, y: at / 3 + step / 4 }
    }) else panic("four")

    for side in [(a, b), (a, c), (b, d), (c, d)] { sides.push_unique(side) }
  }

  var rng = random.new(@seed), lines = List<List<Corner>>()
  rng.shuffle(edit sides)
  while sides.pop() is some((from, to)) {
    var line: List<Corner> = if rng.below(2) == 0 { [from, to] } else { [to, from] }
    while rng.below(3) > 0 {
      last = line[line.size - 1]
      (a, b) = sides.remove(sides.find_where(side => side.0 == last or side.1 == last) else break)
      line.push(if a == last { b } else { a })
    }

    lines.push(line)
  }

  lines
}

// The corners that two lines run through, or one does twice.
pub fn crossings(lines: [List<Corner>]) -> List<Corner> {
  passed = lines.flat_map(line => copy line[1..line.size - 1])
  Set.of(passed.filter(corner => passed.count(other => other == corner) > 1)).keys()
}

// The map, with a fitting on each crossing.
pub fn Blocks.sketch(self) -> Text {
  var features = List<Text>()
  for at, line in @lines() {
    features.push("pipe {at} {line.map(corner => @position(corner)).join(" ")}")
  }

  for at, corner in crossings(@lines()) { features.push("fitting {at} {@position(corner)}") }
  features.join("; ")
}

fn Blocks.position(self, corner: Corner) -> Text {
  (x, y) = (F64(corner.x * @width) / 100.0, F64(corner.y * @height) / 100.0)
  turn = F64(@turn_degrees).to_radians()
  "{x * turn.cos() - y * turn.sin()},{x * turn.sin() + y * turn.cos()}"
}
