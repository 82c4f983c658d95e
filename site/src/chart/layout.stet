// Where things are on the chart. One unit is one step, and the square's top left corner is (0, 0).
import ../rules/plan { Corner, highest, lowest, slopes }
import ../rules/roof { Point, last_foothold, summit }
import ../shapes { Vector }

pub const size = F64(last_foothold)

// The wide margins, on the left and below, hold the two sides' profiles.
const wide_margin = 76.0
const thin_margin = 20.0
const full_size = wide_margin + size + thin_margin

// A press may miss the square by this many steps.
const near_miss = 8.0

// The balloon's badge, without its rim, which reaches one unit further.
pub const badge_radius = 17.0

pub const view_box: Text = "{-wide_margin} {-thin_margin} {full_size} {full_size}"

pub fn place(point: Point) -> Vector { Vector(F64(point.across), size - F64(point.up)) }

// Takes a position as two shares of the whole picture, margins included.
pub fn from_shares(from_left: F64, from_top: F64) -> Vector {
  Vector(from_left * full_size - wide_margin, from_top * full_size - thin_margin)
}

pub fn nearest_point(position: Vector) -> Point {
  Point {
    across: position.x.round().to_int_clamped(0, last_foothold),
    up: (size - position.y).round().to_int_clamped(0, last_foothold),
  }
}

// Whether a position is on the balloon's badge, or is on the square or only just misses it.
pub fn is_on_target(position: Vector) -> Bool {
  from_summit = position - place(summit)
  from_summit.x.hypot(from_summit.y) <= badge_radius + 1.0
    or [position.x, position.y].all(it => -near_miss <= it.round() <= size + near_miss)
}

// A line's points for a <polyline>, without those in the middle of a straight run.
pub fn polyline(line: [Point]) -> Text {
  var bends = List<Vector>()
  for i, point in line {
    is_straight =
      0 < i < line.size - 1 and place(line[i - 1]) + place(line[i + 1]) == place(point) * 2.0
    if not is_straight { bends.push(place(point)) }
  }

  shapes.points(bends)
}

// How far outside the square a height is drawn. Each profile's peaks point toward the square.
fn outset(feet: F64) -> F64 { 8.0 + (F64(highest) - feet) * 0.56 }

pub fn on_west_profile(progress: Int, feet: F64) -> Vector {
  Vector(F64(progress), size + outset(feet))
}

pub fn on_east_profile(progress: Int, feet: F64) -> Vector {
  Vector(-outset(feet), size - F64(progress))
}

// A side's height all along its axis, as the points of a <polygon>.
pub fn profile(corners: [Corner], position: fn(Int, F64) -> Vector) -> Text {
  var outline: List<Vector> = [position(0, F64(lowest)), position(0, 0.0)]
  for slope in slopes(corners) { outline.push(position(slope.last, F64(slope.to.height))) }
  outline.push(position(last_foothold, F64(lowest)))
  shapes.points(outline)
}
