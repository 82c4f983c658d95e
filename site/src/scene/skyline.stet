// Where things are in the picture of the castle. A foot is ten units, the summit is above x = 0,
// and the climbers start at y = 0.
import ../rules/plan { Corner, Plan, highest, lowest, side_width, summit_height, with_ends }
import ../rules/roof { Spot, in_feet }
import ../shapes { Vector }

pub const scale = 10.0
pub const left = -620.0
pub const top = -830.0
pub const width = 1240.0
pub const height = 1088.0
pub const view_box: Text = "{left} {top} {width} {height}"
pub const mooring = Vector(0.0, -F64(summit_height) * scale)

// `outward` is the sign of x on that side.
pub table Wing | climber: Str | outward: F64 {
  west         | "Pip"        | -1.0
  east         | "Bruno"      | 1.0
}

fn Wing.place(self, inward_feet: F64, height_feet: F64) -> Vector {
  Vector(@outward * (F64(side_width) - inward_feet), 0.0 - height_feet) * scale
}

pub fn Wing.place_spot(self, spot: Spot) -> Vector {
  @place(in_feet(spot.inward), in_feet(spot.height))
}

pub fn Wing.place_corner(self, corner: Corner) -> Vector {
  @place(F64(corner.inward), F64(corner.height))
}

// How many feet in and up a position is. It's given as two shares of the whole picture.
pub fn Wing.feet_at(self, from_left: F64, from_top: F64) -> (Int, Int) {
  inward = F64(side_width) - @outward * (left + from_left * width) / scale
  above = -(top + from_top * height) / scale
  (inward.round().to_int_clamped(0, side_width), above.round().to_int_clamped(lowest, highest))
}

pub fn Wing.corners(self, plan: Plan) -> [Corner] {
  if self == :west { plan.west } else { plan.east }
}

// The line that the climbers walk on, from left to right.
pub fn ridge(plan: Plan) -> List<Vector> {
  west = with_ends(plan.west).map(corner => Wing.west.place_corner(corner))
  east = with_ends(plan.east).map(corner => Wing.east.place_corner(corner))
  west + east.reversed()[1..]
}

// Each peak is drawn as the tiled cap of a tower, which makes any ridge look like a castle.
pub data Tower { cap: List<Vector>, left: F64, right: F64, eaves: F64, peak: Vector }

const tallest_cap = 170.0

pub fn towers(ridge: [Vector]) -> List<Tower> {
  var found = List<Tower>()
  for i in 1..ridge.size - 1 {
    (to_left, to_right) = (descent(ridge[..=i].reversed()), descent(ridge[i..]))
    valley = min(to_left[to_left.size - 1].y, to_right[to_right.size - 1].y)

    // A level top has several corners, and only its first gets a tower.
    if valley == ridge[i].y or ridge[i - 1].y == ridge[i].y { continue }
    eaves = min(valley, ridge[i].y + tallest_cap)
    cap = down_to(to_left, eaves).reversed() + down_to(to_right, eaves)[1..]
    found.push(Tower { left: cap[0].x, right: cap[cap.size - 1].x, cap, eaves, peak: ridge[i] })
  }

  found
}

// The start of a path, up to where it first turns upward.
fn descent(path: [Vector]) -> List<Vector> {
  var count = 1
  while count < path.size and path[count].y >= path[count - 1].y { count += 1 }
  path[..count]
}

// Cuts a descending path where it crosses a level.
fn down_to(path: [Vector], level: F64) -> List<Vector> {
  above = path.filter(corner => corner.y < level)
  (from, to) = (path[above.size - 1], path[above.size])
  above + [from + (to - from) * ((level - from.y) / (to.y - from.y))]
}
