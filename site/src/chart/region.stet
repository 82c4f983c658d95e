// The picture of the safe region. While each climber stays on one slope, the gap between them is
// linear. So each pair of slopes has a rectangle of the chart, whose safe part is a straight band.
import ../rules/plan { Plan, Slope, slopes }
import ../shapes { Vector, clip }
import ./layout

// The bands are drawn as one path, so that no seams show between them.
pub fn outline(plan: Plan) -> Text {
  var path = ""
  for west in slopes(plan.west) {
    for east in slopes(plan.east) {
      band = safe_band(west, east, F64(plan.slack))
      if band.size >= 3 { path.add("M{shapes.points(band)}Z") }
    }
  }

  path
}

fn safe_band(west: Slope, east: Slope, slack: F64) -> List<Vector> {
  (left, right) = (F64(west.first), F64(west.last))
  (bottom, top) = (layout.size - F64(east.first), layout.size - F64(east.last))
  rectangle = [Vector(left, bottom), Vector(right, bottom), Vector(right, top), Vector(left, top)]
  clip(clip(rectangle, at => slack - gap(west, east, at)), at => slack + gap(west, east, at))
}

fn gap(west: Slope, east: Slope, at: Vector) -> F64 {
  height(west, at.x) - height(east, layout.size - at.y)
}

fn height(slope: Slope, progress: F64) -> F64 {
  share = (progress - F64(slope.first)) / F64(slope.last - slope.first)
  F64(slope.from.height) + share * F64(slope.to.height - slope.from.height)
}

// A line across the chart for each corner of the roof.
pub fn grid(plan: Plan) -> Text {
  columns = slopes(plan.west).map(slope => "M{slope.last},0V{layout.size}")
  rows = slopes(plan.east).map(slope => "M0,{layout.size - F64(slope.last)}H{layout.size}")
  (columns + rows).join("")
}
