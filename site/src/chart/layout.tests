import ../rules/samples { at, bump }

test "pointing at where a point is drawn gives that point" (point: Point) {
  expect view_box == "-76 -20 576 576"
  drawn = place(point)
  expect nearest_point(from_shares((drawn.x + 76.0) / 576.0, (drawn.y + 20.0) / 576.0)) == point
}

expect nearest_point(Vector(-300.0, -300.0)) == at(0, 480)

test "a polyline keeps its bends, even where it doubles back" {
  line = [at(0, 0), at(1, 1), at(2, 2), at(3, 2), at(2, 2)]
  expect polyline(line) == "0.0,480.0 2.0,478.0 3.0,478.0 2.0,478.0"
}

test "a profile has a vertex for each corner" {
  outline = profile(bump.west, (progress, feet) => Vector(F64(progress), feet))
  expect outline == "0.0,-8.0 0.0,0.0 162.0,40.0 261.0,16.0 480.0,60.0 480.0,-8.0"
}
