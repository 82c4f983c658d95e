import ../reading { covers, polygons }
import ../rules/nights
import ../rules/plan { Height, Slack }
import ../rules/samples { at, built, bump, plain, plan_of }

expect outline(plain) == "M0.0,480.0 40.0,480.0 480.0,40.0 480.0,0.0 440.0,0.0 0.0,440.0Z"
expect grid(bump) == "M162,0V480M261,0V480M480,0V480M0,0H480"

test "the picture agrees with the rope's rule on every night" {
  for night in nights.offered {
    roof = built(night.plan)
    bands = polygons(outline(night.plan))
    for across in 0..481 by 4 {
      for up in 0..481 by 4 {
        point = at(across, up)

        // The picture is rounded to a tenth of a step, which is under 0.1 ft on any slope.
        if (roof.gap(point).abs() - roof.slack).abs() < 100 { continue }
        expect bands.any(band => covers(band, layout.place(point))) == roof.is_safe(point)
      }
    }
  }
}

test "the picture agrees with the rope's rule on a roof that a player builds" (
  west: List<Height>,
  east: List<Height>,
  slack: Slack,
) {
  plan = plan_of(west, east, slack)
  roof = built(plan)
  bands = polygons(outline(plan))
  for across in 0..481 by 24 {
    for up in 0..481 by 24 {
      point = at(across, up)

      // A step can be over 2 ft here, so the same rounding is worth up to half a foot.
      if (roof.gap(point).abs() - roof.slack).abs() < 500 { continue }
      expect bands.any(band => covers(band, layout.place(point))) == roof.is_safe(point)
    }
  }
}
