// The sentence under the picture, which teaches the game as it's played.
import ./rules/attempt { Attempt }
import ./rules/nights { Light }
import ./rules/roof { start, summit }

pub fn describe(attempt: Attempt, light: Light) -> Text {
  pose = attempt.pose()
  roof = attempt.climb.roof()
  if pose.has_escaped() { return "They tumbled into the basket, and cut the line." }
  if pose.point == summit { return "The balloon is still chained." }
  if pose.point == start { return advice(light) }
  if not roof.is_taut(pose.point) {
    if pose.is_east_waiting { return alone("Pip", pose.is_west_retreating, "Bruno") }
    if pose.is_west_waiting { return alone("Bruno", pose.is_east_retreating, "Pip") }
    return movement(pose.is_west_retreating, pose.is_east_retreating)
  }

  (higher, lower) = if roof.gap(pose.point) > 0 { ("Pip", "Bruno") } else { ("Bruno", "Pip") }
  "The rope is taut! Bring {higher} lower or {lower} higher, even if that means going back."
}

table advice(light: Light) -> Str {
  :moon    => "Drag the gold knot along the pale path to the balloon, or use the arrow keys. Across moves Pip, up moves Bruno, and they must stay nearly level."
  :lantern => "The candle shows the path only near your line. Go gently."
  :dark    => "The path is hidden. Keep both pairs of feet inside the band, and watch the bubble. Each line on the chart is a corner of the roof."
}

fn alone(mover: Str, is_retreating: Bool, other: Str) -> Text {
  "{mover} goes {if is_retreating { "back" } else { "on" }}, while {other} waits."
}

table movement(is_west_retreating: Bool, is_east_retreating: Bool) -> Str {
  false | false => "On they go, together."
  false | true  => "Bruno goes back, so that Pip can go on."
  true  | false => "Pip goes back, so that Bruno can go on."
  true  | true  => "Now they’re both going back."
}
