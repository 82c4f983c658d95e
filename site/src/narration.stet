// The sentence under the picture, which teaches the game as it's played.
import ./rules/attempt { Attempt }
import ./rules/playback { Pose }
import ./rules/roof { start, summit }

pub fn describe(attempt: Attempt) -> Text {
  pose = attempt.pose()
  roof = attempt.climb.roof()
  if pose.point == summit { return "They tumbled into the basket, and cut the line." }
  if pose.point == start {
    return "Drag the gold knot to the balloon. Across moves Pip, up moves Bruno, and the rope keeps them nearly level."
  }

  if not roof.is_taut(pose.point) {
    return movement(pose.is_west_retreating, pose.is_east_retreating)
  }

  (higher, lower) = if roof.gap(pose.point) > 0 { ("Pip", "Bruno") } else { ("Bruno", "Pip") }
  "The rope is taut! Bring {higher} lower or {lower} higher, even if that means going back."
}

table movement(is_west_retreating: Bool, is_east_retreating: Bool) -> Str {
  false | false => "On they go, together."
  false | true  => "Bruno goes back, so that Pip can go on."
  true  | false => "Pip goes back, so that Bruno can go on."
  true  | true  => "Now they’re both going back."
}
