// Makes up new roofs.
import random { Rng }
import ./plan { Corner, Plan, side_width, summit_height }

const slack = 5

// A dip has to be deeper than twice the slack before it can send the other climber back.
const shallowest_dip = 2 * slack + 8

pub fn invent(seed: Int) -> Plan {
  claim result.checked() is not none

  var rng = random.new(seed)
  loop {
    plan = Plan { west: invent_side(edit rng), east: invent_side(edit rng), slack }
    if plan.checked() is not none { return plan }
  }
}

fn invent_side(edit rng: Rng) -> List<Corner> {
  var heights = List<Int>(), valley = 0
  for _ in 0..rng.between(2, 3) {
    peak = rng.between(valley + shallowest_dip, summit_height - 4)
    valley = rng.between(0, peak - shallowest_dip)
    heights.extend([peak, valley])
  }

  spacing = side_width / (heights.size + 1)
  List.filled_by(heights.size, i => {
    Corner { inward: (i + 1) * spacing + rng.between(-2, 1), height: heights[i] }
  })
}

test "an invented roof is jagged, and has a route" {
  plan = invent(each(0..20))
  expect plan.checked() is not none and plan.west.size >= 4 and plan.west != plan.east
}
