import ./samples { bump, moat, plan_of }

expect encode(bump) == "5_9x40.16x16_" and encode(moat) == "5_10x-8_"

test "a link gives back its plan" (west: List<Height>, east: List<Height>, slack: Slack) {
  plan = plan_of(west, east, slack)
  expect decode(encode(plan)) == plan
}

expect decode(each("", "5_", "5___", "0__", "5_9_", "5_9x71_", "5_9x4.8x4_", "5__50x4", "5_9x4._"))
  is none
