import ./samples { at, bump, moat, plan_of }

expect encode(bump) == "5_9x40.16x16_" and encode(moat) == "5_10x-8_"

test "a link gives back its plan" (west: List<Height>, east: List<Height>, slack: Slack) {
  plan = plan_of(west, east, slack)
  expect decode(encode(plan)) == plan
}

expect decode(each("", "5_", "5___", "0__", "5_9_", "5_9x71_", "5_9x4.8x4_", "5__50x4", "5_9x4._"))
  is none

expect encode_locks([at(371, 52), at(135, 452)]) == "371x52.135x452"
expect decode("5__", locks_code: "0x480.480x0.7x7")?.locks == [at(0, 480), at(480, 0), at(7, 7)]

test "a link gives back its locks, in order" (locks: Locks) {
  expect decode(encode(bump), locks_code: encode_locks(locks)) == Plan { ..bump, locks }
}

test "locks in any other form are torn" {
  for code in [
    "481x0", "0x481", "-1x0", "-0x0", "+1x1", "200", "1x", "x1", "1x1x1", "1X1", "1x1.", ".1x1",
    ".", "1x1,2x2", " 1x1", "1.5x2", "1x1.2x2.3x3.4x4", "99999999999999999999x1",
  ] {
    expect (code, decode("5__", locks_code: code) is none) == (code, true)
  }
}
