import ./samples { at }

test "the climbers chase the pen, and stop when they reach it" {
  line = List.filled_by(40, i => at(i, i))
  var playback = Playback()
  playback.advance(line, 0.05)
  expect playback.acted(line).last() == at(18, 18) and playback.is_behind(line)
  playback.advance(line, 9.0)
  expect playback.acted(line) == line and not playback.is_behind(line)
}

test "a replay keeps its pace over short frames, and the chase speeds up on a long line" {
  line = List.filled_by(481, i => at(i, i))
  var replay = Playback.replay(), chase = Playback()
  for _ in 0..500 { replay.advance(line, 0.002) }
  chase.advance(line, 0.05)
  expect replay.steps_done() == 190 and chase.steps_done() == 160
}

test "a climber who waits or wobbles keeps facing the way that they last went" {
  pose = Pose([at(0, 0), at(10, 10), at(20, 0), at(30, 0), at(28, 2)], [])
  expect pose == Pose {
    point: at(28, 2),
    is_west_retreating: false,
    is_east_retreating: true,
    is_west_waiting: false,
    is_east_waiting: false,
    opened: [],
  }
}
