// How far the climbers have got in acting out a line. They're always on one of its points.
import ./locks { is_open }
import ./roof { Point, summit }

const replay_steps_a_second = 190.0
const chase_steps_a_second = 360.0

// However far ahead the pen is, the climbers aim to reach it in this long.
const chase_seconds = 0.15

// Progress is counted in whole parts of a step, so that its order can be proved.
const parts_a_step = 1000

pub type Playback { parts_done: Size = 0, is_replay: Bool = false }

pub fn Playback.new() -> Playback { Playback {} }
pub fn Playback.replay() -> Playback { Playback { is_replay: true } }
pub fn Playback.caught_up(line: [Point]) -> Playback { Playback { parts_done: parts_in(line) } }

pub fn Playback.steps_done(self) -> Size { @parts_done / parts_a_step }

// The part of the line that they've climbed, which ends where they stand.
pub fn Playback.acted(self, line: [Point]) -> [Point] { line[..=@steps_done()] }

pub fn Playback.is_behind(self, line: [Point]) -> Bool { @acted(line).size < line.size }

pub fn Playback.advance(edit self, line: [Point], seconds: F64) {
  remaining = parts_in(line) - @parts_done
  chase = max(chase_steps_a_second, F64(remaining) / F64(parts_a_step) / chase_seconds)
  steps = seconds * if @is_replay { replay_steps_a_second } else { chase }
  @parts_done += (steps * F64(parts_a_step)).round().to_int_clamped(0, max(remaining, 0))
}

pub fn Playback.keep_within(edit self, line: [Point]) {
  @parts_done = min(@parts_done, parts_in(line))
}

fn parts_in(line: [Point]) -> Size { (line.size - 1) * parts_a_step }

// A hand wobbles by this many steps, which shouldn't turn a climber round.
const tremor = 3

// A climber who hasn't moved in this many steps is waiting.
const steps_to_wait = 10

// Where the climbers stand at the end of a line, which way each last moved, who is waiting, and
// which locks they've opened.
pub data Pose {
  point: Point,
  is_west_retreating: Bool,
  is_east_retreating: Bool,
  is_west_waiting: Bool,
  is_east_waiting: Bool,
  opened: List<Bool>,
}

pub fn Pose.is_chained(self) -> Bool { @opened.has(false) }
pub fn Pose.has_escaped(self) -> Bool { @point == summit and not @is_chained() }

pub fn Pose.new(line: [Point], locks: [Point]) -> Pose {
  claim result.point == line[line.size - 1] and result.opened.size == locks.size
  claim every i, lock in locks { result.opened[i] == is_open(lock, line) }

  point = line[line.size - 1]
  recent = line[max(line.size - 1 - steps_to_wait, 0)..]
  west_before =
    line.last_where(earlier => (earlier.across - point.across).abs() > tremor) else point
  east_before = line.last_where(earlier => (earlier.up - point.up).abs() > tremor) else point
  Pose {
    point,
    is_west_retreating: west_before.across > point.across,
    is_east_retreating: east_before.up > point.up,
    is_west_waiting: recent.all(earlier => earlier.across == point.across),
    is_east_waiting: recent.all(earlier => earlier.up == point.up),
    opened: locks.map(lock => is_open(lock, line)),
  }
}
