// One try at a roof. This turns a hand's movements into steps, and keeps them for Undo.
import extra/undo
import ./climb { Climb }
import ./detour
import ./hints
import ./locks { are_all_open, is_escape, is_open, unchained_at }
import ./playback { Playback, Pose }
import ./roof { Point, last_foothold, start, summit }
import ./route { CheckedRoof }
import ./search

// The pen slides along an edge only while the pointer is this near, in steps. A pointer that's
// further off could drag it through half the maze.
const sliding_reach = 40

// Once every lock is open, a line that comes this near the summit is finished for the player.
const summit_reach = 12

// Brushing an edge is free, but a pointer that's more than this far past it tugs the rope.
const tug_reach = 14

// A held key tugs the rope once this many of its steps in a row have been refused.
const nudges_to_tug = 45

// Tugs this near the last one are the same tug, so that one mistake isn't counted many times.
const tug_spacing = 36

pub const tugs_to_wake = 3

pub type Stars = Int where 0 <= it <= 3

pub type Attempt {
  pub readonly climb: Climb,
  pub readonly tugs: List<Point> = [],
  pub readonly hint: List<Point> = [],
  history: undo.History<List<Point>> = undo.History<List<Point>>.new(max_steps: 200),
  is_new_stroke: Bool = true,
  refused_nudges: Int = 0,
  playback: Playback = Playback(),
}
  // Nothing swaps the roof, takes back a tug or a hint, or changes a finished line.
  claim every pub method { identical(@climb.checked, old @climb.checked) }
  claim every pub method { (old @tugs).is_prefix_of(@tugs) }
  claim every pub method except [ask_owl] { @hint == old @hint }
  claim every pub method {
    if old @is_over() {
      @climb.line == old @climb.line and @tugs == old @tugs and @hint == old @hint
    }
  }
  // Only a pull or a key can cost a tug.
  claim every pub method except [pull_toward, nudge] { @tugs == old @tugs }
  // The climbers have acted out the first so many steps of the line. Only time moves them on, and
  // only Undo or a replay moves them back. What's drawn meanwhile goes on the end.
  claim @playback.steps_done() < @climb.line.size
  claim every pub method except [act, undo, replay] { @steps_acted() == old @steps_acted() }
  claim every pub method except [undo] { (old @climb.line).is_prefix_of(@climb.line) }

pub fn Attempt.new(take checked: CheckedRoof) -> Attempt {
  claim identical(result.climb.checked, Frozen.of(old checked)) and result.climb.line == [start]
  claim result.tugs.is_empty() and result.hint.is_empty() and result.steps_acted() == 0

  Attempt { climb: Climb(checked) }
}

// Takes up a line that was left. The climbers stand at its end, and there's nothing to undo.
pub fn Attempt.resume(
  take climb: Climb,
  take tugs: List<Point>,
  take hint: List<Point>,
) -> Attempt {
  playback = Playback.caught_up(climb.line)
  Attempt { climb, tugs, hint, playback }
}

pub fn Attempt.is_over(self) -> Bool { @climb.is_over() }

// Undo takes back all that's drawn from here until the next stroke begins. A key that was held
// against an edge before this isn't held against the new stroke.
pub fn Attempt.begin_stroke(edit self) {
  @is_new_stroke = true
  @refused_nudges = 0
}

pub fn Attempt.pull_toward(edit self, target: Point) {
  claim @is_over() or keeps_clear(@climb, old @climb.line.size)
  claim @tugs == old @tugs or @climb.tip().steps_to(target) > 14

  // The pen is never stranded a short way round from the pointer, and a hard pull is never free.
  claim if not @is_over() and @climb.tip().steps_to(target) > 4 {
    detour.has_no_short_way(@climb.roof(), @climb.tip(), target)
  }

  claim if not @is_over() and @climb.tip().steps_to(target) > 14 {
    @tugs.last() is some(last) and last.steps_to(@climb.tip()) <= 36
  }

  @draw(climb => {
    climb.draw_toward(target)
    if climb.tip().steps_to(target) <= sliding_reach { climb.slide_toward(target) }
    climb.go_round_to(target)
  })

  if @climb.tip().steps_to(target) > tug_reach { @tug() }
}

// Takes one step for the arrow keys. If only one of the climbers can go, the other waits.
pub fn Attempt.nudge(edit self, heading: (Int, Int)) {
  claim @is_over() or keeps_clear(@climb, old @climb.line.size)
  claim @tugs == old @tugs or @climb.tip() == old @climb.tip()

  from = @climb.tip()
  target = Point {
    across: (from.across + heading.0).clamp(0, last_foothold),
    up: (from.up + heading.1).clamp(0, last_foothold),
  }

  if target == from { return }
  @draw(climb => climb.slide_toward(target))
  @refused_nudges = if @climb.tip() == from { @refused_nudges + 1 } else { 0 }
  if @refused_nudges >= nudges_to_tug { @tug() }
}

fn Attempt.tug(edit self) {
  tip = @climb.tip()
  if @is_over() or (@tugs.last() is some(last) and last.steps_to(tip) <= tug_spacing) { return }
  @tugs.push(tip)
}

// The owl shows the next part of a route from wherever the pen is.
pub fn Attempt.ask_owl(edit self) {
  claim @is_over() or hints.is_hint(@climb, @hint)

  if not @is_over() { @hint = hints.hint_for(@climb) }
}

pub fn Attempt.has_asked_owl(self) -> Bool { not @hint.is_empty() }
pub fn Attempt.is_guard_awake(self) -> Bool { @tugs.size >= tugs_to_wake }

// A stroke is recorded at its first step, so one that's interrupted needs no tidying up.
fn Attempt.draw(edit self, extend: fn(edit Climb)) {
  points = @climb.line.size
  extend(edit @climb)
  finish_if_near(edit @climb, points - 1)
  if @is_new_stroke and points < @climb.line.size {
    @history.record(@climb.line[..points])
    @is_new_stroke = false
  }
}

// No point of `line[from..]` is within 12 steps of the summit, unless a lock was still shut there.
spec fn keeps_clear(climb: Climb, from: Int) -> Bool {
  every i in from..climb.line.size {
    climb.line[i].steps_to(summit) > 12 or not are_all_open(climb.locks(), climb.line[..=i])
  }
}

// A quick hand can sweep past the balloon, so this tries each point of `line[from..]`.
fn finish_if_near(edit climb: Climb, from: Int) {
  require 0 <= from < climb.line.size
  claim climb.is_over() or keeps_clear(climb, from)

  // A line is never finished from a point at which a lock was shut, or that's any further off.
  claim climb.line == old climb.line or any i in from..old climb.line.size {
    (old climb.line)[..=i].is_prefix_of(climb.line)
      and climb.line[i].steps_to(summit) <= 12
      and are_all_open(climb.locks(), climb.line[..=i])
  }

  if climb.is_over() { return }
  first = max(from, unchained_at(climb.locks(), climb.line) else return)
  near = climb.line[first..].find_where(point => point.steps_to(summit) <= summit_reach) else return
  climb.cut_to(first + near + 1)
  climb.slide_toward(summit)
  if climb.is_over() { return }

  // On a roof that a player built, a last dip can block the direct way.
  way = search.sure_way(climb.roof(), climb.tip(), :balloon)
  climb.walk(way)
}

pub fn Attempt.stars(self) -> Stars {
  // This spells out the locks' rule, so that a slip in locks.stet can't change both.
  spec opens_every_lock = every lock in @climb.checked.plan.locks {
    any point in @climb.line {
      (point.across - lock.across).abs() <= 8 and (point.up - lock.up).abs() <= 8
    }
  }

  claim (result > 0) == (@climb.line.last() == summit and opens_every_lock)
  claim (result > 0) == @is_over()
  claim if result > 0 { 3 - result == Int(@tugs.size >= 3) + Int(@hint.size > 0) }

  if not @is_over() { return 0 }
  1 + Int(not @is_guard_awake()) + Int(not @has_asked_owl())
}

pub fn Attempt.can_undo(self) -> Bool { @history.can_undo() and not @is_over() }
pub fn Attempt.can_redo(self) -> Bool { @history.can_redo() }

// Undo and Redo only ever cut the line back or step along it again, so the rules don't depend on
// what the history holds.
pub fn Attempt.undo(edit self) {
  claim @climb.line.is_prefix_of(old @climb.line)
  claim @steps_acted() == min(old @steps_acted(), @climb.line.size - 1)

  if @can_undo() {
    var line = copy @climb.line
    @history.undo(edit line)
    @climb.cut_to(line.size)
  }

  @playback.keep_within(@climb.line)
  @begin_stroke()
}

pub fn Attempt.redo(edit self) {
  var line = copy @climb.line
  @history.redo(edit line)
  for point in line[@climb.line.size..] {
    if not @climb.step(point) { panic("a step that was undone can't be taken again") }
  }

  @begin_stroke()
}

spec fn Attempt.steps_acted(self) -> Int { @playback.steps_done() }

pub fn Attempt.pose(self) -> Pose {
  claim result.point == @climb.line[@steps_acted()]

  // The climbers are never shown off the line, or further apart than the rope allows.
  spec roof = @climb.checked.roof
  spec west = roof.west.footholds[result.point.across]
  spec east = roof.east.footholds[result.point.up]
  claim @climb.line.has(result.point) and (west.height - east.height).abs() <= roof.slack
  claim @is_acting() or @climb.line.last() == result.point

  // A lever is pulled just when they've acted out its step, and they get away only on an escape.
  spec acted = @climb.line[..=@steps_acted()]
  claim result.opened.size == @climb.locks().size
  claim every i, lock in @climb.locks() { result.opened[i] == is_open(lock, acted) }
  claim if result.has_escaped() { @stars() > 0 }
  claim if @is_over() and not @is_acting() { result.has_escaped() }

  shown = Pose(@playback.acted(@climb.line), @climb.locks())
  prove if shown.has_escaped() { is_escape(@climb.locks(), acted) }
  shown
}

pub fn Attempt.is_acting(self) -> Bool { @playback.is_behind(@climb.line) }

pub fn Attempt.act(edit self, seconds: F64) {
  claim @steps_acted() >= old @steps_acted() and @climb.line == old @climb.line

  @playback.advance(@climb.line, seconds)
}

pub fn Attempt.replay(edit self) {
  claim @steps_acted() == 0 and @climb.line == old @climb.line

  @playback = Playback.replay()
}
