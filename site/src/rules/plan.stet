// A plan is a roof as a person would describe it: a few corners on each side, in whole feet.
import ./locks { Locks }
import ./roof { Point, Roof, Side, Spot, foot, goes_inward, last_foothold }
import ./route { CheckedRoof }

pub const side_width = 50
pub const summit_height = 60

// A gutter may dip below the start, and a spire may rise above the summit. Those are what can
// leave a roof without a route.
pub const lowest = -8
pub const highest = 70
pub const max_corners = 12

pub type Inward = Int where 0 <= it <= side_width
pub type Height = Int where lowest <= it <= highest
pub type Slack = Int where 2 <= it <= 9

pub data Corner { inward: Inward, height: Height }

// Each side lists its corners from the outside in, without the start and the summit.
pub data Plan { west: List<Corner>, east: List<Corner>, slack: Slack, locks: Locks = [] }

pub fn Plan.new(
  west: [(Inward, Height)],
  east: [(Inward, Height)],
  slack: Slack,
  take locks: Locks = [],
) -> Plan {
  Plan {
    west: west.map(((inward, height)) => Corner { inward, height }),
    east: east.map(((inward, height)) => Corner { inward, height }),
    slack,
    locks,
  }
}

// A side's corners, with the start and the summit.
spec fn outline(corners: [Corner]) -> [Corner] {
  [Corner { inward: 0, height: 0 }] + corners + [Corner { inward: 50, height: 60 }]
}

spec fn is_in_order(corners: [Corner]) -> Bool {
  all = outline(corners)
  corners.size <= 12 and every i in 1..all.size { all[i - 1].inward < all[i].inward }
}

pub spec fn Plan.is_well_formed(self) -> Bool { is_in_order(@west) and is_in_order(@east) }

spec fn is_at(spot: Spot, corner: Corner) -> Bool {
  spot.inward == corner.inward * 1000 and spot.height == corner.height * 1000
}

// Whether a spot is on the straight line between two corners, to a thousandth of a foot each way.
spec fn is_between(spot: Spot, from: Corner, to: Corner) -> Bool {
  (run, rise) = (to.inward - from.inward, to.height - from.height)
  (along, above) = (spot.inward - from.inward * 1000, spot.height - from.height * 1000)
  0 <= along <= run * 1000 and (along * rise - above * run).abs() <= run + rise.abs()
}

// Every corner is a foothold, and every foothold is on a slope.
spec fn follows(footholds: [Spot], corners: [Corner]) -> Bool {
  all = outline(corners)
  (every corner in all {
    any spot in footholds { is_at(spot, corner) }
  })
    and every spot in footholds {
      any i in 1..all.size { is_between(spot, all[i - 1], all[i]) }
    }
}

// The pictures are drawn from a plan, and the rules use a roof. This says that they're the same.
pub spec fn Plan.describes(self, roof: Roof) -> Bool {
  follows(roof.west.footholds, @west)
    and follows(roof.east.footholds, @east)
    and roof.slack == @slack * 1000
}

// Returns none if a side has too many corners, or has one that's no further in than the last.
pub fn Plan.build(self) -> Roof? {
  claim (result is not none) == @is_well_formed()
  claim if result is some(roof) { @describes(roof) }

  Roof { west: try build_side(@west), east: try build_side(@east), slack: @slack * foot }
}

// Returns none if the plan is malformed, or no line opens its locks and reaches the balloon.
pub fn Plan.checked(self) -> CheckedRoof? {
  claim if result is some(checked) { checked.plan == self }
  claim if result is none and @build() returns some(roof) {
    every line: List<Point> { not route.is_complete(roof, @locks, line) }
  }

  if route.check(self) is :offered(checked) { checked } else { none }
}

pub fn with_ends(corners: [Corner]) -> List<Corner> {
  claim result == outline(corners)

  var all: List<Corner> = [Corner { inward: 0, height: 0 }]
  all.extend(corners)
  all.push(Corner { inward: side_width, height: summit_height })
  all
}

// A straight part of a side, and the footholds on which it begins and ends.
pub data Slope { from: Corner, to: Corner, first: Int, last: Int }

// Shares the footholds out by length, so that progress is the distance climbed. Even the shortest
// slope gets a step, so every corner has a foothold, and no peak can hide in the middle of a step.
pub fn slopes(corners: [Corner]) -> List<Slope> {
  require corners.size <= max_corners
  claim result.size == corners.size + 1
  claim result[0].first == 0 and result[corners.size].last == last_foothold
  claim every i in 1..result.size { result[i].first == result[i - 1].last }
  claim every i, slope in result {
    slope.from == outline(corners)[i]
      and slope.to == outline(corners)[i + 1]
      and 0 <= slope.first < slope.last <= last_foothold
  }

  all = with_ends(corners)
  var climbed: List<F64> = [0.0]
  for i in 1..all.size { climbed.push(climbed[i - 1] + distance(all[i - 1], all[i])) }

  stride = climbed[all.size - 1] / F64(last_foothold)
  var found = List<Slope>(), first = 0
  for i in 1..all.size {
    slopes_left = all.size - 1 - i
    share = (climbed[i] / stride).round().to_int_clamped(first + 1, last_foothold - slopes_left)
    last = if slopes_left == 0 { last_foothold } else { share }
    found.push(Slope { from: all[i - 1], to: all[i], first, last })
    first = last
  }

  found
}

fn distance(a: Corner, b: Corner) -> F64 {
  F64(b.inward - a.inward).hypot(F64(b.height - a.height))
}

fn build_side(corners: [Corner]) -> Side? {
  claim (result is not none) == is_in_order(corners)
  claim if result is some(side) { follows(side.footholds, corners) }

  if corners.size > max_corners { return none }

  spec all = outline(corners)
  var footholds: List<Spot> = [Spot { inward: 0, height: 0 }]
  shares = slopes(corners)
  prove is_between(footholds[0], all[0], all[1])
  for done, slope in shares {
    invariant footholds.size == 1 + if done == 0 { 0 } else { shares[done - 1].last }
    invariant is_at(footholds[footholds.size - 1], all[done]) and goes_inward(footholds)
    invariant every i in 1..=done { all[i - 1].inward < all[i].inward }
    invariant is_at(footholds[0], all[0])
    invariant every i in 0..done {
      shares[i].last < footholds.size and is_at(footholds[shares[i].last], all[i + 1])
    }

    invariant every spot in footholds {
      any i in 1..all.size { is_between(spot, all[i - 1], all[i]) }
    }

    if slope.to.inward <= slope.from.inward { return none }
    footholds.extend(footholds_on(slope))
  }

  prove every i in 1..all.size { is_at(footholds[shares[i - 1].last], all[i]) }
  Side.from(footholds)
}

// A slope's first foothold is left out, since that's the last of the slope before.
fn footholds_on(slope: Slope) -> List<Spot> {
  require slope.from.inward < slope.to.inward and 0 <= slope.first < slope.last <= last_foothold
  claim result.size == slope.last - slope.first and goes_inward(result)
  claim result[0].inward > slope.from.inward * foot and is_at(result[result.size - 1], slope.to)
  claim every spot in result { is_between(spot, slope.from, slope.to) }

  steps = slope.last - slope.first
  List.filled_by(steps, i => spot_on(slope.from, slope.to, i + 1, steps))
}

fn spot_on(from: Corner, to: Corner, step: Int, steps: Int) -> Spot {
  require from.inward < to.inward and 0 < step <= steps <= last_foothold
  claim is_between(result, from, to)

  proof rounding_stays_near(to.inward - from.inward, to.height - from.height, step, steps)
  Spot {
    inward: partway(from.inward, to.inward, step, steps),
    height: partway(from.height, to.height, step, steps),
  }
}

fn partway(from_feet: Int, to_feet: Int, step: Int, steps: Int) -> Int {
  from_feet * foot + (to_feet - from_feet) * foot * step / steps
}

// Each coordinate is rounded by less than a unit, which bounds how far a spot is from its slope.
proof fn rounding_stays_near(run: Int, rise: Int, step: Int, steps: Int) {
  require run > 0 and steps > 0 and step > 0

  spec along = run * 1000 * step / steps
  spec above = rise * 1000 * step / steps
  claim (along * rise - above * run).abs() <= run + rise.abs()

  lost_along = run * 1000 * step - along * steps
  lost_above = rise * 1000 * step - above * steps
  prove 0 <= lost_along < steps and -steps < lost_above < steps

  // The exact parts cancel, and only what was lost in rounding is left.
  prove (along * rise - above * run) * steps == lost_above * run - lost_along * rise
}
