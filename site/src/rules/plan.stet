// A plan is a roof as a person would describe it: a few corners on each side, in whole feet.
import ./roof { Roof, Side, Spot, foot, last_foothold }
import ./route { CheckedRoof }

pub const side_width = 50
pub const summit_height = 60

// A gutter may dip below the start, and a spire may rise above the summit. Those are what can
// leave a roof without a route.
pub const lowest = -8
pub const highest = 70
pub const max_corners = 12

pub type Inward = Int where 0 <= it <= side_width
pub type Height = Int where lowest <= it <= highest
pub type Slack = Int where 2 <= it <= 9

pub data Corner { inward: Inward, height: Height }

// Each side lists its corners from the outside in, without the start and the summit.
pub data Plan { west: List<Corner>, east: List<Corner>, slack: Slack }

pub fn Plan.new(west: [(Inward, Height)], east: [(Inward, Height)], slack: Slack) -> Plan {
  Plan {
    west: west.map(((inward, height)) => Corner { inward, height }),
    east: east.map(((inward, height)) => Corner { inward, height }),
    slack,
  }
}

// Returns none if a side has too many corners, or has one that's no further in than the last.
pub fn Plan.build(self) -> Roof? {
  Roof { west: try build_side(@west), east: try build_side(@east), slack: @slack * foot }
}

// Returns none if the plan is malformed, or its roof has no complete route.
pub fn Plan.checked(self) -> CheckedRoof? { route.check(try @build()) }

pub fn with_ends(corners: [Corner]) -> List<Corner> {
  var all: List<Corner> = [Corner { inward: 0, height: 0 }]
  all.extend(corners)
  all.push(Corner { inward: side_width, height: summit_height })
  all
}

// A straight part of a side, and the footholds on which it begins and ends.
pub data Slope { from: Corner, to: Corner, first: Int, last: Int }

// Shares the footholds out by length, so that progress is the distance climbed. Even the shortest
// slope gets a step, so every corner has a foothold, and no peak can hide in the middle of a step.
pub fn slopes(corners: [Corner]) -> List<Slope> {
  require corners.size <= max_corners

  all = with_ends(corners)
  var climbed: List<F64> = [0.0]
  for i in 1..all.size { climbed.push(climbed[i - 1] + distance(all[i - 1], all[i])) }

  stride = climbed[all.size - 1] / F64(last_foothold)
  var found = List<Slope>(), first = 0
  for i in 1..all.size {
    slopes_left = all.size - 1 - i
    share = (climbed[i] / stride).round().to_int_clamped(first + 1, last_foothold - slopes_left)
    last = if slopes_left == 0 { last_foothold } else { share }
    found.push(Slope { from: all[i - 1], to: all[i], first, last })
    first = last
  }

  found
}

fn distance(a: Corner, b: Corner) -> F64 {
  F64(b.inward - a.inward).hypot(F64(b.height - a.height))
}

fn build_side(corners: [Corner]) -> Side? {
  if corners.size > max_corners { return none }

  var footholds: List<Spot> = [Spot { inward: 0, height: 0 }]
  for slope in slopes(corners) {
    if slope.to.inward <= slope.from.inward { return none }
    steps = slope.last - slope.first
    for step in 1..=steps {
      footholds.push(Spot {
        inward: partway(slope.from.inward, slope.to.inward, step, steps),
        height: partway(slope.from.height, slope.to.height, step, steps),
      })
    }
  }

  Side.from(footholds)
}

fn partway(from_feet: Int, to_feet: Int, step: Int, steps: Int) -> Int {
  from_feet * foot + (to_feet - from_feet) * foot * step / steps
}
