// The picture in which the climbers act out the line.
import math { pi }
import ../rules/attempt { tugs_to_wake }
import ../rules/nights { Light }
import ../rules/playback { Pose }
import ../rules/roof { Point, Progress, Roof, Side, in_feet, last_foothold }
import ../rules/route { CheckedRoof }
import ../shapes { Vector }
import ./castle { Backdrop }
import ./figures { Balloon, Prisoner }
import ./guard { Guard }
import ./levers { Chain, Levers }
import ./skyline { Wing }

const waist = Vector(0.0, -38.0)

pub view Scene(checked: CheckedRoof, light: Light, pose: Pose, tugs: Int) {
  roof = checked.roof
  point = pose.point

  <div class="scene by-{light.name}" class.roused={tugs >= tugs_to_wake}>
    <Backdrop plan={checked.plan}/>
    <svg
      class="cast"
      viewBox={skyline.view_box}
      role="img"
      aria-label="Pip and Bruno on the castle’s roof"
    >
      <Guard tugs={tugs}/>
      <g transform="translate({skyline.mooring.pair()})">
        <Balloon is_boarded={pose.has_escaped()}/>
        if pose.is_chained() { <Chain/> }
      </g>
      <Levers roof={roof} locks={checked.plan.locks} opened={pose.opened}/>
      if not pose.has_escaped() {
        is_taut = roof.is_taut(point)
        <Rope roof={roof} point={point}/>
        <Climber
          wing={:west}
          side={roof.west}
          progress={point.across}
          is_retreating={pose.is_west_retreating}
          is_alarmed={is_taut}
        />
        <Climber
          wing={:east}
          side={roof.east}
          progress={point.up}
          is_retreating={pose.is_east_retreating}
          is_alarmed={is_taut}
        />
      }
    </svg>
  </div>
}

// The rope straightens as its slack is used up. The band behind it is as tall as the slack, so
// both climbers' feet have to fit inside.
view Rope(roof: Roof, point: Point) {
  spots = roof.positions(point)
  (west, east) = (Wing.west.place_spot(spots.0), Wing.east.place_spot(spots.1))
  middle = (west + east) / 2.0
  band = in_feet(roof.slack) * skyline.scale
  sag = Vector(0.0, (1.0 - roof.strain(point).abs()) * (east.x - west.x) * 0.22)

  <g class.taut={roof.is_taut(point)}>
    <rect
      class="band"
      x={skyline.left - 5.0}
      y={middle.y - band / 2.0}
      width={skyline.width + 10.0}
      height={band}
    />
    <path
      class="rope"
      d="M{(west + waist).pair()}Q{shapes.points([middle + waist + sag, east + waist])}"
    />
  </g>
}

view Climber(wing: Wing, side: Side, progress: Progress, is_retreating: Bool, is_alarmed: Bool) {
  feet = wing.place_spot(side.footholds[progress])
  facing = if is_retreating { wing.outward } else { -wing.outward }

  <g class="climber {wing.name}" transform="translate({feet.pair()})">
    <circle class="candle" cy="-50" r="170" fill="url(#glow)"/>
    <g
      class="body"
      transform="rotate({lean(wing, side, progress).to_fixed(1)}) scale({facing * 1.1} 1.1)"
    >
      <Prisoner wing={wing} stride={(F64(progress) * 0.3).sin() * 28.0} is_alarmed={is_alarmed}/>
    </g>
    <text x={wing.outward * 34.0} y="-132">{wing.climber}</text>
  </g>
}

// A climber leans away from the slope, by this many degrees. It's measured over several footholds,
// so that it changes smoothly at a corner.
fn lean(wing: Wing, side: Side, progress: Progress) -> F64 {
  behind = side.footholds[max(progress - 8, 0)]
  ahead = side.footholds[min(progress + 8, last_foothold)]
  slope = F64(ahead.height - behind.height).atan2(F64(ahead.inward - behind.inward))
  wing.outward * slope * 180.0 / pi * 0.2
}
