// The night sky and the castle. Everything here stays still while the climbers move.
import random
import ../rules/plan { Plan }
import ../shapes { Vector }
import ./skyline { Tower, Wing }

const wall_top = 120.0
const story_height = 130.0
const stars: List<Vector> = scatter_stars()

fn scatter_stars() -> List<Vector> {
  var rng = random.new(4)
  List.filled_by(70, _ => {
    Vector(
      (skyline.left + rng.float() * skyline.width).round(),
      (skyline.top + rng.float() * 700.0).round(),
    )
  })
}

// This is a picture of its own, so that the browser needn't repaint it for each step.
pub view Backdrop(plan: Plan) {
  <svg viewBox={skyline.view_box} aria-hidden="true">
    <Sky/>
    <Castle plan={plan}/>
  </svg>
}

view Sky() {
  <defs>
    <linearGradient id="sky" x2="0" y2="1">
      <stop class="zenith" offset="0"/>
      <stop class="horizon" offset="0.85"/>
    </linearGradient>
    <radialGradient id="glow">
      <stop offset="0" stop-color="#ffe9ad" stop-opacity="0.55"/>
      <stop offset="1" stop-color="#ffe9ad" stop-opacity="0"/>
    </radialGradient>
  </defs>
  <rect
    x={skyline.left}
    y={skyline.top}
    width={skyline.width}
    height={skyline.height}
    fill="url(#sky)"
  />
  for i, star in stars key i {
    <circle class="star" cx={star.x} cy={star.y} r={1.2 + F64(i % 3) * 0.7}/>
  }
  <g class="moon" transform="translate(-450 -680)">
    <circle r="190" fill="url(#glow)"/>
    <circle r="66" fill="#fdf3d0"/>
    <circle class="crater" cx="-22" cy="-16" r="13"/>
    <circle class="crater" cx="24" cy="20" r="17"/>
    <circle class="crater" cx="-16" cy="34" r="7"/>
  </g>
  <g class="moon-cover"><Cloud transform="translate(-620 -630) scale(1.6)"/></g>
  <Cloud transform="translate(300 -660) scale(1.1)"/>
  <Cloud transform="translate(-660 -430) scale(0.9)"/>
  <path class="hills" d="M-620 -30Q-520 -120 -380 -40T0 -40T380 -30Q520 -150 620 -70V258H-620Z"/>
}

view Cloud(transform: Str) {
  <path
    class="cloud"
    transform={transform}
    d="M0 0a26 26 0 0 1 38 -26a48 48 0 0 1 88 -16a36 36 0 0 1 58 16a24 24 0 0 1 36 26Z"
  />
}

view Castle(plan: Plan) {
  ridge = skyline.ridge(plan)

  <Textures/>
  <g class="castle">
    <Tiled kind="slates" outline="-500,{wall_top} {shapes.points(ridge)} 500,{wall_top}"/>
    for i, tower in skyline.towers(ridge) key i { <Turret tower={tower}/> }
    <polyline class="ridge" points={shapes.points(ridge)}/>
    <Wall/>
    for wing in Wing.all { <Cell wing={wing}/> }
  </g>
}

view Textures() {
  <defs>
    <pattern id="tiles" width="28" height="32" patternUnits="userSpaceOnUse">
      <path class="joints" d="M0 0a14 15 0 0 0 28 0M-14 16a14 15 0 0 0 28 0a14 15 0 0 0 28 0"/>
    </pattern>
    <pattern id="stones" width="64" height="52" patternUnits="userSpaceOnUse">
      <path class="joints" opacity="0.5" d="M0 1H64M0 27H64M16 1V27M48 27V52"/>
    </pattern>
    <linearGradient id="shade">
      <stop offset="0" stop-color="#fff" stop-opacity="0.14"/>
      <stop offset="0.4" stop-color="#777" stop-opacity="0"/>
      <stop offset="1" stop-color="#0a0a2a" stop-opacity="0.45"/>
    </linearGradient>
  </defs>
}

view Tiled(kind: Literal, outline: Str) {
  <polygon class={kind} points={outline}/>
  <polygon fill="url(#tiles)" points={outline}/>
  <polygon fill="url(#shade)" points={outline}/>
}

view Stonework(outline: Str) {
  <path class="stone" d={outline}/>
  <path fill="url(#stones)" d={outline}/>
  <path fill="url(#shade)" d={outline}/>
}

view Turret(tower: Tower) {
  breadth = tower.right - tower.left
  (left, right) = (tower.left + breadth * 0.07, tower.right - breadth * 0.07)
  windows = if breadth < 50.0 {
    0
  } else {
    ((wall_top - tower.eaves) / story_height).to_int_clamped(0, 9)
  }

  <Stonework outline="M{left} {tower.eaves}H{right}V{wall_top}H{left}Z"/>
  <rect class="shadow" x={left} y={tower.eaves} width={right - left} height="14"/>
  for story in 0..windows {
    <path
      class="window"
      class.lit={(story + windows) % 3 == 0}
      transform="translate({(left + right) / 2.0} {tower.eaves + 84.0 + F64(story) * story_height})"
      d="M-13 0V-28a13 15 0 0 1 26 0V0ZM0 0V-43M-13 -20H13"
    />
  }
  <Tiled kind={tile_color(tower)} outline={shapes.points(tower.cap)}/>
}

fn tile_color(tower: Tower) -> Literal {
  if tower.peak.x < 0.0 {
    "west-tiles"
  } else if tower.peak.x > 0.0 {
    "east-tiles"
  } else {
    "summit-tiles"
  }
}

view Wall() {
  battlements = "h12v-20h26v20h12".repeat(20)

  <Stonework outline="M-500 {wall_top}{battlements}V258H-500Z"/>
  <path class="gate" d="M-56 260V200a56 56 0 0 1 112 0V260ZM0 144V260M-28 152V260M28 152V260"/>
}

// The tower that a climber has just broken out of.
view Cell(wing: Wing) {
  <g transform="translate({wing.outward * 548.0} 0)">
    <Stonework outline="M-48 0H48V258H-48Z"/>
    <rect class="ledge" x="-52" y="-2" width="104" height="14" rx="3"/>
    <path class="window" d="M-24 116V70a24 26 0 0 1 48 0V116Z"/>
    <path class="bars" d="M-8 46Q-26 82 -8 116M8 46Q26 82 8 116"/>
  </g>
}
