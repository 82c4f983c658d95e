// The cast. Each is drawn with its feet at the origin, facing right.
import ./skyline { Wing }

// `stride` is how far the limbs are swung, in degrees.
pub view Prisoner(wing: Wing, stride: F64 = 0.0, is_alarmed: Bool = false) {
  girth = if wing == :west { 13.0 } else { 21.0 }

  <g class="prisoner {wing.name}">
    <path class="limb far" transform="rotate({stride} 0 -56)" d="M0 -56L{girth + 6.0} -52l10 -10"/>
    <Leg angle={-stride - 8.0}/>
    <Leg angle={stride + 8.0}/>
    <rect class="shirt" x={-girth} y="-66" width={girth * 2.0} height="44" rx={girth * 0.8}/>
    <path
      class="stripes"
      d="M{2.0 - girth} -55H{girth - 2.0}M{-girth} -45H{girth}M{4.0 - girth} -28H{girth - 4.0}"
    />
    <path class="belt" d="M{-girth} -36H{girth}"/>
    <path
      class="limb outline"
      transform="rotate({-stride} 0 -56)"
      d="M2 -56L{girth + 4.0} -46l12 -6"
    />
    <path class="limb" transform="rotate({-stride} 0 -56)" d="M2 -56L{girth + 4.0} -46l12 -6"/>
    <path class="accent" d="M-12 -70H13V-62H-8L-26 -54L-30 -64Z"/>
    <Head wing={wing} is_alarmed={is_alarmed}/>
  </g>
}

view Leg(angle: F64) {
  <g transform="rotate({angle} 0 -28)">
    <path class="limb" d="M0 -28V-6"/>
    <path class="stripes" d="M-4 -15H4"/>
    <path class="boot" d="M-1 -3H9"/>
  </g>
}

view Head(wing: Wing, is_alarmed: Bool) {
  <g transform="translate(2 -83)">
    <circle class="skin" r="16"/>
    <circle class="skin" cx="16" cy="2" r="4.5"/>
    match wing {
      :west => {
        <path class="accent" d="M15 -8Q6 -36 -20 -22L-36 -4L-18 -8L-16 4Q-4 -10 15 -8Z"/>
        <circle class="shirt" cx="-36" cy="-3" r="5"/>
      }
      :east => {
        <path class="accent" d="M-17 -3Q-18 -23 2 -22Q14 -21 16 -12L28 -7Z"/>
        <path class="ink" d="M14 4Q2 2 -2 12Q8 13 14 8Q19 13 23 10Q20 4 14 4Z"/>
      }
    }
    if is_alarmed {
      <circle class="shirt" cx="7" cy="-1" r="5"/>
      <circle class="ink" cx="8" cy="10" r="3.5"/>
    } else {
      <path class="smile" d="M3 8q4 4 9 2"/>
    }
    <circle class="ink" cx="8" cy="-1" r="2.3"/>
  </g>
}

pub view Balloon(is_boarded: Bool) {
  <g class="balloon" class.away={is_boarded}>
    <g class="sway">
      <path class="rigging" d="M-36 -30L-40 -96M36 -30L40 -96M0 -30V-80"/>
      <path class="silk" d="M-20 -78C-116 -146 -70 -220 0 -220S116 -146 20 -78Z"/>
      <path class="shirt" d="M-12 -78C-72 -146 -44 -220 0 -220S72 -146 12 -78Z"/>
      <path class="silk" d="M-4 -78C-26 -146 -18 -220 0 -220S26 -146 4 -78Z"/>
      if is_boarded {
        for wing in Wing.all {
          <g transform="translate({wing.outward * 19.0} 1) scale({wing.outward * 0.72} 0.72)">
            <Prisoner wing={wing} stride={20.0}/>
          </g>
        }
      }
      <path class="basket" d="M-40 -32H40L33 2H-33ZM-37 -20H37M-35 -9H35M-14 -32V2M14 -32V2"/>
    </g>
  </g>
}
