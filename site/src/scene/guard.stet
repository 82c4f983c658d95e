// The guard at the gate, who sleeps more lightly with each tug on the rope.
import ../rules/attempt { tugs_to_wake }

pub view Guard(tugs: Int) {
  is_awake = tugs >= tugs_to_wake

  <g class="guard" class.awake={is_awake} transform="translate(124 258)">
    <path class="pole" d="M-44 0L-36 -120"/>
    <path class="steel" d="M-35 -150L-27 -116H-45Z"/>
    <path class="tunic" d="M-32 0Q-40 -66 0 -66T34 0Z"/>
    <path class="boots" d="M20 -8H62l5 -16"/>
    <g class="head">
      <circle class="face" cy="-78" r="20"/>
      <circle class="nose" cx="19" cy="-74" r="6"/>
      <path class="steel" d="M-30 -84H30L21 -91Q0 -122 -21 -91Z"/>
      if is_awake {
        <circle class="eye" cx="8" cy="-77" r="2.5"/>
      } else {
        <path class="eye" d="M3 -77q5 4 10 0"/>
      }
    </g>
    <text x="44" y="-96">{mutter(tugs_to_wake - tugs)}</text>
  </g>
}

table mutter(tugs_left: Int) -> Str {
  ..=0 => "Oi! Who’s up there?"
  1    => "Whassat…?"
  2    => "z z… hm?"
  else => "z z Z"
}
