// The locks as the castle shows them: a pair of levers for each, and a chain on the balloon.
import ../rules/roof { Point, Roof }
import ../shapes { Vector }
import ./skyline { Wing }

// `opened` says of each lock whether its levers have been pulled.
pub view Levers(roof: Roof, locks: [Point], opened: [Bool]) {
  west = locks.map(lock => Wing.west.place_spot(roof.positions(lock).0))
  east = locks.map(lock => Wing.east.place_spot(roof.positions(lock).1))

  for i, is_open in opened key i {
    <Lever wing={:west} places={west[..=i]} is_open={is_open}/>
    <Lever wing={:east} places={east[..=i]} is_open={is_open}/>
  }
}

// The lever at the last of the places. Its plate is below the ridge, where no climber covers it,
// and below any earlier plate that it would cover.
view Lever(wing: Wing, places: [Vector], is_open: Bool) {
  place = places[places.size - 1]
  row = places.count(other => (other.x - place.x).hypot(other.y - place.y) < 40.0)

  <g class="lever {wing.name}" class.open={is_open} transform="translate({place.pair()})">
    <g transform="translate(0 {row * 56 - 8})">
      <g class="arm"><path d="M0 0V-76"/><circle cy="-76" r="13"/></g>
      <circle r="27"/>
      <text y="14">"{places.size}"</text>
    </g>
  </g>
}

// This goes round the balloon and its basket, and down to a ring in the summit's tower.
pub view Chain() {
  links = "M-74 -160Q0 -104 74 -160M0 -130V74M-44 -22H44"

  <g class="chain">
    <path class="edge" d={links}/>
    <path class="links" d={links}/>
    <path class="holes" d={links}/>
    <circle class="ring" cy="88" r="17"/>
  </g>
}
