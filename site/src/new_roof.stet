// A button that opens a roof that nobody has climbed before.
import icons { Icon }
import ./addresses
import ./double_press { ClimbButton }
import ./rules/inventing
import ./rules/nights { Light }

pub view NewRoofButton(light: Light) {
  <ClimbButton
    to={() => addresses.of_roof(inventing.invent(Random.below(Int.max_value())), light)}
    autofocus
  >
    <Icon name={icons.dices}/>"Another roof"
  </ClimbButton>
}
