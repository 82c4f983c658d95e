// A button that opens a roof that nobody has climbed before.
import icons { Icon }
import router
import ./addresses
import ./double_press
import ./rules/inventing
import ./rules/nights { Light }

pub view NewRoofButton(light: Light) {
  fn open(click: PointerEvent) {
    double_press.begin(click)
    router.push(addresses.of_roof(inventing.invent(Random.below(Int.max_value())), light))
  }

  <button class="primary" autofocus on.click={open(event)}>
    <Icon name={icons.dices}/>"Another roof"
  </button>
}
