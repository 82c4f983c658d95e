// A roof that came from a link. Anyone can write one, so it's checked like any other.
import browser
import widgets/toasts
import ./addresses
import ./book { Book, Heading }
import ./double_press { ClimbLink }
import ./new_roof { NewRoofButton }
import ./play { Play }
import ./rules/nights { Light }
import ./rules/plan { Plan }
import ./rules/route

pub view Shared(plan: Plan, light: Light) {
  live verdict = route.check(plan)

  match @verdict {
    :offered(roof) => <Play light={light} checked={roof} on.change={} on.escape={}>
      view heading() {
        <Heading label={light.title} title="An Uncharted Roof">
          "It’s on no map. "
          <button class="link" on.click={await copy_link()}>"Copy its link"</button>
          " for a friend, or "
          <a href={addresses.of_draft(plan, light)}>"rebuild it"</a>
          "."
        </Heading>
      }
      view onward() { <NewRoofButton light={light}/> }
    </Play>
    :refused(:no_way_over) => <Refusal
      title="There’s no way over this roof"
      reason="No line keeps the climbers level all the way to the balloon."
    />
    :refused(:out_of_reach(number)) => <Refusal
      title="Lock {number} is out of reach."
      reason="No line comes near enough to open it, so the balloon would stay chained."
    />
  }
}

fn copy_link() {
  if await Clipboard.write(window.location.href) {
    toasts.show("The link is copied.", kind: :success)
  } else {
    toasts.show("This browser wouldn’t copy it. Use the address bar instead.", kind: :warning)
  }
}

pub view Refusal(title: Str, reason: Str) {
  <Book>
    <section class="refusal">
      <h2>{title}</h2>
      <p>{reason}</p>
      <ClimbLink to="?">"Back to the story"</ClimbLink>
    </section>
  </Book>
}
