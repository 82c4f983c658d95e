// A roof that came from a link. Anyone can write one, so it's checked like any other.
import ./book { Book, Heading }
import ./play { Play }
import ./rules/nights { Light }
import ./rules/plan { Plan }

pub view Shared(plan: Plan, light: Light) {
  live checked = plan.checked()

  if @checked is some(roof) {
    <Play plan={plan} light={light} checked={roof} on.escape={}>
      view heading() {
        <Heading
          label={light.title}
          title="An Uncharted Roof"
          line="It was on no map, but the owl swore that there was a way over."
        />
      }
      view onward() { <a class="button primary" href="?">"Back to the story"</a> }
    </Play>
  } else {
    <Refusal
      title="There’s no way over this roof"
      reason="No line keeps the climbers level all the way to the balloon."
    />
  }
}

pub view Refusal(title: Str, reason: Str) {
  <Book>
    <section class="refusal">
      <h2>{title}</h2>
      <p>{reason}</p>
      <a class="button primary" href="?">"Back to the story"</a>
    </section>
  </Book>
}
