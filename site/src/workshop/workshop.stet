// The screen on which a player builds a roof, and watches its maze change.
import icons { Icon }
import router
import ../addresses
import ../book { Book, Heading }
import ../chart/chart { Preview }
import ../rules/inventing
import ../rules/nights { Light }
import ../rules/plan { Corner, Plan }
import ../scene/skyline { Wing }
import ./editing
import ./editor { Editor }

pub view Workshop(first_plan: Plan, first_light: Light) {
  var plan = first_plan
  var light = first_light
  live route = @plan.checked()?.route

  fn keep_draft() { router.replace(addresses.of_draft(@plan, @light)) }

  // The draft is kept in the address. This waits for a pause, since browsers limit how often that
  // may change.
  task keep_after_pause {
    restart on @plan, @light

    await sleep(400ms)
    keep_draft()
  }

  <Book is_building={true}>
    <Heading label="Workshop" title="Build a Roof">
      "Drag the corners and watch the maze change. Then climb it, and send it on."
    </Heading>
    <div class="figures">
      <p class="verdict" class.refused={@route is none} role="status">
        if @route is none {
          "There’s no way over. Lower a spire, raise a gutter or add slack."
        } else {
          "Checked: there’s a way over."
        }
      </p>
      <button
        class="primary"
        disabled={@route is none}
        on.click={
          keep_draft()
          router.push(addresses.of_roof(@plan, @light))
        }
      >
        "Climb it"
        <Icon name={icons.arrow_right}/>
      </button>
    </div>
    <div class="picture editable"><Editor plan={edit @plan} light={@light}/></div>
    <div class="square"><Preview plan={@plan} route={@route else []}/></div>
    <div class="caption bumps">
      <Bumps wing={:west} corners={edit @plan.west}/>
      <Bumps wing={:east} corners={edit @plan.east}/>
    </div>
    <div class="tools">
      <label>
        "Slack: {@plan.slack} ft"
        <input type="range" aria-label="Slack" min="2" max="9" value={edit @plan.slack}/>
      </label>
      <select aria-label="Light" value={edit @light}>
        for choice in Light.all { <option value={choice.name}>{choice.title}</option> }
      </select>
      <button on.click={@plan = inventing.invent(Random.below(Int.max_value()))}>
        <Icon name={icons.dices}/>"Surprise me"
      </button>
    </div>
  </Book>
}

view Bumps(wing: Wing, edit corners: List<Corner>) {
  <div class="stepper {wing.name}">
    <button
      class="icon"
      aria-label="Remove a bump for {wing.climber}"
      disabled={@corners.is_empty()}
      on.click={editing.remove_bump(edit @corners)}
    >
      <Icon name={icons.minus}/>
    </button>
    "{wing.climber}’s bumps"
    <button
      class="icon"
      aria-label="Add a bump for {wing.climber}"
      disabled={not editing.can_add_bump(@corners)}
      on.click={editing.add_bump(edit @corners)}
    >
      <Icon name={icons.plus}/>
    </button>
  </div>
}
