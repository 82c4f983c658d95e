// The screen on which a player builds a roof, and watches its maze change.
import icons { Icon }
import router
import ../addresses
import ../book { Book, Heading }
import ../chart/chart { Preview }
import ../rules/inventing
import ../rules/nights { Light }
import ../rules/plan { Plan }
import ../scene/skyline { Wing }
import ./editing
import ./editor { Editor }

// The draft is kept only in the address, and each edit is a step in the history, which Back undoes.
pub view Workshop(plan: Plan, light: Light) {
  live route = plan.checked()?.route

  // Edits in a row that name the same gesture make one step, so Back undoes a whole drag.
  fn revise(draft: Plan, gesture: Str = "") {
    if draft != plan { router.step(addresses.of_draft(draft, light), name: gesture) }
  }

  <Book is_building={true}>
    <Heading label="Workshop" title="Build a Roof">
      "Drag the corners and watch the maze change. Your browser’s Back undoes an edit."
    </Heading>
    <div class="figures">
      <p class="verdict" class.refused={@route is none} role="status">
        if @route is none {
          "There’s no way over. Lower a spire, raise a gutter or add slack."
        } else {
          "Checked: there’s a way over."
        }
      </p>
      <button
        class="primary"
        disabled={@route is none}
        on.click={router.push(addresses.of_roof(plan, light))}
      >
        "Climb it"
        <Icon name={icons.arrow_right}/>
      </button>
    </div>
    <div class="picture editable">
      <Editor plan={plan} light={light} on.move={revise(value, gesture: "corner")}/>
    </div>
    <div class="square"><Preview plan={plan} route={@route else []}/></div>
    <div class="caption bumps">
      <Bumps wing={:west} plan={plan} on.change={revise(value)}/>
      <Bumps wing={:east} plan={plan} on.change={revise(value)}/>
    </div>
    <div class="tools">
      <label>
        "Slack: {plan.slack} ft"
        <input
          type="range"
          aria-label="Slack"
          min="2"
          max="9"
          value={plan.slack}
          on.input={revise(Plan { ..plan, slack: value }, gesture: "slack")}
        />
      </label>
      <select
        aria-label="Light"
        value={light}
        on.change={router.step(addresses.of_draft(plan, value))}
      >
        for choice in Light.all { <option value={choice.name}>{choice.title}</option> }
      </select>
      <button on.click={revise(inventing.invent(Random.below(Int.max_value())))}>
        <Icon name={icons.dices}/>"Surprise me"
      </button>
    </div>
  </Book>
}

view Bumps(wing: Wing, plan: Plan, on.change: Plan) {
  corners = wing.corners(plan)

  <div class="stepper {wing.name}">
    <button
      class="icon"
      aria-label="Remove a bump for {wing.climber}"
      disabled={corners.is_empty()}
      on.click={on.change(editing.on_wing(plan, wing, editing.remove_bump))}
    >
      <Icon name={icons.minus}/>
    </button>
    "{wing.climber}’s bumps"
    <button
      class="icon"
      aria-label="Add a bump for {wing.climber}"
      disabled={not editing.can_add_bump(corners)}
      on.click={on.change(editing.on_wing(plan, wing, editing.add_bump))}
    >
      <Icon name={icons.plus}/>
    </button>
  </div>
}
