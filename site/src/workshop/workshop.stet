// The screen on which a player builds a roof, and watches its maze change.
import icons { Icon }
import router
import ../addresses
import ../book { Book, Heading }
import ../double_press { ClimbButton }
import ../rules/inventing
import ../rules/nights { Light }
import ../rules/plan { Plan }
import ../rules/route { Verdict, check }
import ../scene/skyline { Wing }
import ./editing { Chosen }
import ./editor { Editor }
import ./lock_editor { LockEditor }

// The draft is kept only in the address, and each edit is a step in the history, which Back undoes.
pub view Workshop(plan: Plan, light: Light) {
  var chosen = Chosen {}
  live verdict = check(plan)
  live route = if @verdict is :offered(checked) { some(checked.route) } else { none }

  // Back and Forward reset the marks, even between two equal drafts, or from another site.
  task reset_marks {
    loop {
      await Window.wait_for(["popstate", "pageshow"])
      @chosen = Chosen {}
    }
  }

  // Edits in a row that name the same gesture make one step, so Back undoes a whole drag.
  fn revise(draft: Plan, gesture: Str = "") {
    if draft != plan { router.step(addresses.of_draft(draft, light), name: gesture) }
  }

  fn surprise() {
    @chosen = Chosen {}
    revise(inventing.invent(Random.below(Int.max_value())))
  }

  <Book is_building={true}>
    <Heading label="Workshop" title="Build a Roof">
      "Drag corners and locks. − removes marked corners. Your browser’s Back undoes an edit."
    </Heading>
    <div class="figures">
      <p class="verdict" class.refused={@route is none} role="status">{describe(@verdict)}</p>
      <ClimbButton to={() => addresses.of_roof(plan, light)} disabled={@route is none}>
        "Climb it"
        <Icon name={icons.arrow_right}/>
      </ClimbButton>
    </div>
    <div class="picture">
      <Editor
        plan={plan}
        light={light}
        chosen={edit @chosen}
        on.move={revise(value, gesture: "corner")}
      />
    </div>
    <div class="square">
      // Only a press ends a gesture, so the keys have their own, or they'd join the drag before
      // them.
      <LockEditor
        plan={plan}
        route={@route else []}
        on.drag={revise(value, gesture: "lock's drag")}
        on.step={revise(value, gesture: "lock's keys")}
      />
    </div>
    <div class="caption bumps">
      <Bumps wing={:west} plan={plan} chosen={edit @chosen.west} on.change={revise(value)}/>
      <Bumps wing={:east} plan={plan} chosen={edit @chosen.east} on.change={revise(value)}/>
    </div>
    <div class="tools">
      <label>
        "Slack: {plan.slack} ft"
        <input
          type="range"
          aria-label="Slack"
          min="2"
          max="9"
          value={plan.slack}
          on.input={revise(Plan { ..plan, slack: value }, gesture: "slack")}
        />
      </label>
      <select
        aria-label="Light"
        value={light}
        on.change={router.step(addresses.of_draft(plan, value))}
      >
        for choice in Light.all { <option value={choice.name}>{choice.title}</option> }
      </select>
      <button on.click={surprise()}>
        <Icon name={icons.dices}/>"Surprise me"
      </button>
      <div class="lock-tools">
        <button
          disabled={not editing.can_add_lock(plan)}
          on.click={revise(editing.add_lock(plan, @route))}
        >
          <Icon name={icons.lock}/>"Add a lock"
        </button>
        <button disabled={plan.locks.is_empty()} on.click={revise(editing.remove_lock(plan))}>
          <Icon name={icons.x}/>"Remove a lock"
        </button>
      </div>
    </div>
  </Book>
}

fn describe(verdict: Verdict) -> Text {
  match verdict {
    :offered(_) => "Checked: there’s a way over."
    :refused(:no_way_over) => "There’s no way over. Lower a spire, raise a gutter or add slack."
    :refused(:out_of_reach(number)) => "Lock {number} is out of reach."
  }
}

view Bumps(wing: Wing, plan: Plan, edit chosen: Size?, on.change: Plan) {
  corners = wing.corners(plan)

  <div class="stepper {wing.name}">
    <button
      class="icon"
      aria-label="Remove a bump for {wing.climber}"
      disabled={corners.is_empty()}
      on.click={on.change(
        editing.on_wing(plan, wing, side => editing.remove_bump(edit side, edit @chosen))
      )}
    >
      <Icon name={icons.minus}/>
    </button>
    "{wing.climber}’s bumps"
    <button
      class="icon"
      aria-label="Add a bump for {wing.climber}"
      disabled={not editing.can_add_bump(corners)}
      on.click={on.change(
        editing.on_wing(plan, wing, side => editing.add_bump(edit side, edit @chosen))
      )}
    >
      <Icon name={icons.plus}/>
    </button>
  </div>
}
