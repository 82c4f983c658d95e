// The screen on which a roof is climbed.
import icons { Icon }
import widgets/shortcuts
import ./arrows { Arrows, direction }
import ./book { Book }
import ./chart/chart { Chart }
import ./double_press { GuardedButton }
import ./dragging
import ./ending { Ending }
import ./frames { Frames }
import ./gauge { Gauge, LockCount, Tugs }
import ./narration
import ./rules/attempt { Attempt, Stars }
import ./rules/nights { Light }
import ./rules/route { CheckedRoof }
import ./scene/scene { Scene }
import ./shapes { Vector }
import ./soundtrack { Soundtrack }

type Command = undo | redo | start_over | ask_owl

const commands = [
  shortcuts.Command { id: Command.undo, label: "Undo", keys: "mod+z" },
  shortcuts.Command { id: Command.redo, label: "Redo", keys: "mod+shift+z" },
]

pub view Play(
  light: Light,
  checked: CheckedRoof,
  resumed: Attempt? = none,
  heading: view(),
  onward: view(),
  on.change: Attempt,
  on.escape: Stars,
) {
  var attempt = resumed else Attempt(checked)
  var has_opened = false
  var arrows = Arrows()
  var listener = shortcuts.Listener()
  live grip = dragging.grip<Vector>(:knot)

  // All that's shown comes from the attempt, so it can't be of some other roof.
  live climbed = @attempt.climb.checked
  live pose = @attempt.pose()
  live tugs = @attempt.tugs.size

  task act_out {
    run while @attempt.is_acting() or @arrows.is_any_held()

    var frames = await Frames.start()
    loop {
      seconds = await frames.next()
      for _ in 0..@arrows.steps_due(seconds) { @attempt.nudge(@arrows.heading()) }
      @attempt.act(seconds)
    }
  }

  // Opening isn't a change, so a tab that's only looked at never overwrites another's line.
  task report_change {
    restart on @attempt.climb.line, @attempt.tugs, @attempt.hint

    if @has_opened { on.change(@attempt) }
    @has_opened = true
  }

  task report_escape {
    run while @attempt.is_over()

    on.escape(@attempt.stars())
  }

  // A key that's let go in another window is never reported.
  task release_keys {
    loop {
      await Window.wait_for(["blur"])
      @arrows = Arrows()
    }
  }

  fn press(event: KeyEvent) {
    if @listener.press(event, commands) is some(command) { run(command) }

    // A Mac doesn't report keys that are let go while Command is down.
    if event.meta { @arrows = Arrows() }
    way = direction(event) else return
    event.prevent_default()
    if event.repeat { return }
    if not @arrows.is_any_held() { @attempt.begin_stroke() }
    @arrows.press(way)

    // A tap that's over before the next frame still takes a step.
    @attempt.nudge(@arrows.heading())
  }

  fn run(command: Command) {
    // The others move the pen, and a pointer that still held it would pull it straight back.
    if command != :ask_owl { @grip.let_go() }
    match command {
      :undo => @attempt.undo()
      :redo => @attempt.redo()
      :start_over => {
        @attempt = Attempt(checked)

        // This counts even if nothing was drawn here, since another tab may have left a line.
        on.change(@attempt)
      }
      :ask_owl => @attempt.ask_owl()
    }
  }

  <Book class="climb" on.keydown={press(event)} on.keyup={@arrows.release(event.key)}>
    heading()
    <div class="figures">
      <Gauge roof={@climbed.roof} point={@pose.point}/><Tugs count={@tugs}/>
      if not @climbed.plan.locks.is_empty() { <LockCount opened={@attempt.climb.opened()}/> }
    </div>
    <div class="picture">
      <Scene checked={@climbed} light={light} pose={@pose} tugs={@tugs}/>
      if @pose.has_escaped() {
        <Ending attempt={@attempt} on.replay={@attempt.replay()}>onward()</Ending>
      }
    </div>
    <div class="square"><Chart light={light} attempt={edit @attempt} grip={@grip}/></div>
    <p class="caption" role="status">{narration.describe(@attempt, light)}</p>
    <Tools attempt={@attempt} on.run={run(value)}/>
    <Soundtrack
      roof={@climbed.roof}
      point={@pose.point}
      tugs={@tugs}
      has_escaped={@pose.has_escaped()}
    />
  </Book>
}

view Tools(attempt: Attempt, on.run: Command) {
  <div class="tools">
    <GuardedButton disabled={not attempt.can_undo()} on.press={on.run(:undo)}>
      <Icon name={icons.undo_2}/>"Undo"
    </GuardedButton>
    <GuardedButton disabled={not attempt.can_redo()} on.press={on.run(:redo)}>
      <Icon name={icons.redo_2}/>"Redo"
    </GuardedButton>
    <GuardedButton on.press={on.run(:start_over)}>
      <Icon name={icons.rotate_ccw}/>"Start over"
    </GuardedButton>
    <GuardedButton disabled={attempt.is_over()} on.press={on.run(:ask_owl)}>
      <Icon name={icons.bird}/>"Ask the owl"
    </GuardedButton>
  </div>
}
