// The screen on which a roof is climbed.
import icons { Icon }
import ./chart/chart { Chart }
import ./frames { Frames }
import ./gauge { Gauge, Tugs }
import ./narration
import ./rules/attempt { Attempt }
import ./rules/nights { Night }
import ./rules/route { CheckedRoof }
import ./scene/scene { Scene }

pub view Play(night: Night, checked: CheckedRoof) {
  var attempt = Attempt(checked)
  live pose = @attempt.pose()

  task act_out {
    run while @attempt.is_acting()

    var frames = await Frames.start()
    loop {
      seconds = await frames.next()
      @attempt.act(seconds)
    }
  }

  <main class="spread">
    <hgroup class="heading">
      <h2><small>"Night {night.number} "</small> {night.name}</h2>
      <p>{night.story}</p>
    </hgroup>
    <div class="figures">
      <Gauge roof={checked.roof} point={@pose.point}/><Tugs count={@attempt.tugs.size}/>
    </div>
    <div class="picture">
      <Scene plan={night.plan} roof={checked.roof} pose={@pose} tugs={@attempt.tugs.size}/>
    </div>
    <div class="square"><Chart plan={night.plan} attempt={edit @attempt}/></div>
    <p class="caption" role="status">{narration.describe(@attempt)}</p>
    <div class="tools">
      <button disabled={not @attempt.can_undo()} on.click={@attempt.undo()}>
        <Icon name={icons.undo_2}/>"Undo"
      </button>
      <button disabled={not @attempt.can_redo()} on.click={@attempt.redo()}>
        <Icon name={icons.redo_2}/>"Redo"
      </button>
      <button on.click={@attempt = Attempt(checked)}>
        <Icon name={icons.rotate_ccw}/>"Start over"
      </button>
    </div>
  </main>
}
