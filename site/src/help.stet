import widgets/shortcuts { KeyCaps }
import ./double_press { Dialog }
import ./rules/attempt { tugs_to_wake }
import ./rules/locks { lever_reach }

pub view Help(on.close) {
  <Dialog class="help" aria-label="How to play" on.close={on.close()}>
    <h2 tabindex="-1" autofocus>"How to play"</h2>
    <p>
      "Each point on the chart stands for two places on the roof. Across is how far Pip has come, "
      "and up is how far Bruno has. Draw one line from the bottom left corner to the balloon."
    </p>
    <p>
      "The rope stops your line wherever one would get too far above the other. So when one has to "
      "climb down, the other may have to turn back."
    </p>
    <h3>"Drawing"</h3>
    <p>
      "Drag the gold knot, or click for a straight line. "
      <KeyCaps keys="left"/> " " <KeyCaps keys="right"/> " move Pip, "
      <KeyCaps keys="down"/> " " <KeyCaps keys="up"/> " move Bruno, and "
      <KeyCaps keys="mod+z"/> " takes back a stroke."
    </p>
    <p>"You can leave a night and take it up again later, since this browser keeps your line."</p>
    <h3>"Locks"</h3>
    <p>
      "On some roofs the balloon is chained. Each lock is a pair of levers, one on each side, so it’s "
      "one padlock on the chart. Bring your line within {lever_reach} steps of it to open it. Open them "
      "all, in any order, and then go to the balloon. Undoing the stroke that opened a lock shuts it again."
    </p>
    <h3>"Stars"</h3>
    <p>
      "You earn one for escaping, one for letting the guard sleep, and one for not asking the owl. "
      "Brushing an edge is free, but pulling well past it tugs the rope, and {tugs_to_wake} tugs wake him."
    </p>
    <h3>"Is there always a way?"</h3>
    <p>
      "Yes. Every roof is checked before you’re offered it. Mathematicians know this as the "
      <em>"mountain climbing problem"</em>
      "."
    </p>
    <button class="primary" on.click={on.close()}>"To the roof"</button>
  </Dialog>
}
