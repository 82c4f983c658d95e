// The readings above the chart.
import icons { Icon }
import ./rules/attempt { tugs_to_wake }
import ./rules/roof { Point, Roof, foot, in_feet }

// A spirit level, whose bubble drifts toward whoever is higher.
pub view Gauge(roof: Roof, point: Point) {
  <div class="gauge" class.taut={roof.is_taut(point)}>
    <div class="tube">
      <span class="bubble" style.left="{(50.0 - 44.0 * roof.strain(point)).round()}%"></span>
    </div>
    <p>
      {describe(roof.gap(point))}
      <span class="muted"><span class="dot">" · "</span> "{roof.slack / foot} ft of slack"</span>
    </p>
  </div>
}

fn describe(gap: Int) -> Text {
  feet = in_feet(gap.abs()).to_fixed(1)
  if feet == "0.0" { return "Dead level" }
  if gap > 0 { "Pip is {feet} ft higher" } else { "Bruno is {feet} ft higher" }
}

pub view Tugs(count: Int) {
  left = tugs_to_wake - count

  <div class="tugs">
    <div class="crosses" aria-hidden="true">
      for i in 0..tugs_to_wake { <span class.spent={i < count}>"✕"</span> }
    </div>
    <p>
      if left > 0 { "Guard wakes in {left.with_noun("tug", "tugs")}" } else { "The guard is awake" }
    </p>
  </div>
}

pub view LockCount(opened: [Bool]) {
  <div class="locks">
    <div class="padlocks" aria-hidden="true">
      for i, is_open in opened key i {
        <span class.open={is_open}>
          <Icon name={if is_open { icons.lock_open } else { icons.lock }}/>
        </span>
      }
    </div>
    <p aria-live="polite">"{opened.count(it => it)} of {opened.size} locks open"</p>
  </div>
}
