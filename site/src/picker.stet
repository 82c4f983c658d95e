// The list of nights. All are open from the start, so a friend can be shown any of them.
import icons { Icon }
import ./addresses
import ./double_press { Dialog }
import ./ending { StarRow }
import ./progress
import ./reopening
import ./rules/nights { Light, Night }
import ./scene/skyline
import ./shapes

pub view Picker(on.close) {
  fn pick(number: Int) {
    reopening.choose(number)
    on.close()
  }

  <Dialog class="picker" aria-label="Choose a night" on.close={on.close()}>
    <header>
      <h2>"Sixteen nights"</h2>
      <p class="total">"{progress.total} of {nights.offered.size * 3} stars"</p>
      <button class="ghost icon" aria-label="Close" on.click={on.close()}>
        <Icon name={icons.x}/>
      </button>
    </header>
    for light in Light.all {
      <Chapter
        title={light.title}
        effect={light.effect}
        listed={nights.offered.filter(it => it.light == light and it.plan.locks.is_empty())}
        on.pick={pick(value)}
      />
    }
    <Chapter
      title="Locks and chains"
      effect="Open every lock to free the balloon."
      listed={nights.offered.filter(it => not it.plan.locks.is_empty())}
      on.pick={pick(value)}
    />
  </Dialog>
}

view Chapter(title: Str, effect: Str, listed: [Night], on.pick: Int) {
  <section>
    <h3>"{title} " <small>{effect}</small></h3>
    <div class="nights">
      for night in listed { <Tile night={night} on.pick={on.pick(night.number)}/> }
    </div>
  </section>
}

view Tile(night: Night, on.pick) {
  <a class="tile by-{night.light.name}" href={addresses.of_night(night)} on.click={on.pick()}>
    <svg viewBox="-640 -720 1280 820" preserveAspectRatio="none" aria-hidden="true">
      <polygon points="-640,100 -640,0 {shapes.points(skyline.ridge(night.plan))} 640,0 640,100"/>
    </svg>
    <div>"{night.number}. {night.name}"</div>
    <StarRow earned={progress.best(night.number)}/>
  </a>
}
