// The list of nights. None is locked, so a friend can be shown any of them.
import icons { Icon }
import widgets/dialog
import ./addresses
import ./ending { StarRow }
import ./progress
import ./rules/nights { Light, Night }
import ./scene/skyline
import ./shapes

pub view Picker(on.close) {
  <dialog.Dialog class="picker" aria-label="Choose a night" on.close={on.close()}>
    <header>
      <h2>"Twelve nights"</h2>
      <p class="total">"{progress.total} of {nights.offered.size * 3} stars"</p>
      <button class="ghost icon" aria-label="Close" on.click={on.close()}>
        <Icon name={icons.x}/>
      </button>
    </header>
    for light in Light.all {
      <section>
        <h3>"{light.title} " <small>{light.effect}</small></h3>
        <div class="nights">
          for night in nights.offered if night.light == light {
            <Tile night={night} on.pick={on.close()}/>
          }
        </div>
      </section>
    }
  </dialog.Dialog>
}

view Tile(night: Night, on.pick) {
  <a class="tile by-{night.light.name}" href={addresses.of_night(night)} on.click={on.pick()}>
    <svg viewBox="-640 -720 1280 820" preserveAspectRatio="none" aria-hidden="true">
      <polygon points="-640,100 -640,0 {shapes.points(skyline.ridge(night.plan))} 640,0 640,100"/>
    </svg>
    <div>"{night.number}. {night.name}"</div>
    <StarRow earned={progress.best(night.number)}/>
  </a>
}
