// One night of the story.
import icons { Icon }
import ./addresses
import ./book { Heading }
import ./double_press
import ./new_roof { NewRoofButton }
import ./play { Play }
import ./progress
import ./rules/nights { Night }
import ./unfinished

pub view Story(night: Night) {
  live checked = night.plan.checked() else panic("a night was offered without a route")
  var resumed = unfinished.find(night.number, @checked)
  var openings = 1

  // Back can bring the whole page out of the browser's cache, with a line that's out of date.
  task reopen {
    loop {
      await Window.wait_for(["pagehide"])
      await Window.wait_for(["pageshow"])
      @resumed = unfinished.find(night.number, @checked)
      @openings += 1
    }
  }

  <Play
    key={@openings}
    light={night.light}
    checked={@checked}
    resumed={@resumed}
    on.change={unfinished.keep(night.number, value)}
    on.escape={progress.record(night.number, value)}
  >
    view heading() {
      <Heading label="Night {night.number}" title={night.name}>{night.story}</Heading>
    }
    view onward() {
      if nights.after(night.number) is some(next) {
        <a class="button primary" href={addresses.of_night(next)} autofocus on.click={double_press.begin(event)}>
          "Next night" <Icon name={icons.arrow_right}/>
        </a>
      } else {
        <NewRoofButton light={:lantern}/>
      }
    }
  </Play>
}
