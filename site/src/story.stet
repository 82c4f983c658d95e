// One night of the story.
import icons { Icon }
import ./addresses
import ./book { Heading }
import ./double_press
import ./new_roof { NewRoofButton }
import ./play { Play }
import ./progress
import ./rules/attempt { Attempt }
import ./rules/nights { Night }
import ./unfinished

pub view Story(night: Night) {
  live checked = night.plan.checked() else panic("a night was offered without a route")
  var resumed = unfinished.find(night.number, @checked)
  var openings = 1

  // What was kept when this tab last opened or changed the night, and whether the night has since
  // been escaped here, or changed in another tab.
  var last_seen = unfinished.text(night.number)
  var is_stale = false

  fn open_again() {
    @resumed = unfinished.find(night.number, @checked)
    @last_seen = unfinished.text(night.number)
    @is_stale = false
    @openings += 1
  }

  fn keep(attempt: Attempt) {
    unfinished.keep(night.number, attempt)
    @last_seen = unfinished.text(night.number)
    @is_stale = attempt.is_over()
  }

  fn look_for_change() {
    if unfinished.text(night.number) != @last_seen { @is_stale = true }
  }

  // Any other night has its own address, which opens it.
  fn choose(number: Int) {
    if number != night.number { return }
    look_for_change()
    if @is_stale { open_again() }
  }

  // Another tab's change counts even if it's undone before the night is chosen.
  task watch_other_tabs {
    loop {
      await Window.wait_for(["storage"])
      look_for_change()
    }
  }

  // Back can bring the whole page out of the browser's cache, with a line that's out of date.
  task reopen {
    loop {
      await Window.wait_for(["pagehide"])
      await Window.wait_for(["pageshow"])
      open_again()
    }
  }

  <Play
    key={@openings}
    light={night.light}
    checked={@checked}
    resumed={@resumed}
    on.change={keep(value)}
    on.escape={progress.record(night.number, value)}
    on.choose_night={choose(value)}
  >
    view heading() {
      <Heading label="Night {night.number}" title={night.name}>{night.story}</Heading>
    }
    view onward() {
      if nights.after(night.number) is some(next) {
        <a
          class="button primary"
          href={addresses.of_night(next)}
          autofocus
          on.click={double_press.begin(event)}
        >
          "Next night" <Icon name={icons.arrow_right}/>
        </a>
      } else {
        <NewRoofButton light={:lantern}/>
      }
    }
  </Play>
}
