// One night of the story.
import icons { Icon }
import ./addresses
import ./book { Heading }
import ./double_press { ClimbLink }
import ./new_roof { NewRoofButton }
import ./play { Play }
import ./progress
import ./reopening
import ./rules/nights { Night }

pub view Story(night: Night) {
  live checked = night.plan.checked() else panic("a night was offered without a route")
  live visit = reopening.visit(night.number, @checked)

  <Play
    key={@visit.opening}
    light={night.light}
    checked={@checked}
    resumed={@visit.resumed}
    on.change={@visit.keep(value)}
    on.escape={progress.record(night.number, value)}
  >
    view heading() {
      <Heading label="Night {night.number}" title={night.name}>{night.story}</Heading>
    }
    view onward() {
      if nights.after(night.number) is some(next) {
        <ClimbLink to={addresses.of_night(next)} autofocus>
          "Next night" <Icon name={icons.arrow_right}/>
        </ClimbLink>
      } else {
        <NewRoofButton light={:lantern}/>
      }
    }
  </Play>
}
