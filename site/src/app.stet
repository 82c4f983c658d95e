// Chooses a screen by the address. It uses only the query, so the page works on any static host.
import router
import site
import ./progress
import ./rules/nights { Night }
import ./story { Story }

const config = site.Config { base: "./" }

view Page() {
  if requested_night() is some(night) {
    <Story key={night.number} night={night}/>
  } else {
    <Resume/>
  }
}

// The night goes in the address, or finishing it would whisk the player on to the next.
view Resume() {
  task redirect {
    router.replace("?night={progress.first_unfinished().number}")
  }
}

fn requested_night() -> Night? { nights.numbered(try (try router.query("night")).to_int()) }
