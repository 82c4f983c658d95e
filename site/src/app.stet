// Chooses a screen by the address. It uses only the query, so the page works on any static host.
import router
import site
import ./rules/nights { Night }
import ./story { Story }

const config = site.Config { base: "./" }

view Page() {
  <Story key={router.url} night={requested_night() else nights.offered[0]}/>
}

fn requested_night() -> Night? { nights.numbered(try (try router.query("night")).to_int()) }
