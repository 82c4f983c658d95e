// Chooses a screen by the address. It uses only the query, so the page works on any static host.
import router
import site
import ./play { Play }
import ./rules/nights { Night }

const config = site.Config { base: "./" }

view Page() {
  <Offer key={router.url} night={requested_night() else nights.offered[0]}/>
}

fn requested_night() -> Night? { nights.numbered(try (try router.query("night")).to_int()) }

view Offer(night: Night) {
  live checked = night.plan.checked()

  if @checked is some(roof) { <Play night={night} checked={roof}/> }
}
