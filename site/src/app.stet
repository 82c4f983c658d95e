import site
import ./play { Play }
import ./rules/nights { Night }
import ./rules/route

const config = site.Config { base: "./" }

view Page() {
  <Offer night={nights.offered[0]}/>
}

view Offer(night: Night) {
  live checked = night.plan.checked()

  if @checked is some(roof) { <Play night={night} checked={roof}/> }
}
