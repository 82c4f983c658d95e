import site
import ./play { Play }
import ./rules/nights { Night }
import ./rules/route

const config = site.Config { base: "./" }

view Page() {
  <div class="book dark">
    <header class="masthead">
      <h1>"Two Over the Wall"</h1>
    </header>
    <Offer night={nights.offered[0]}/>
  </div>
}

view Offer(night: Night) {
  live checked = night.plan.checked()

  if @checked is some(roof) { <Play night={night} checked={roof}/> }
}
