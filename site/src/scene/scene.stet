// The picture in which the climbers act out the line.
import ../rules/plan { Plan }
import ./castle { Castle, Sky }
import ./skyline

pub view Scene(plan: Plan) {
  <svg class="scene" viewBox={skyline.view_box} role="img" aria-label="The castle">
    <Sky/>
    <Castle plan={plan}/>
  </svg>
}
