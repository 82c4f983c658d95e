// Plays the sounds of a climb, and draws nothing.
import ./rules/roof { Point, Roof, foot, start }
import ./sound

const rung_height = 5 * foot

pub view Soundtrack(roof: Roof, point: Point, tugs: Int, has_escaped: Bool) {
  live rung = roof.positions(point).0.height / rung_height

  // Only a change is heard, so a line that's put back makes no sound.
  var last_rung = @rung
  var last_tugs = tugs

  task footsteps {
    restart on @rung

    if @rung != @last_rung and point != start { sound.footstep(@rung) }
    @last_rung = @rung
  }

  task twangs {
    restart on tugs

    if tugs > @last_tugs { sound.twang() }
    @last_tugs = tugs
  }

  task finale {
    run while has_escaped

    sound.fanfare()
  }
}
