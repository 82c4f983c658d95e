// Plays the sounds of a climb, and draws nothing.
import ./rules/roof { Point, Roof, foot, start }
import ./sound

const rung_height = 5 * foot

pub view Soundtrack(roof: Roof, point: Point, tugs: Int, has_escaped: Bool) {
  live rung = roof.positions(point).0.height / rung_height

  task footsteps {
    restart on @rung

    if point != start { sound.footstep(@rung) }
  }

  task twangs {
    restart on tugs

    if tugs > 0 { sound.twang() }
  }

  task finale {
    run while has_escaped

    sound.fanfare()
  }
}
