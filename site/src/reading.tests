// Reads drawings back, for tests to compare with what they should show.
import ./shapes { Vector }

// Reads a list such as "1.0,2.0 3.0,4.0".
pub fn vectors(text: Str) -> List<Vector> {
  text.split(' ').list().map(pair => {
    (x, some(y)) = pair.cut(',') else panic("a pair has no comma")
    Vector(number(x), number(y))
  })
}

pub fn number(text: Str) -> F64 { text.to_float() else panic("that isn't a number") }

// Reads a path that's made of closed polygons.
pub fn polygons(path: Str) -> List<List<Vector>> {
  pieces = path.replace("M", "")
  pieces.split('Z').list().filter(piece => not piece.is_empty()).map(piece => vectors(piece))
}

// Whether a convex polygon covers a point, or comes within a tenth of a unit of it.
pub fn covers(polygon: [Vector], point: Vector) -> Bool {
  for i, from in polygon {
    (edge, offset) = (polygon[(i + 1) % polygon.size] - from, point - from)
    if edge.x * offset.y - edge.y * offset.x > 0.1 * edge.x.hypot(edge.y) { return false }
  }

  true
}
