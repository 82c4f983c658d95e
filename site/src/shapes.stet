// Plane geometry for the drawings. The rules use none of it.

pub data Vector { x: F64 = 0.0, y: F64 = 0.0 }
pub Vector is vector

pub fn Vector.new(x: F64, y: F64) -> Vector { Vector { x, y } }

// The two numbers as SVG writes them, in a path, a list of points or a transform.
pub fn Vector.pair(self) -> Text { "{@x.to_fixed(1)},{@y.to_fixed(1)}" }

pub fn points(vectors: [Vector]) -> Text { vectors.map(vector => vector.pair()).join(" ") }

// The part of a convex polygon where `measure` isn't negative. The measure has to be linear.
pub fn clip(polygon: [Vector], measure: fn(Vector) -> F64) -> List<Vector> {
  var kept = List<Vector>()
  for i, from in polygon {
    to = polygon[(i + 1) % polygon.size]
    (here, there) = (measure(from), measure(to))
    if here >= 0.0 { kept.push(from) }
    if here * there < 0.0 { kept.push(from + (to - from) * (here / (here - there))) }
  }

  kept
}

test "a square is clipped along a slanting line" {
  square = [Vector(0.0, 0.0), Vector(4.0, 0.0), Vector(4.0, 4.0), Vector(0.0, 4.0)]
  expect points(clip(square, at => 2.0 - at.x - 2.0 * at.y)) == "0.0,0.0 2.0,0.0 0.0,1.0"
  expect clip(square, at => at.x - 5.0).is_empty()
}
