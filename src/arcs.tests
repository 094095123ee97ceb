import math { pi }
import random

data Sketch { x: Int, y: Int, radius: Int, degrees: Int, sweep: Int }

fn Sketch.direction(self, part: F64) -> Point {
  heading((F64(@degrees) + F64(@sweep) * part).to_radians())
}

fn Sketch.arc(self) -> Arc {
  centre = point(F64(@x), F64(@y))
  Arc { centre, radius: F64(@radius), from: @direction(0.0), to: @direction(1.0) }
}

fn Sketch.dots(self) -> List<Point> {
  List.filled_by(101, i => point(F64(@x), F64(@y)) + @direction(F64(i) / 100.0) * F64(@radius))
}

// Few values are used, so that arcs are often concentric, tangent or end to end.
fn any_sketch(edit rng: random.Rng) -> Sketch {
  Sketch {
    x: rng.below(6),
    y: rng.below(3),
    radius: 1 + rng.below(4),
    degrees: 15 * rng.below(24),
    sweep: 15 + 15 * rng.below(6),
  }
}

test "the distance between arcs is that between their closest dots" {
  var rng = random.new(1)
  for _ in 0..5000 {
    a = any_sketch(edit rng)
    b = any_sketch(edit rng)
    others = b.dots()
    var closest = F64.infinity()
    for p in a.dots() {
      for q in others { closest = min(closest, distance(p, q)) }
    }

    // Neighbouring dots are at most 0.063 apart.
    expect closest - 0.063 <= a.arc().distance_to_arc(b.arc()) <= closest + 1e-9
  }
}

test "no dot lies beyond the farthest point" {
  var rng = random.new(2)
  for _ in 0..1000 {
    sketch = any_sketch(edit rng)
    direction = heading(rng.float() * 2.0 * pi)
    farthest = sketch.arc().farthest_along(direction)
    expect sketch.arc().distance_to(farthest) < 1e-9
    expect sketch.dots().all(dot => (dot - farthest).dot(direction) < 1e-9)
  }
}

test "a mirrored arc has the mirrored dots, and the same length" {
  sketch = Sketch { x: 5, y: 1, radius: 2, degrees: 30, sweep: 90 }
  mirrored = sketch.arc().mirrored()
  expect sketch.dots().all(dot => mirrored.distance_to(mirror(dot)) < 1e-9)
  expect (mirrored.length() - pi).abs() < 1e-9
}
