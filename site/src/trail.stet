// A curve on the ground, which can be followed by distance.
import shading { Vec2, clamp }

// The points are about this far apart.
const spacing: F32 = 12

// The points are evenly spaced, so the one at a given distance is found by division.
pub type Trail { pub readonly points: List<Vec2>, pub readonly length: F32 } where points.size >= 2

pub fn Trail.through(corners: [Vec2]) -> Trail {
  require corners.size >= 2

  sides = List.filled_by(corners.size - 1, i => (corners[i + 1] - corners[i]).length())
  length = max(sides.sum(), 0.001)
  count = (length / spacing).round().to_int_clamped(low: 1)

  var points = List<Vec2>(), side = 0
  var passed: F32 = 0
  for i in 0..=count {
    along = length * F32(i) / F32(count)
    while side + 1 < sides.size and passed + sides[side] < along {
      passed += sides[side]
      side += 1
    }

    points.push(corners[side].mix(corners[side + 1], (along - passed) / max(sides[side], 0.001)))
  }

  Trail { points, length }
}

// Each pass rounds the corners a little more. The ends stay where they are.
pub fn Trail.smoothed(self, passes: Int) -> Trail {
  var points = copy @points
  for _ in 0..passes {
    before = copy points
    for i in 1..points.size - 1 {
      points[i] = (before[i - 1] + before[i] * 2 + before[i + 1]) / 4
    }
  }

  Trail.through(points)
}

// These points, with more on each side that's long or in a bend, along a smooth curve. A trail that
// was made from the straight sides would cut their corners, a little more each time.
pub fn curve_through(points: [Vec2]) -> List<Vec2> {
  var curve = List<Vec2>()
  for i, from in points {
    curve.push(from)
    to = points.get(i + 1) else break
    before = points.get(i - 1) else (from * 2 - to)
    after = points.get(i + 2) else (to * 2 - from)
    (first_bend, last_bend) = (from * 2 - before - to, to * 2 - from - after)
    if first_bend.length() + last_bend.length() < 1 and (to - from).length() < spacing * 1.5 {
      continue
    }

    for t in [F32(0.25), 0.5, 0.75] {
      curve.push(from.mix(to, t) + first_bend.mix(last_bend, t) * (t * (1 - t) / 2))
    }
  }

  curve
}

pub fn Trail.distance_of(self, index: Int) -> F32 { @length * F32(index) / F32(@points.size - 1) }

// Past either end, this is that end.
pub fn Trail.at(self, along: F32) -> Vec2 {
  position = clamp(along / @length, 0, 1) * F32(@points.size - 1)
  index = position.to_int_clamped(0, @points.size - 2)
  @points[index].mix(@points[index + 1], position - F32(index))
}

pub fn Trail.heading(self, along: F32) -> Vec2 {
  middle = clamp(along, 0, @length)
  (@at(middle + spacing) - @at(middle - spacing)).normalize_or_zero()
}

pub fn Trail.beside(self, along: F32, aside: F32) -> Vec2 {
  @at(along) + @heading(along).perpendicular() * aside
}

// How far along the trail its nearest point to a place is.
pub fn Trail.nearest(self, place: Vec2) -> F32 {
  var best = 0
  for i, point in @points {
    if (point - place).length_squared() < (@points[best] - place).length_squared() { best = i }
  }

  @distance_of(best)
}
