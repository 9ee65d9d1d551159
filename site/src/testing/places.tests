// Helpers for the tests that choose places on the ground, and measure from them.
import shading { Vec2, vec2 }
import ../trail { Trail }

// This reaches a little way past every edge of the meadow.
const past_the_meadow: F32 = 1536

// The place for two generated numbers, which is at most `reach` from the middle along each axis.
pub fn place_from(x: i8, y: i8, reach: F32 = past_the_meadow) -> Vec2 {
  vec2(F32(x), F32(y)) * (reach / 128)
}

// `Trail.nearest` only finds one of a route's points, so this also looks between them.
pub fn distance_from(route: Trail, place: Vec2) -> F32 {
  along = route.nearest(place)
  List.filled_by(25, i => (route.at(along + F32(i - 12)) - place).length()).min()
    else panic("there should be distances")
}
