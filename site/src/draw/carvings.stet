// The shapes of the animals, each made of tapered strokes. A carving faces right, in a square that
// runs from -50 to 50 each way, and its pole meets the ground at `foot_y`.
import math { tau }
import shading { Vec2, cos, direction, sin, vec2 }
import ../rules/animal { Species }

const foot_y: F32 = 44

// The first three are tones of the animal's own color.
pub type Paint = coat | dark | pale | gold | ivory | ink

pub data Stroke { paint: Paint, from: Vec2, from_radius: F32, to: Vec2, to_radius: F32 }

// This is an x, a y and a radius.
type Knot = (F32, F32, F32)

pub fn limb(paint: Paint, knots: [Knot]) -> List<Stroke> {
  List.filled_by(max(knots.size - 1, 1), i => {
    (from, to) = (knots[i], knots[min(i + 1, knots.size - 1)])
    Stroke {
      paint,
      from: vec2(from.0, from.1),
      from_radius: from.2,
      to: vec2(to.0, to.1),
      to_radius: to.2,
    }
  })
}

fn dots(paint: Paint, knots: [Knot]) -> List<Stroke> { knots.flat_map(knot => limb(paint, [knot])) }

pub fn pole() -> List<Stroke> {
  limb(:gold, [(-2, -36, 0.8), (-2, foot_y, 0.8)]) + dots(:gold, [(-2, -37, 2.2)])
}

// `stride` goes from 0 to 1 in the course of one leap.
pub fn carve(species: Species, stride: F32) -> List<Stroke> {
  phase = stride * tau
  match species {
    :horse => on_legs(horse(sin(phase)), 13, 4, phase)
    :elephant => on_legs(elephant(sin(phase)), 10.5, 7, phase)
    :rabbit => on_legs(rabbit(sin(phase)), 9, 4.5, phase)
    :swan => swan(sin(phase))
    :lion => on_legs(lion(sin(phase)), 11, 5, phase)
    :camel => on_legs(camel(sin(phase)), 13.5, 3.6, phase)
    :giraffe => on_legs(giraffe(sin(phase)), 14.5, 3.2, phase)
  }
}

// The far legs go behind the body, and run a little ahead of the near ones.
fn on_legs(body: List<Stroke>, bone: F32, girth: F32, phase: F32) -> List<Stroke> {
  leg(:dark, 11, bone, girth, phase + 0.8)
    + leg(:dark, -14, bone, girth, phase + 3.4)
    + leg(:coat, 11, bone, girth, phase)
    + leg(:coat, -15, bone, girth, phase + 2.6)
    + body
}

fn leg(paint: Paint, hip_x: F32, bone: F32, girth: F32, phase: F32) -> List<Stroke> {
  thigh = tau / 4 - sin(phase) * 0.7 - hip_x * 0.02 - 0.2
  knee = vec2(hip_x, 13) + direction(thigh) * bone
  foot = knee + direction(thigh + 0.6 + cos(phase) * 0.6) * bone
  limb(paint, [
    (hip_x, 13, girth * 1.25),
    (knee.x, knee.y, girth * 0.7),
    (foot.x, foot.y, girth * 0.55),
  ]) + dots(:pale, [(foot.x, foot.y, girth * 0.62)])
}

fn saddle(y: F32) -> List<Stroke> {
  limb(:gold, [(-4, y + 4, 6), (0, y + 4, 6)])
    + limb(:dark, [(-4, y + 3.6, 5), (0, y + 3.6, 5)])
    + limb(:ivory, [(-10, y - 3, 1.3), (-5, y, 2), (1, y, 2), (5, y - 2.5, 1.2)])
}

// In each of these, `sway` goes from -1 to 1 and moves whatever hangs loose.
fn horse(sway: F32) -> List<Stroke> {
  limb(:pale, [(-22, 4, 2), (-31, 1, 4.2), (-37, 9 + sway * 2, 3.8), (-41, 20 + sway * 4, 1)])
    + limb(:pale, [(22, -24, 3), (14, -19, 5), (9 + sway, -10, 4.6), (5, -2, 2)])
    + limb(:coat, [(-14, 9, 10.5), (10, 9, 10.5), (17, -6, 7), (23, -18, 5.8), (34, -8, 3.4)])
    + limb(:coat, [(22, -22, 2.2), (22, -30, 0.6)])
    + limb(:gold, [(32, -14, 0.7), (28, -8, 0.7), (15, -1, 0.5), (5, -2, 0.5)])
    + dots(:ink, [(26, -18, 1.2)])
    + saddle(0)
}

fn elephant(sway: F32) -> List<Stroke> {
  limb(:dark, [(-26, 0, 1.5), (-32, 9, 1), (-32 + sway * 2, 16, 2)])
    + limb(:coat, [(-12, 5, 16), (6, 4, 16), (21, -4, 12)])
    + limb(:coat, [(29, -1, 5.5), (38, 0, 3.8), (42, -8, 3), (40 + sway * 2, -18, 2.4)])
    + limb(:ivory, [(27, 5, 1.9), (33, 9, 1.5), (39, 8, 0.5)])
    + limb(:dark, [(13, -7, 9), (15, 5, 5)])
    + limb(:pale, [(13.5, -7, 7.6), (15.3, 4, 4)])
    + dots(:ink, [(26, -7, 1.3)])
    + saddle(-11)
}

fn rabbit(sway: F32) -> List<Stroke> {
  dots(:ivory, [(-27, 4, 4.6)])
    + limb(:dark, [(22, -10, 2), (21 - sway, -25, 4), (19 - sway * 2, -35, 1.4)])
    + limb(:coat, [(19, -9, 2), (13 - sway, -22, 4.4), (7 - sway * 2, -31, 1.5)])
    + limb(:pale, [(17, -13, 0.6), (13 - sway, -22, 2.2), (10 - sway * 1.5, -27, 0.8)])
    + limb(:coat, [(-12, 10, 12.5), (9, 10, 9.5), (21, -3, 8.5), (28, 0, 5)])
    + dots(:ink, [(24, -5, 1.4), (32, -1, 1.1)])
    + saddle(0)
}

fn swan(sway: F32) -> List<Stroke> {
  limb(:coat, [(-33, 4, 1), (-20, 16, 8), (-6, 20, 12), (13, 19, 12), (23, 9, 5.5)])
    + limb(:coat, [(23, 9, 5.5), (20, -4, 4), (16, -15, 3.4), (19, -25, 3.5), (26, -26, 5)])
    + limb(:gold, [(31, -24, 2.6), (39, -20, 0.8)])
    + dots(:ink, [(27, -27, 1.2)])
    + limb(:dark, [(5, 17, 8), (-10, 17, 6.5), (-25, 12, 1)])
    + limb(:pale, [(5, 15, 7), (-10, 14, 5), (-27, 6 + sway, 1)])
    + limb(:pale, [(5, 14, 7), (-10, 7, 5), (-26, -4 + sway * 2, 1)])
    + limb(:pale, [(6, 13, 7), (-5, 1, 5), (-19, -12 + sway * 3, 1)])
}

fn lion(sway: F32) -> List<Stroke> {
  limb(:coat, [(-22, 7, 1.8), (-33, 6, 1.4), (-37, -2, 1.3), (-34 + sway * 2, -10, 1.3)])
    + dots(:pale, [(-34 + sway * 2, -12, 3.4)])
    + limb(:coat, [(-15, 10, 9), (9, 9, 11)])
    + dots(:dark, [(20, -5, 13), (13, -14, 6), (22, -17, 6), (10, -4, 6), (14, 6, 6), (23, 8, 6)])
    + limb(:coat, [(20, -13, 2.8), (24, -5, 8)])
    + limb(:pale, [(29, -2, 4.4), (32, -2, 4)])
    + dots(:ink, [(27, -8, 1.2), (35, -4, 1.5)])
    + saddle(0)
}

fn camel(sway: F32) -> List<Stroke> {
  limb(:dark, [(-23, 6, 1.4), (-29, 12, 1), (-30 + sway * 2, 20, 2)])
    + limb(:coat, [(-13, -7, 4.5), (-14, 8, 10), (8, 8, 10), (8, -7, 4.5)])
    + limb(:coat, [(13, 10, 7), (25, 6, 5), (29, -5, 3.8), (29, -17, 4.8), (39, -15, 3.2)])
    + limb(:dark, [(26, -20, 1.7), (23, -24, 0.7)])
    + limb(:gold, [(25, -5, 0.9), (33, -4, 0.9)])
    + dots(:ink, [(32, -18, 1.1)])
    + saddle(1)
}

fn giraffe(sway: F32) -> List<Stroke> {
  limb(:dark, [(-21, 7, 1.2), (-28, 13, 0.9), (-29 + sway * 2, 21, 2.2)])
    + limb(:pale, [(20, -38, 1), (19, -44, 1.5)])
    + limb(:coat, [(-14, 10, 8), (9, 7, 9.5), (15, -8, 5), (22, -35, 4.2), (33, -31, 2.6)])
    + limb(:coat, [(20, -36, 1.8), (14, -39, 0.8)])
    + dots(:dark, [(-15, 8, 2.8), (-11, 14, 2), (11, 10, 3), (12, 1, 2.4), (15, -8, 2.4)])
    + dots(:dark, [(17.5, -16, 2.1), (19, -24, 1.9)])
    + dots(:ink, [(25, -35.5, 1.1)])
    + saddle(1)
}
