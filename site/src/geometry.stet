// Places on the drawing of a cake, whose middle is at 0, 0. An angle is a fraction of a whole turn,
// clockwise from the top.
import math { tau }

pub data Point { x: F64, y: F64 }

// The part of a tier that shows from above.
pub data Ring { inner: F64, outer: F64 }

pub const cake_radius = 268.0

// The knife's tip rests on this much of the top tier.
const hub_radius = 26.0

pub fn angle_of(step: Int, steps: Int) -> F64 { F64(step) / F64(steps) }

pub fn point(radius: F64, angle: F64) -> Point {
  Point { x: tidy(radius * (angle * tau).sin()), y: tidy(-radius * (angle * tau).cos()) }
}

// Two decimal places are plenty. Adding zero turns -0 into 0.
fn tidy(length: F64) -> F64 { (length * 100.0).round() / 100.0 + 0.0 }

// Level 0 is the bottom tier.
pub fn ring(level: Int, levels: Int) -> Ring {
  width = (cake_radius - hub_radius) / F64(levels)
  outer = cake_radius - width * F64(level)
  Ring { inner: outer - width, outer }
}

// Names go a little inside the piping, and are bigger where there's room.
pub fn Ring.name_radius(self) -> F64 { @outer - 16.0 - (@outer - @inner) * 0.33 }
pub fn Ring.name_size(self) -> F64 { (13.0 + (@outer - @inner) * 0.09).clamp(16.0, 26.0).round() }

// An SVG path for a slice. It has two arcs, since one can't go the whole way round.
pub fn wedge(radius: F64, from: F64, to: F64) -> Text {
  (a, b, c) = (point(radius, from), point(radius, (from + to) / 2.0), point(radius, to))
  arc = "A{tidy(radius)} {tidy(radius)} 0 0 1"
  "M0 0 L{a.x} {a.y} {arc} {b.x} {b.y} {arc} {c.x} {c.y} Z"
}

// How far to turn a word at this angle, in degrees, so that it follows the rim and isn't upside
// down.
pub fn reading_degrees(angle: F64) -> F64 {
  part = angle - angle.floor()
  tidy(360.0 * if 0.25 < part < 0.75 { part - 0.5 } else { part })
}

// As much of a name as fits on a slice: all of it, its initial, or nothing.
pub fn fitted_name(name: Str, font_size: F64, radius: F64, share: F64) -> Text {
  letter_width = font_size / 2.0

  // A straight word that's much longer than the radius would stray off its ring.
  room = min(radius * share * tau - 8.0, radius * 1.1)
  if F64(name.char_count()) * letter_width <= room { return name }
  if room < letter_width * 1.3 { return "" }
  for initial in name.chars { return "{initial}" }
  ""
}
