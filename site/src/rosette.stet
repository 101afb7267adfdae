// The design on a coin. Each digit is a petal, which is longer for a larger digit. Opposite places
// face each other across the middle, so the design is symmetrical just when the number is a
// palindrome. The number's ends are on the outside, and more rings grow within as it gets longer.
import math { pi }
import ./number { Number }

pub const outer_radius = 84.0
const hub_radius = 10.0
const most_rings = 7

// A longer number shows half this many digits from each end.
pub const most_petals = 1400

// `angle` is in radians, clockwise from the top, and `spread` is half of the petal's own angle.
pub data Petal { place: Size, angle: F64, spread: F64, root: F64, tip: F64 }

pub fn petals(number: Number) -> List<Petal> {
  shown = min(number.length(), most_petals)
  rings = (F64(shown) / 26.0).sqrt().ceil().to_int_clamped(1, most_rings)
  var all = List<Petal>()
  for ring in 0..rings { all.append(ring_of_petals(number, ring, rings)) }
  all
}

fn ring_of_petals(number: Number, ring: Int, rings: Int) -> List<Petal> {
  length = number.length()
  pairs = min(length, most_petals).ceil_div(2)
  (first, end) = (pairs_outside(ring, rings, pairs), pairs_outside(ring + 1, rings, pairs))
  depth = (outer_radius - hub_radius) / F64(rings)
  root = outer_radius - depth * F64(ring + 1)

  // The middle digit of an odd number is its own opposite, and stands alone at the top.
  slots = 2 * (end - first) - (if 2 * end > length { 1 } else { 0 })
  slot = 2.0 * pi / F64(slots)
  var found = List<Petal>()
  for place in first..end {
    angle = pi - (F64(place - first) + 0.5) * slot
    opposite = length - 1 - place
    for (at, side) in [(place, 1.0), (opposite, -1.0)] {
      tip = root + depth * (0.46 + 0.06 * F64(number.digits[at]))
      found.push(Petal { place: at, angle: side * angle, spread: min(slot / 2.0, 0.6), root, tip })
      if opposite == place { break }
    }
  }

  found
}

// The rings share out the pairs of digits by their areas.
fn pairs_outside(ring: Int, rings: Int, pairs: Int) -> Int {
  inside = rings - ring
  pairs - pairs * inside * (inside + 1) / (rings * (rings + 1))
}

// The petals as one SVG path, round the origin.
pub fn path(petals: [Petal]) -> Text { petals.map(outline).join("") }

fn outline(petal: Petal) -> Text {
  widest = petal.root + 0.6 * (petal.tip - petal.root)
  root = point(petal.angle, petal.root)
  left = point(petal.angle - 1.5 * petal.spread, widest)
  right = point(petal.angle + 1.5 * petal.spread, widest)
  "M{root}Q{left} {point(petal.angle, petal.tip)}Q{right} {root}"
}

fn point(angle: F64, radius: F64) -> Text {
  "{(radius * angle.sin()).to_fixed(1)} {(-radius * angle.cos()).to_fixed(1)}"
}
