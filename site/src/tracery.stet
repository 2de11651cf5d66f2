// The stonework of the rose window, which has a pane for each coalition. The empty coalition is at
// the center, and each ring outward has one more member.
import math { tau }
import ./rules/coalition { Coalition, coalitions, members, seat_count }

// `outline` is an SVG path.
pub data Pane { key group: Coalition, ring: Int, outline: Text }

const radii = [0.0, 7.0, 17.0, 31.0, 47.0, 67.0, 84.0, 94.0, 99.0]

pub fn panes() -> List<Pane> {
  var found = List<Pane>()
  for ring in 0..=seat_count {
    groups = coalitions.filter(group => members(group).size == ring).sorted_by(bearing)
    for place, group in groups {
      found.push(Pane { group, ring, outline: outline(ring, place, groups.size) })
    }
  }

  found
}

// Where a group's members would be on average, in degrees, if the council sat in a circle. Sorting
// by this puts similar coalitions near each other, so that light spreads in patches.
fn bearing(group: Coalition) -> Int {
  var x = 0.0, y = 0.0
  for seat in members(group) {
    angle = tau * F64(seat) / F64(seat_count)
    x += angle.cos()
    y += angle.sin()
  }

  (y.atan2(x) * 360.0 / tau).round().to_int_clamped(-180, 180).floor_mod(360)
}

fn outline(ring: Int, place: Int, places: Int) -> Text {
  (inner, outer) = (radii[ring], radii[ring + 1])
  if places == 1 { return circle(outer) + circle(inner) }

  // A pane's outer corners are rounded, like a petal's.
  (from, to) = (tau * F64(place) / F64(places), tau * F64(place + 1) / F64(places))
  shoulder = outer - (outer - inner) * 0.5
  corner = min((to - from) / 2.0, 10.0 / outer)
  "M{point(inner, from)}L{point(shoulder, from)}Q{point(outer, from)} {point(outer, from + corner)}"
    + "A{outer} {outer} 0 0 1 {point(outer, to - corner)}Q{point(outer, to)} {point(shoulder, to)}"
    + "L{point(inner, to)}A{inner} {inner} 0 0 0 {point(inner, from)}Z"
}

fn circle(radius: F64) -> Text {
  "M0 {radius}A{radius} {radius} 0 0 1 0 {-radius}A{radius} {radius} 0 0 1 0 {radius}Z"
}

fn point(radius: F64, angle: F64) -> Text {
  "{(radius * angle.sin()).to_fixed(1)} {(-radius * angle.cos()).to_fixed(1)}"
}

test "each coalition has one pane, of its own shape" {
  expect panes().map(pane => pane.group).sorted() == coalitions
  expect Set.of(panes().map(pane => pane.outline)).size == 128
}
