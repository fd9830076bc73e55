// The whole street, standing still, for the gossip's map.
import ../labels { Label, labels_for }
import ../rules/journey { Journey }
import ../rules/street { Street }
import ../rules/words { Family }
import ./brush { Brush, Placing, Point }
import ./colors { ink, paper, vermilion }
import ./figures { Pose, paint_figure }
import ./props { paint_props }
import ./scenery { paint_scenery }
import ./shops { paint_shops }
import ./units { on_page, page_height, painted_width, point_of }

const sky = "#e4e6e0"
const ring_radius = 44.0

pub fn paint_miniature(tip: Brush, lane: Street, family: Family, trip: Journey) {
  width = painted_width(lane)
  tip.block(sky, 0, 0, width, page_height)
  paint_scenery(tip, lane, family)
  paint_props(tip, lane, 0, width, 1)
  for label in labels_for(lane) { dotted_line(tip, label) }
  paint_shops(tip, lane, trip, 0, width, 1)
  (x, y) = middle_of_secret(trip)
  tip.at(x, y, () => secret(tip, trip))
}

// A secret that has left the page is shown at its edge.
pub fn middle_of_secret(trip: Journey) -> Point {
  y = on_page(trip.body.y) - 26.0
  (on_page(trip.body.x), y.clamp(ring_radius, page_height - ring_radius))
}

// This leads from a chair to its label.
fn dotted_line(tip: Brush, label: Label) {
  (x, floor) = point_of(label.spot)
  var y = if label.is_above { floor - 116.0 } else { floor + 34.0 }
  while 0.0 < y < page_height {
    tip.dab(paper, x, y, 6.5)
    tip.dab(ink, x, y, 3.5)
    y += if label.is_above { -22.0 } else { 22.0 }
  }
}

fn secret(tip: Brush, trip: Journey) {
  tip.dab(vermilion, 0, 0, ring_radius)
  tip.dab(paper, 0, 0, ring_radius - 6.0)
  tip.place(Placing { y: 28, size: 0.56 }, () => paint_figure(tip, trip.word, Pose {}))
}
