// Where the map's labels go. A sign that's painted that small can't be read, and a larger one would
// hide the street, so they're written in a row above the painting and a row below it.
import ./rules/street { Spot, Street, tile_size }

// A chair that's down to about the middle of the page has its label above.
const lowest_labeled_above = 9 * tile_size

// The chair is none for the mayor's. `x` is the label's middle, as a distance along the street.
pub data Label { chair: Int?, spot: Spot, is_above: Bool, x: Int }

// The room that a label has on each side. style.css keeps the letters small enough for it.
fn Label.reach(self) -> Int {
  if @chair is none { 3600 } else { 5000 }
}

// These go from left to right. The order of a street's chairs would give its route away.
pub fn labels_for(lane: Street) -> List<Label> {
  var labels: List<Label> = [label_at(lane.mayors_chair, none)]
  for index, chair in lane.chairs { labels.push(label_at(chair.spot, index)) }
  labels.sort_by(label => (label.x, label.spot.y))
  for is_above in [true, false] { spread(edit labels, is_above, lane.column_count * tile_size) }
  labels
}

fn label_at(spot: Spot, chair: Int?) -> Label {
  Label { chair, spot, is_above: spot.y <= lowest_labeled_above, x: spot.x }
}

// Pushes one row's labels apart, and then back from the end of the street.
fn spread(edit labels: List<Label>, is_above: Bool, street_length: Int) {
  var edge = 0
  for edit label in labels {
    if label.is_above != is_above { continue }
    label.x = max(label.x, edge + label.reach())
    edge = label.x + label.reach()
  }

  edge = street_length
  for edit label in reverse labels {
    if label.is_above != is_above { continue }
    label.x = min(label.x, edge - label.reach())
    edge = label.x - label.reach()
  }
}
