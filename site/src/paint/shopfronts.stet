// Each barber's shopfront, in the color of his robe. It's a round doorway with no ink line around
// it, since anything flat, upright or outlined might be taken for something to stand on or climb.
import browser
import ../rules/street { Street, tile_size }
import ./brush { Brush, Placing }
import ./colors { gold, paper, timber }
import ./lettering { width_of, write }
import ./looks { look_of }
import ./signs { height_of, lift_of, name_height }
import ./units { point_of }

const longest_name = 196.0

// These go behind the walls, so that they hide no edge.
pub fn paint_shopfronts(tip: Brush, lane: Street) {
  for chair in lane.chairs {
    (x, y) = point_of(chair.spot)

    // A shop at the very end of a shelf is turned about, or it would seem to have more floor.
    is_at_edge = lane.tile_at(chair.spot.x - tile_size, chair.spot.y) == :air
    placing = if is_at_edge { Placing { x: x + 50.0, y, widen: -1 } } else { Placing { x, y } }
    tip.place(placing, () => doorway(tip, look_of(chair.barber.name).robe.color))
  }
}

fn doorway(tip: Brush, color: Str) {
  tip.pen.save()
  tip.pen.begin_path()
  tip.pen.rect(-150, -150, 300, 150)
  tip.pen.clip()
  tip.oval("#f3e6cc", 6, -58, 112, 72)
  tip.oval("{color}a0", 6, -58, 112, 72)
  tip.oval("#fbf1da", 6, -56, 103, 65)

  // Checked tiles run across the back of the shop.
  tip.pen.clip()
  for column in -9..10 {
    for row in 0..3 {
      if (column + row) % 2 == 0 {
        tip.block("{color}30", F64(column) * 12.0, F64(row) * 12.0 - 36.0, 12, 12)
      }
    }
  }

  tip.pen.restore()
  tip.at(-64, -66, () => mirror(tip))
  tip.place(Placing { x: 90, y: -64, turn: 0.35 }, () => comb(tip))
}

fn mirror(tip: Brush) {
  tip.oval(timber, 0, 0, 22, 29)
  tip.oval(gold, 0, 0, 20.5, 27.5)
  tip.oval("#b5dbe6", 0, 0, 17, 24)
  tip.stroke("#ffffff", 5, [(4, -16), (-11, 6)])
  tip.stroke("#ffffff", 3, [(10, -7), (-4, 13)])
}

fn comb(tip: Brush) {
  tip.block(timber, 3, -15, 3.5, 30)
  for tooth in 0..8 { tip.block(timber, -5, F64(tooth) * 4.0 - 15.0, 9, 2) }
}

// A name sits on top of its sign, and is wherever that had to hang.
pub fn paint_names(tip: Brush, lane: Street) {
  for chair in lane.chairs {
    (x, y) = point_of(chair.spot)
    top_of_sign = y - lift_of(chair, lane) - height_of(chair.barber)
    tip.at(x, top_of_sign, () => name_board(tip, chair.barber.name))
  }
}

fn name_board(tip: Brush, name: Str) {
  size = min(0.36, longest_name / width_of(name))
  reach = width_of(name) * size / 2.0 + 14.0
  for (color, inset) in [(gold, 0.0), (look_of(name).robe.color, 1.5)] {
    tip.pen.fill_style = color
    tip.pen.begin_path()
    tip.pen.round_rect(
      inset - reach,
      inset - name_height,
      (reach - inset) * 2.0,
      name_height + 18.0,
      22,
    )
    tip.pen.fill()
  }

  write(tip, paper, name, Placing { x: 1, y: -7, size })
}
