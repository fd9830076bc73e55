import ../rules/street { row_count }
import ../rules/town { levels }

data Area { left: F64, top: F64, right: F64, bottom: F64 }

fn overlaps(a: Area, b: Area) -> Bool {
  a.left < b.right and b.left < a.right and a.top < b.bottom and b.top < a.bottom
}

// The ink line around each wall, each shelf's plank, and the whole of any other tile.
fn edges_of(lane: Street) -> List<Area> {
  var edges = List<Area>()
  for column in 0..lane.column_count {
    for row in 0..row_count {
      (left, top) = (F64(column) * 50.0, F64(row) * 50.0)
      whole = Area { left, top, right: left + 50.0, bottom: top + 50.0 }
      match lane.tile(column, row) {
        :air => {}
        :shelf => edges.push(Area { ..whole, bottom: top + 10.0 })
        :wall => for (across, down, edge) in [
          (-1, 0, Area { ..whole, left: left - 3.0, right: left + 7.0 }),
          (1, 0, Area { ..whole, left: left + 43.0, right: left + 53.0 }),
          (0, -1, Area { ..whole, top: top - 3.0, bottom: top + 23.0 }),
          (0, 1, Area { ..whole, top: top + 43.0, bottom: top + 53.0 }),
        ] {
          if lane.tile(column + across, row + down) != :wall { edges.push(edge) }
        }
        else => edges.push(whole)
      }
    }
  }

  edges
}

test "no sign or name hides an edge, or goes off the page" {
  lane = levels[each(0..levels.size)].street
  var signs = lane.chairs.map(chair => {
    (x, y) = point_of(chair.spot)
    bottom = y - lift_of(chair, lane)
    top = bottom - 44.0 * F64(chair.barber.sign_lines.size) - 41.0
    Area { left: x - 117.5, top, right: x + 117.5, bottom: bottom + 9.0 }
  })

  (x, y) = point_of(lane.mayors_chair)
  signs.push(Area { left: x - 70.0, top: y - 189.0, right: x + 110.0, bottom: y - 123.0 })
  edges = edges_of(lane)
  for sign in signs {
    expect sign.top > 0.0 and edges.first_where(edge => overlaps(edge, sign)) is none
  }
}
