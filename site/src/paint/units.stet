// Paintings have their own units, in which a tile is 50 wide on every screen.
import ../rules/street { Spot, Street, row_count, tile_size }
import ./brush { Point }

pub const cell_size = 50.0
pub const page_height: F64 = cell_size * F64(row_count)

pub fn painted_width(lane: Street) -> F64 { F64(lane.column_count) * cell_size }

pub fn on_page(distance: Int) -> F64 { F64(distance) * cell_size / F64(tile_size) }

pub fn point_of(spot: Spot) -> Point { (on_page(spot.x), on_page(spot.y)) }
