// A street is a grid of tiles, with its chairs and letterboxes. It's read from a plan in text.
import ./words { Barber }

// Distances are whole thousandths of a tile, so the same keys always give the same journey.
pub const tile_size = 1000
pub const row_count = 16

pub table Tile | symbol: u8 {
  air          | '.'
  wall         | '#'
  shelf        | '='
  awning       | '^'
  water        | '~'
  dryer        | 'D'
  hot_air      | ':'
  whistler     | 'W'
  pole         | '|'
  screen       | '%'
  firecrackers | 'x'
}

// A place in the street, with y pointing down. A thing's spot is the middle of its base.
pub data Spot { x: Int, y: Int }

pub data Chair { spot: Spot, barber: Barber }

// Letterboxes come in pairs, and what's posted in one comes out of its twin.
pub data Letterbox { spot: Spot, twin: Spot, pair: Int }

pub type Street {
  tiles: List<Tile>,
  pub readonly column_count: Size,
  pub readonly start: Spot,
  pub readonly chairs: List<Chair>,
  pub readonly mayors_chair: Spot,
  pub readonly letterboxes: List<Letterbox>,
}
  where tiles.size == column_count * row_count,
    is_open(start, tiles, column_count),
    is_open(mayors_chair, tiles, column_count),
    chairs.all(chair => is_open(chair.spot, tiles, column_count)),
    letterboxes.all(box => is_open(box.spot, tiles, column_count)),
    letterboxes.all(box => is_open(box.twin, tiles, column_count))

// Wherever the secret can be put down has to be the base of an empty cell.
fn is_open(spot: Spot, tiles: [Tile], column_count: Size) -> Bool {
  (column, row) = (spot.x / tile_size, spot.y / tile_size - 1)
  spot.x % tile_size == tile_size / 2
    and spot.y % tile_size == 0
    and column < column_count
    and 0 <= row < row_count
    and tiles.get(row * column_count + column) == some(:air)
}

pub type InvalidPlan = wrong_shape | unknown_symbol(Char) | wrong_count(Char)

const chair_symbols = "0123456789"
const letterbox_symbols = "abcd"

// Besides the tiles' symbols, a plan has S for the start, M for the mayor's chair, a digit for each
// barber's chair, counting from 0, and a letter from a to d for each pair of letterboxes.
pub fn Street.parse(plan: Str, barbers: [Barber]) -> Street {
  rows = plan.lines()
  if rows.size != row_count or rows.any(row => row.size != rows[0].size) {
    fail InvalidPlan.wrong_shape
  }

  markers = "SM{letterbox_symbols}{chair_symbols.first_bytes(barbers.size)}"
  var tiles = List<Tile>(), chairs = List<Chair>()
  for row in rows {
    for symbol in row.bytes {
      tiles.push(if markers.has(symbol) { :air } else { parse_tile(symbol) })
    }
  }

  for index, barber in barbers {
    chairs.push(Chair { spot: only_spot(rows, chair_symbols[index]), barber })
  }

  Street {
    tiles,
    column_count: rows[0].size,
    start: only_spot(rows, 'S'),
    chairs,
    mayors_chair: only_spot(rows, 'M'),
    letterboxes: find_letterboxes(rows),
  }
}

fn parse_tile(symbol: u8) -> Tile {
  Tile.all.first_where(tile => tile.symbol == symbol)
    else fail InvalidPlan.unknown_symbol(Char(symbol))
}

fn find_letterboxes(rows: [Str]) -> List<Letterbox> {
  var letterboxes = List<Letterbox>()
  for pair, symbol in letterbox_symbols.bytes {
    match spots_of(rows, symbol) {
      [] => continue
      [first, second] => {
        letterboxes.push(Letterbox { spot: first, twin: second, pair })
        letterboxes.push(Letterbox { spot: second, twin: first, pair })
      }
      else => fail InvalidPlan.wrong_count(Char(symbol))
    }
  }

  letterboxes
}

fn only_spot(rows: [Str], symbol: u8) -> Spot {
  [spot] = spots_of(rows, symbol) else fail InvalidPlan.wrong_count(Char(symbol))
  spot
}

fn spots_of(rows: [Str], wanted: u8) -> List<Spot> {
  var spots = List<Spot>()
  for row, line in rows {
    for column, symbol in line.bytes {
      if symbol == wanted { spots.push(Spot.in_cell(column, row)) }
    }
  }

  spots
}

pub fn Spot.in_cell(column: Int, row: Int) -> Spot {
  Spot { x: column * tile_size + tile_size / 2, y: (row + 1) * tile_size }
}

// A street is walled at both ends and open below. Whatever touches the top of the plan goes on up
// for ever, so that nothing can jump over it out of sight.
pub fn Street.tile(self, column: Int, row: Int) -> Tile {
  if column < 0 or column >= @column_count { return :wall }
  if row >= row_count { return :air }
  @tiles[max(row, 0) * @column_count + column]
}

pub fn Street.tile_at(self, x: Int, y: Int) -> Tile {
  @tile(x.floor_div(tile_size), y.floor_div(tile_size))
}
