// The secret's body is a box that walls stop and ledges hold up.
import ./gait { down_for }
import ./street { Spot, Street, Tile, row_count, tile_size }
import ./words { Word }

pub const half_width = 320
pub const body_height = 800

// No leap goes a whole page above the page, but a pole or hot air at the top of a plan never ends.
const top_of_sky = -row_count * tile_size

// x and y are the middle of the box's base. `grace_ticks` lets a leap come a moment after running
// off an edge. A held key gives just one leap, which `is_leap_spent` remembers.
pub data Body {
  x: Int,
  y: Int,
  speed_x: Int = 0,
  speed_y: Int = 0,
  facing: Int = 1,
  is_standing: Bool = false,
  is_climbing: Bool = false,
  is_leaping: Bool = false,
  is_leap_spent: Bool = false,
  grace_ticks: Int = 0,
  skim_ticks: Int = 0,
}

pub fn Body.at(spot: Spot) -> Body {
  claim result.x == spot.x and result.y == spot.y and result.speed_x == 0 and result.speed_y == 0

  Body { x: spot.x, y: spot.y }
}

pub table stops(tile: Tile, word: Word) -> Bool {
  :wall or :dryer | _      => true
  :screen         | :ghost => false
  :screen         | _      => true
  _               | _      => false
}

// A ledge catches what falls on it, and can be passed in any other direction.
table is_ledge(tile: Tile, word: Word) -> Bool {
  :shelf or :awning | _     => true
  :water            | :boat => true
  _                 | _     => false
}

// No corner of the body is in a wall or a dryer, or in a paper screen unless it's a ghost. A body
// is smaller than a tile, so then no part of it is.
pub spec fn Body.is_clear(self, word: Word, lane: Street) -> Bool {
  (left, right) = ((@x - 320).floor_div(1000), (@x + 319).floor_div(1000))
  (top, bottom) = ((@y - 800).floor_div(1000), (@y - 1).floor_div(1000))
  has_room(lane.tile(left, top), word)
    and has_room(lane.tile(right, top), word)
    and has_room(lane.tile(left, bottom), word)
    and has_room(lane.tile(right, bottom), word)
}

spec fn has_room(tile: Tile, word: Word) -> Bool {
  tile is not (:wall | :dryer) and (tile != :screen or word == :ghost)
}

// The body goes less than half a tile in a tick, so it can't pass through a wall between two.
pub spec fn Body.is_in_control(self) -> Bool {
  -500 < @speed_x < 500
    and -500 < @speed_y < 500
    and (@facing == 1 or @facing == -1)
    and @grace_ticks >= 0
    and @skim_ticks >= 0
}

fn cell(distance: Int) -> Int { distance.floor_div(tile_size) }

pub fn Body.move_sideways(edit self, word: Word, lane: Street) {
  claim if (old self).is_in_control() and (old self).is_clear(word, lane) { @is_clear(word, lane) }

  @x += @speed_x
  column = cell(if @speed_x > 0 { @x + half_width - 1 } else { @x - half_width })
  at_head = lane.tile(column, cell(@y - body_height))
  at_feet = lane.tile(column, cell(@y - 1))
  if stops(at_head, word) or stops(at_feet, word) {
    @x = column * tile_size + (if @speed_x > 0 { -half_width } else { tile_size + half_width })
    @speed_x = 0
  }
}

pub fn Body.move_vertically(edit self, word: Word, lane: Street) {
  claim if (old self).is_in_control() and (old self).is_clear(word, lane) { @is_clear(word, lane) }

  leading_edge = if @speed_y > 0 { @y - 1 } else { @y - body_height }
  row = cell(leading_edge + @speed_y)
  is_falling = @speed_y * down_for(word) > 0
  left = lane.tile(cell(@x - half_width), row)
  right = lane.tile(cell(@x + half_width - 1), row)
  is_caught = is_falling and (is_ledge(left, word) or is_ledge(right, word))
  is_stopped = row != cell(leading_edge) and (is_caught or stops(left, word) or stops(right, word))

  @is_standing = is_stopped and is_falling
  if is_stopped {
    @y = row * tile_size + (if @speed_y > 0 { 0 } else { tile_size + body_height })
    @speed_y = 0
  } else {
    @y += @speed_y
  }
}

// Whether there's such a tile at the body's waist, up to `reach` to either side.
pub fn Body.touches(self, tile: Tile, lane: Street, reach: Int) -> Bool {
  waist = @y - body_height / 2
  lane.tile_at(@x - reach, waist) == tile or lane.tile_at(@x + reach, waist) == tile
}

pub fn Body.stands_on(self, tile: Tile, lane: Street) -> Bool {
  @is_standing
    and (lane.tile_at(@x - half_width, @y) == tile or lane.tile_at(@x + half_width - 1, @y) == tile)
}

// A secret is lost once it's more than a tile below the page, or its waist is in water or among
// firecrackers. A bat is lost just above the page too, and any other word a whole page above it.
pub spec fn Body.is_lost(self, word: Word, lane: Street) -> Bool {
  at_waist = lane.tile(@x.floor_div(1000), (@y - 400).floor_div(1000))
  @y > 17000 or @y < -16000 or (word == :bat and @y < 0) or at_waist is :water | :firecrackers
}

pub fn Body.has_fallen(self, word: Word, lane: Street) -> Bool {
  claim result == @is_lost(word, lane)

  is_off_page = @y > (row_count + 1) * tile_size or @y < (if word == :bat { 0 } else { top_of_sky })
  is_off_page or @touches(:water, lane, 0) or @touches(:firecrackers, lane, 0)
}
