// Reads back what's painted on a canvas, and measures boxes. It shares no code with the painting.
import test_tabs { BoundingBox, BrowserTab, TestColor, css }
import ./rules/street { Spot }
import ./rules/words { Word }

// A canvas in the page, measured in the painting's units. Its border is in pixels.
pub data Canvas { tab: BrowserTab, target: Text, border: F64, pixels_per_unit: F64, width: F64 }

pub fn Canvas.new(tab: BrowserTab, target: Str, height: F64, border: F64 = 0.0) -> Canvas {
  box = tab.bounding_box(target)
  pixels_per_unit = (box.height - 2.0 * border) / height
  Canvas {
    tab,
    target,
    border,
    pixels_per_unit,
    width: (box.width - 2.0 * border) / pixels_per_unit,
  }
}

pub fn Canvas.of_stage(tab: BrowserTab) -> Canvas { Canvas(tab, css(".stage"), 800.0) }

// Where a painted thing has its origin, and how it's scaled. `turn` is a slight sway, in radians.
pub data Place { x: F64, y: F64, size: F64, turn: F64 = 0.0 }

pub fn place_of(spot: Spot) -> Place {
  Place { x: F64(spot.x) / 20.0, y: F64(spot.y) / 20.0, size: 1 }
}

// A place that's given in the units of another.
pub fn within(outer: Place, x: F64, y: F64, size: F64 = 1.0) -> Place {
  Place {
    x: outer.x + (x - y * outer.turn) * outer.size,
    y: outer.y + (y + x * outer.turn) * outer.size,
    size: outer.size * size,
    turn: outer.turn,
  }
}

pub fn color_at(canvas: Canvas, place: Place, x: F64, y: F64) -> TestColor {
  point = within(place, x, y)
  (left, top) = (point.x * canvas.pixels_per_unit, point.y * canvas.pixels_per_unit)
  canvas.tab.color_at(canvas.target, canvas.border + left, canvas.border + top)
}

fn is_dark(canvas: Canvas, place: Place, x: F64, y: F64) -> Bool {
  color = color_at(canvas, place, x, y)
  color.a > 128 and color.r < 150
}

// These are side by side, under their names. Each has a mark for every 8 units across and 10 down:
// # for ink, . for none, and + for an edge or a limb that moves, which may be either.
const silhouettes: Str = embed "silhouettes.txt"

fn silhouette_of(word: Word) -> Text {
  rows = silhouettes.lines().map(line => line.words().list())
  column = rows[0].find(word.name) else panic("every word has a silhouette")
  rows[1..].map(row => row[column]).join("")
}

// A leash, confetti or a stride can spoil this many marks. Every silhouette has more ink than that.
const most_stray_marks = 12

// The figure that's most like what's painted there, if any is close.
pub fn read_figure(canvas: Canvas, place: Place) -> Word? {
  marks = List.filled_by(130, at => {
    is_dark(canvas, place, F64(at % 13 * 8 - 48), F64(at / 13 * 10 - 95))
  })

  likest = try Word.all.min_by(word => stray_marks(marks, word))
  if stray_marks(marks, likest) <= most_stray_marks { likest } else { none }
}

fn stray_marks(marks: [Bool], word: Word) -> Int {
  var count = 0
  for at, symbol in silhouette_of(word).bytes {
    if symbol != '+' and marks[at] != (symbol == '#') { count += 1 }
  }

  count
}

// A letter is known by a few points that it covers, and a few that it leaves clear.
data Letter { width: F64, inked: List<(F64, F64)>, clear: List<(F64, F64)> }

fn Letter.new(width: F64, inked: List<(F64, F64)>, clear: List<(F64, F64)>) -> Letter {
  Letter { width, inked, clear }
}

fn letter_for(symbol: u8) -> Letter {
  match symbol {
    'a' => Letter(42, [(12, -35), (3, -14), (31, -28)], [(16, -21), (6, -58)])
    'b' => Letter(42, [(6, -58), (24, -39), (14, -3)], [(19, -19)])
    'c' => Letter(37, [(15, -38), (3, -20)], [(28, -21), (6, -58)])
    'e' => Letter(39, [(17, -22), (3, -17)], [(6, -58)])
    'g' => Letter(42, [(12, -36), (3, -17), (31, 2)], [(16, -21), (6, -58)])
    'h' => Letter(43, [(6, -58), (22, -38)], [(19, -3)])
    'n' => Letter(43, [(5, -30), (22, -38)], [(19, -5), (6, -58)])
    'o' => Letter(42, [(17, -39), (4, -25), (33, -28)], [(18, -20), (6, -58)])
    'p' => Letter(42, [(5, 4), (24, -39), (34, -22)], [(19, -19), (6, -58)])
    's' => Letter(36, [(13, -39), (16, -22)], [(6, -58)])
    't' => Letter(35, [(13, -52), (11, -18), (4, -38)], [(26, -22)])
    else => panic("no word has that letter")
  }
}

// The words that fit what's written there, which should be just one. The place is its middle.
pub fn read_name(canvas: Canvas, place: Place) -> List<Word> {
  Word.all.filter(word => is_written(canvas, place, word))
}

pub fn name_width(word: Word) -> F64 { word.name.bytes.sum(symbol => letter_for(symbol).width) }

fn is_written(canvas: Canvas, place: Place, word: Word) -> Bool {
  var left = -name_width(word) / 2.0
  for symbol in word.name.bytes {
    shape = letter_for(symbol)
    if not shape.inked.all(((x, y)) => is_dark(canvas, place, left + x, y)) { return false }
    if shape.clear.any(((x, y)) => is_dark(canvas, place, left + x, y)) { return false }
    left += shape.width
  }

  true
}

// This allows a pixel for rounding.
pub fn is_inside(inner: BoundingBox, outer: BoundingBox) -> Bool {
  (right, bottom) = (outer.x + outer.width + 1.0, outer.y + outer.height + 1.0)
  outer.x - 1.0 <= inner.x <= right - inner.width
    and outer.y - 1.0 <= inner.y <= bottom - inner.height
}

pub fn box_of_window(width: Int, height: Int) -> BoundingBox {
  BoundingBox { x: 0, y: 0, width: F64(width), height: F64(height) }
}
