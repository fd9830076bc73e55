// Reads back what's painted on a canvas. It shares no code with the painting.
import test_tabs { BrowserTab, TestColor }
import ./rules/words { Word }

// A canvas in the page, measured in the painting's units. Its border is in pixels.
pub data Canvas { tab: BrowserTab, target: Text, border: F64, pixels_per_unit: F64, width: F64 }

pub fn Canvas.new(tab: BrowserTab, target: Str, height: F64, border: F64 = 0.0) -> Canvas {
  box = tab.bounding_box(target)
  pixels_per_unit = (box.height - 2.0 * border) / height
  Canvas { tab, target, border, pixels_per_unit, width: (box.width - 2.0 * border) / pixels_per_unit }
}

// Where a painted thing has its origin, and how it's scaled.
pub data Place { x: F64, y: F64, size: F64 }

pub fn color_at(sheet: Canvas, place: Place, x: F64, y: F64) -> TestColor {
  left = (place.x + x * place.size) * sheet.pixels_per_unit
  top = (place.y + y * place.size) * sheet.pixels_per_unit
  sheet.tab.color_at(sheet.target, sheet.border + left, sheet.border + top)
}

fn is_dark(sheet: Canvas, place: Place, x: F64, y: F64) -> Bool {
  color = color_at(sheet, place, x, y)
  color.a > 128 and color.r < 150
}

// These are side by side, under their names. Each has a mark for every 8 units across and 10 down:
// # for ink, . for none, and + for an edge or a limb that moves, which may be either.
const silhouettes: Str = embed "silhouettes.txt"

fn silhouette_of(word: Word) -> Text {
  rows = silhouettes.lines().map(line => line.words().list())
  column = rows[0].find(word.name) else panic("every word has a silhouette")
  rows[1..].map(row => row[column]).join("")
}

// A leash, confetti or a stride can spoil this many marks. Every silhouette has more ink than that.
const most_stray_marks = 12

// The figure that's most like what's painted there, if any is close.
pub fn read_figure(sheet: Canvas, place: Place) -> Word? {
  marks = List.filled_by(130, at => {
    is_dark(sheet, place, F64(at % 13 * 8 - 48), F64(at / 13 * 10 - 95))
  })

  likest = try Word.all.min_by(word => stray_marks(marks, word))
  if stray_marks(marks, likest) <= most_stray_marks { likest } else { none }
}

fn stray_marks(marks: [Bool], word: Word) -> Int {
  var count = 0
  for at, symbol in silhouette_of(word).bytes {
    if symbol != '+' and marks[at] != (symbol == '#') { count += 1 }
  }

  count
}
