// What the walls are made of. Each family of rhymes has its own color, and its own pattern for
// those who can't tell colors apart. The patterns are faint, so that none looks like a foothold.
import ../rules/words { Family }
import ./brush { Brush, scatter }

// Paints one tile of wall, from its top left corner.
pub fn paint_masonry(tip: Brush, family: Family, seed: F64) {
  match family {
    :oat => red_brick(tip, seed)
    :at => green_tile(tip, seed)
    :oast => plum_stone(tip, seed)
  }
}

fn plaster(tip: Brush, color: Str) { tip.block(color, -0.7, -0.7, 51.4, 51.4) }

// A slightly lighter or darker piece.
fn shade(seed: F64) -> Str {
  ["#2a263326", "#2a263314", "#f8efdb1c"][(scatter(seed) * 3.0).to_int_clamped(0, 2)]
}

fn red_brick(tip: Brush, seed: F64) {
  plaster(tip, "#b8816a")
  for course in 0..4 {
    y = F64(course) * 12.5 + 1.0
    if course % 2 == 0 {
      for x in [1.0, 26.0] {
        tip.block(shade(seed + x * 0.013 + y * 0.07), x, y, 23, 10.5)
      }
    } else {
      // The halves at each end meet those of the next tile, so they're all one shade.
      for x in [0.0, 38.5] { tip.block("#2a263318", x, y, 11.5, 10.5) }
      tip.block(shade(seed + y * 0.07), 13.5, y, 23, 10.5)
    }
  }
}

fn green_tile(tip: Brush, seed: F64) {
  plaster(tip, "#6c988a")
  for (x, y) in [(1.5, 1.5), (26.5, 1.5), (1.5, 26.5), (26.5, 26.5)] {
    corners = [(x, y), (x + 22.0, y), (x + 22.0, y + 22.0), (x, y + 22.0)]
    tip.wash(shade(seed + x * 0.013 + y * 0.07), corners)
    tip.dab("#f8efdb38", x + 11.0, y + 11.0, 2.6)
  }
}

fn plum_stone(tip: Brush, seed: F64) {
  plaster(tip, "#85709b")
  split = 18.0 + scatter(seed + 0.9) * 14.0
  for (y, width) in [(12.5, split), (37.5, 50.0 - split)] {
    tip.oval(shade(seed + y * 0.07), width / 2.0, y, width / 2.0 - 0.8, 11.5)
    tip.oval(shade(seed + y * 0.11), 25.0 + width / 2.0, y, 24.2 - width / 2.0, 11.5)
  }
}
