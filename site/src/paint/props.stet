// The tiles that move, which are painted afresh in each frame.
import math { tau }
import ../rules/street { Street, row_count }
import ./brush { Brush, Placing, scatter, wave }
import ./colors { gold, indigo, soot, vermilion }
import ./people { paint_whistler }
import ./units { cell_size }

pub fn paint_props(tip: Brush, lane: Street, left: F64, right: F64, seconds: F64) {
  first = (left / cell_size - 1.0).to_int_clamped(0, lane.column_count)
  last = (right / cell_size + 2.0).to_int_clamped(0, lane.column_count)
  for column in first..last {
    for row in 0..row_count {
      (x, y) = (F64(column) * cell_size, F64(row) * cell_size)
      seed = F64(column * row_count + row)
      match lane.tile(column, row) {
        :water => tip.at(x, y, () => suds(tip, seed, seconds))
        :hot_air => tip.at(x, y, () => hot_air(tip, seed, seconds))
        :firecrackers => tip.at(x + 25.0, y, () => firecrackers(tip, seed, seconds))
        :whistler =>
          tip.at(x + 25.0, y + 32.0, () => paint_whistler(tip, column + row, seconds + seed))
        else => {}
      }
    }
  }
}

fn suds(tip: Brush, seed: F64, seconds: F64) {
  swell = wave(seconds * 2.4 + seed) * 2.5
  tip.stroke(indigo, 4, [(0, 4), (14, 2.0 + swell), (34, 5.0 - swell), (54, 4)])
  tip.stroke("#ffffff77", 3, [(10.0 + swell * 2.0, 20), (24, 17), (38.0 + swell * 2.0, 20)])
  x = scatter(seed) * 40.0
  tip.dab("#fffaf0", x, swell, 5)
  tip.dab("#fffaf0", x + 7.0, swell + 2.0, 3.5)
  age = (seconds * 0.3 + scatter(seed + 0.5)).floor_mod(1.0)
  tip.dab("#ffffffaa", x + swell, age * -46.0, 4.0 * (1.0 - age))
}

fn hot_air(tip: Brush, seed: F64, seconds: F64) {
  age = (seconds * 1.1 + scatter(seed)).floor_mod(1.0)
  x = 8.0 + scatter(seed + 0.5) * 34.0
  tip.place(Placing { x, y: 56.0 - age * 56.0, opacity: 4.0 * age * (1.0 - age) }, () => {
    tip.stroke("#e2722f", 4.5, [(0, -38), (-5, -26), (5, -12), (0, 4)])
  })
}

fn firecrackers(tip: Brush, seed: F64, seconds: F64) {
  tip.stroke(soot, 2.5, [(0, 0), (0, 52)])
  for y in [4.0, 20.0, 36.0] {
    for side in [-1.0, 1.0] {
      tip.place(
        Placing { y, widen: side, turn: 0.5 + wave(seconds * 9.0 + y + seed) * 0.1 },
        () => {
          tip.block(vermilion, 1, -4, 19, 8)
          tip.block(gold, 14, -4, 3, 8)
        },
      )
    }
  }

  tip.at(0, 24, () => sparks(tip, seed, seconds))
}

pub fn sparks(tip: Brush, seed: F64, seconds: F64) {
  progress = seconds * 2.6 + scatter(seed)
  (burst, age) = (progress.floor() + seed, progress.floor_mod(1.0))
  (x, y) = (scatter(burst) * 36.0 - 18.0, scatter(burst + 0.5) * 36.0 - 18.0)
  for ray in 0..7 {
    spot = Placing {
      x,
      y,
      size: 0.5 + age,
      turn: F64(ray) * tau / 7.0 + burst,
      opacity: 1.6 - age * 1.6,
    }

    tip.place(
      spot,
      () => tip.block(if ray % 2 == 0 { "#f6a821" } else { vermilion }, 6, -1.2, 11, 2.4),
    )
  }
}
