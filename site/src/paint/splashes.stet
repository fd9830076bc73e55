// Drops of ink that the secret throws off.
import math { tau }
import ./brush { Brush, Point, scatter }
import ./colors { ink, vermilion }

pub const splash_seconds = 0.7

pub data Splash { at: Point, drop_count: Int, age: F64 = 0.0 }

pub fn paint_splash(tip: Brush, splash: Splash) {
  left = max(1.0 - splash.age / splash_seconds, 0.0)
  for drop in 0..splash.drop_count {
    seed = splash.at.0 + F64(drop)
    angle = scatter(seed) * tau
    reach = (1.0 - left.powi(3)) * (14.0 + scatter(seed + 0.3) * F64(splash.drop_count) * 3.4)
    x = splash.at.0 + angle.cos() * reach
    y = splash.at.1 + angle.sin() * reach * 0.7 + splash.age.powi(2) * 50.0
    radius = left * (1.5 + scatter(seed + 0.6) * F64(splash.drop_count).sqrt())
    tip.dab(if drop % 7 == 6 { vermilion } else { ink }, x, y, radius)
  }
}
