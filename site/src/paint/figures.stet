// The secret in each of its shapes. Each is about 100 high, faces right, and stands on the origin.
// All of them wear the goat's red ribbon, so that the player can always tell who they are.
import browser
import ../rules/words { Word }
import ./brush { Brush, Placing, wave }
import ./colors { gold, ink, paper, vermilion }
import ./layer { keep_painted }

// `stride` swings between -1 and 1 as the figure walks.
pub data Pose { seconds: F64 = 0.0, stride: F64 = 0.0, is_flying: Bool = false }

pub fn paint_figure(tip: Brush, word: Word, pose: Pose) {
  match word {
    :goat => goat(tip, pose)
    :boat => boat(tip, pose)
    :coat => coat(tip, pose)
    :note => note(tip, pose)
    :cat => cat(tip, pose)
    :hat => hat(tip, pose)
    :bat => bat(tip, pose)
    :ghost => ghost(tip, pose)
    :toast => toast(tip, pose)
    :post => post(tip, pose)
  }
}

// Fills a square canvas with a word's figure.
pub fn paint_stamp(canvas: HTMLCanvasElement, word: Word) {
  await keep_painted(canvas, tip => tip.place(Placing { size: F64(canvas.width) / 120.0 }, () => {
    tip.place(Placing { x: 58, y: 102, size: 0.8 }, () => paint_figure(tip, word, Pose {}))
  }))
}

fn ribbon(tip: Brush, x: F64, y: F64, pose: Pose) {
  flutter = wave(pose.seconds * 7.0) * 4.0
  tip.at(x, y, () => {
    tip.stroke(vermilion, 7, [(0, 0), (-14, -6.0 + flutter), (-32, -7.0 - flutter)])
    tip.stroke(vermilion, 5, [(0, 0), (-12, 3.0 - flutter), (-25, 3.0 + flutter)])
    tip.dab(vermilion, 0, 0, 5.5)
  })
}

fn eye(tip: Brush, x: F64, y: F64, pose: Pose) {
  is_blinking = pose.seconds.floor_mod(3.3) > 3.15
  tip.oval(paper, x, y, 4.2, if is_blinking { 0.8 } else { 4.2 })
  tip.dab(ink, x + 1.2, y, 1.9)
}

fn four_legs(tip: Brush, length: F64, pose: Pose) {
  for (hip, phase) in [(-29.0, 1.0), (-20.0, -1.0), (11.0, -1.0), (19.0, 1.0)] {
    swing = if pose.is_flying {
      hip.sign() * 24.0 + phase * 4.0
    } else {
      pose.stride * phase * 17.0
    }

    foot_y = if pose.is_flying { -10.0 } else { 2.0 }
    tip.stroke(ink, 9, [
      (hip, -length),
      (hip + swing * 0.6 - 2.0, -length * 0.55),
      (hip + swing, foot_y),
    ])
  }
}

fn goat(tip: Brush, pose: Pose) {
  four_legs(tip, 40, pose)
  tip.stroke(ink, 30, [(14, -46), (-10, -43), (-44, -45)])
  tip.stroke(ink, 23, [(-25, -47), (-4, -47), (18, -50)])
  tip.stroke(ink, 20, [(17, -50), (26, -66), (32, -86)])
  tip.stroke(ink, 20, [(33, -79), (46, -73), (59, -64)])
  tip.dab(ink, 52, -68, 6.5)
  tip.stroke(ink, 7, [(31, -87), (22, -102), (7, -106), (-5, -97)])
  tip.stroke(ink, 5, [(37, -87), (33, -104), (20, -114)])
  tip.stroke(ink, 8, [(27, -81), (15, -82), (5, -76)])
  tip.stroke(ink, 8, [(48, -63), (48, -53), (43, -40)])
  tip.stroke(ink, 8, [(-34, -53), (-43, -60), (-44.0 + wave(pose.seconds * 9.0) * 3.0, -73)])
  eye(tip, 38, -79, pose)
  tip.stroke(vermilion, 5.5, [(16, -66), (25, -60), (35, -59)])
  tip.dab(gold, 33, -53, 5)
  ribbon(tip, 15, -66, pose)
}

fn boat(tip: Brush, pose: Pose) {
  belly = wave(pose.seconds * 3.0) * 2.5
  tip.wash(paper, [(0, -96), (30, -80), (44.0 + belly, -34), (0, -32)])
  tip.stroke(ink, 5, [(2, -92), (29.0 + belly, -72), (42, -34)])
  for (y, reach) in [(-72.0, 29.0), (-55.0, 37.0), (-37.0, 43.0)] {
    tip.stroke(ink, 4, [(0, y), (reach, y + 1.0)])
  }

  tip.stroke(ink, 7, [(-1, -18), (-2, -60), (0, -106)])
  tip.stroke(ink, 13, [(-12, -68), (-22, -50), (-36, -32)])
  tip.wash(ink, [(-58, -32), (0, -20), (66, -36), (36, 6), (-38, 6)])
  tip.stroke(ink, 15, [(30, -8), (-20, -6), (-50, -20), (-64, -42)])
  tip.stroke(ink, 9, [(30, -14), (52, -28), (65, -46)])
  eye(tip, 34, -15, pose)
  ribbon(tip, -1, -99, pose)
}

fn coat(tip: Brush, pose: Pose) {
  flap = if pose.is_flying { wave(pose.seconds * 9.0) * 6.0 } else { pose.stride * 6.0 }
  (reach, cuff) = if pose.is_flying { (64.0, -82.0) } else { (42.0, -28.0) }
  for side in [-1.0, 1.0] {
    tip.stroke(ink, 17, [
      (side * 16.0, -73),
      (side * 34.0, (cuff - 84.0) / 2.0),
      (side * reach, cuff + flap),
    ])
    tip.stroke(ink, 23, [(side * 10.0, -70), (side * 13.0, -38), (side * 25.0 + flap, 4)])
    tip.stroke(ink, 16, [(side * 4.0, -60), (side * 5.0, -30), (side * 9.0 + flap, 2)])
    tip.stroke(ink, 8, [(side * 8.0, -79), (side * 17.0, -96)])
  }

  tip.stroke(paper, 3.5, [(-10, -83), (1, -62)])
  tip.stroke(paper, 3.5, [(11, -83), (0, -62)])
  for y in [-52.0, -40.0, -28.0] { tip.dab(gold, 2, y, 3) }
  ribbon(tip, 0, -82, pose)
}

fn note(tip: Brush, pose: Pose) {
  trill = wave(pose.seconds * 8.0) * 4.0
  tip.wash(ink, [(-36, -8), (-22, -38), (16, -44), (22, -14), (-14, 6)])
  tip.stroke(ink, 10, [(14, -28), (15, -64), (14, -108)])
  tip.stroke(ink, 15, [(17, -96), (31, -82), (44.0 + trill, -66), (36.0 + trill, -40)])
  eye(tip, -8, -23, pose)
  eye(tip, 6, -26, pose)
  ribbon(tip, 13, -62, pose)
}

fn cat(tip: Brush, pose: Pose) {
  swish = wave(pose.seconds * 3.0) * 8.0
  four_legs(tip, 28, pose)
  tip.stroke(ink, 25, [(-23, -33), (0, -35), (30, -36)])
  tip.stroke(ink, 22, [(18, -34), (-6, -31), (-30, -32)])
  tip.stroke(ink, 10, [(-30, -38), (-48, -52), (-44, -74), (-54.0 + swish, -94)])
  tip.oval(ink, 34, -54, 20, 17)
  tip.wash(ink, [(15, -56), (17, -88), (35, -64)])
  tip.wash(ink, [(33, -64), (51, -88), (53, -56)])
  for y in [-54.0, -46.0, -38.0] { tip.stroke(ink, 2, [(50, -48), (71, y)]) }
  eye(tip, 30, -56, pose)
  eye(tip, 44, -56, pose)
  ribbon(tip, 16, -46, pose)
}

fn hat(tip: Brush, pose: Pose) {
  tip.wash(ink, [(-26, -66), (28, -68), (23, -6), (-21, -6)])
  for x in [-15.0, 0.0, 16.0] {
    tip.stroke(ink, 18.0 + x / 9.0, [(x, -16), (x * 1.1, -46), (x * 1.4, -80)])
  }

  tip.stroke(ink, 8, [(-27, -72), (0, -76), (34, -74)])
  tip.stroke(vermilion, 10, [(-22, -24), (0, -22), (29, -25)])
  tip.stroke(ink, 13, [(-46, -15), (-24, -7), (24, -6), (58, -20)])
  eye(tip, 1, -47, pose)
  eye(tip, 15, -47, pose)
  ribbon(tip, -24, -26, pose)
}

fn bat(tip: Brush, pose: Pose) {
  beat = if pose.is_flying { wave(pose.seconds * 20.0) * 20.0 } else { pose.stride * 12.0 }
  for side in [-1.0, 1.0] {
    wrist = (side * 34.0, -62.0 + beat * 0.6)
    tip.wash(ink, [(0, -48), wrist, (side * 66.0, -40.0 + beat), (side * 34.0, -36), (0, -20)])
    tip.stroke(ink, 8, [(side * 8.0, -46), wrist, (side * 72.0, -34.0 + beat)])
    tip.stroke(ink, 9, [wrist, (side * 48.0, -18.0 + beat * 0.7)])
    tip.stroke(ink, 9, [wrist, (side * 26.0, -14.0 + beat * 0.3)])
    tip.stroke(ink, 5, [(side * 5.0, -20), (side * 7.0, 2)])
    tip.wash(ink, [(side * 1.0, -66), (side * 17.0, -94), (side * 15.0, -58)])
  }

  tip.oval(ink, 0, -36, 14, 22)
  tip.dab(ink, 1, -60, 15)
  eye(tip, -5, -62, pose)
  eye(tip, 8, -62, pose)
  ribbon(tip, 0, -43, pose)
}

fn ghost(tip: Brush, pose: Pose) {
  drift = wave(pose.seconds * 4.0) * 5.0
  tip.wash("#fffaf0d8", [(-22, -94), (30, -98), (34, -2), (-44.0 + drift, -2)])
  tip.stroke(ink, 9, [(6, -93), (-18, -80), (-26, -40), (-48.0 + drift, -4)])
  tip.stroke(ink, 8, [(6, -93), (28, -78), (32, -40), (28.0 + drift, -2)])
  tip.stroke(ink, 5, [
    (28.0 + drift, -4),
    (15, -13),
    (3.0 + drift, -2),
    (-10, -13),
    (-22.0 + drift, -2),
    (-44, -8),
  ])
  tip.oval(ink, 3, -68, 4, 7)
  tip.oval(ink, 19, -68, 4, 7)
  tip.oval(ink, 12, -47, 5, 7.0 + drift * 0.4)
  ribbon(tip, -21, -66, pose)
}

fn toast(tip: Brush, pose: Pose) {
  two_legs(tip, pose)
  tip.wash("#e6b56a", [(-38, -88), (38, -88), (33, -50), (34, -10), (-34, -10), (-33, -50)])
  tip.stroke(ink, 10, [(-31, -57), (-39, -74), (-18, -87), (18, -87), (39, -75), (29, -54)])
  tip.stroke(ink, 9, [(-30, -58), (-31, -10)])
  tip.stroke(ink, 9, [(31, -58), (32, -10)])
  tip.stroke(ink, 9, [(-30, -14), (36, -13)])
  for x in [-18.0, -6.0, 6.0] { tip.stroke("#9a5f2a", 4, [(x + 12.0, -38), (x, -24)]) }
  tip.dab(ink, 0, -62, 4)
  tip.dab(ink, 17, -62, 4)
  tip.stroke(ink, 3, [(2, -51), (9, -47), (16, -51)])
  ribbon(tip, -33, -80, pose)
}

fn post(tip: Brush, pose: Pose) {
  two_legs(tip, pose)
  tip.block("#fffaf0", -40, -70, 80, 54)
  tip.stroke(ink, 8, [(-40, -70), (46, -72)])
  tip.stroke(ink, 8, [(41, -70), (40, -11)])
  tip.stroke(ink, 8, [(40, -16), (-46, -15)])
  tip.stroke(ink, 8, [(-40, -16), (-41, -74)])
  tip.stroke(ink, 5, [(-38, -67), (2, -36)])
  tip.stroke(ink, 5, [(39, -67), (-2, -36)])
  tip.dab(ink, -4, -57, 3.5)
  tip.dab(ink, 11, -57, 3.5)
  tip.dab(vermilion, 0, -37, 8)
  ribbon(tip, -40, -69, pose)
}

fn two_legs(tip: Brush, pose: Pose) {
  for side in [-1.0, 1.0] {
    foot = side * (13.0 + pose.stride * 10.0)
    tip.stroke(ink, 5.5, [(side * 13.0, -16), (foot, -2), (foot + 10.0, 0)])
  }
}
