import browser
import ./paint/brush { Brush, Placing }
import ./paint/colors { ink, paper }
import ./paint/figures { Pose, paint_figure }
import ./paint/lettering { write }
import ./rules/words { Word, truth }

fn paint_words(canvas: HTMLCanvasElement) {
  tip = Brush { pen: canvas.get_context("2d") else return }
  tip.block(paper, 0, 0, 1250, 700)
  write(tip, ink, truth.rumor(), Placing { x: 625, y: 110, size: 1.3 })
  for index, word in Word.all {
    (x, y) = (F64(index % 5 * 250 + 125), F64(index / 5 * 270 + 340))
    tip.place(Placing { x, y, size: 1.5 }, () => paint_figure(tip, word, Pose {}))
    write(tip, ink, word.name, Placing { x, y: y + 60.0, size: 0.6 })
  }
}

view Page() {
  <canvas
    width="1250"
    height="700"
    role="img"
    aria-label="The words"
    on.mount={paint_words(element)}
  ></canvas>
}
