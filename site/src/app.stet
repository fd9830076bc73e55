// A platform game in which the player is a secret, passed along a street of barbers.
import ./controls { control_for }
import ./game
import ./stage { Stage }

fn on_key_down(event: KeyEvent) {
  if event.ctrl or event.alt or event.meta { return }
  control = control_for(event.code) else return
  event.prevent_default()
  game.press(event.code, control)
}

view Page() {
  <main on.keydown={on_key_down(event)} on.keyup={game.release(event.code)}>
    <Stage label="{game.current.level().name}, where you are {game.word.phrase}"/>
  </main>
}
