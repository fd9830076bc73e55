// The sheet about the player's own journey, from which they can go back.
import browser
import widgets/dialog
import ./button { Button }
import ./captions { chain_lines }
import ./controls { is_gossip_key, is_mute_key }
import ./game
import ./speaker
import ./street_map { StreetMap }

pub view Gossip() {
  var has_had_a_press = false

  // The page's own handler doesn't hear the keys in a dialog.
  fn on_key_down(event: KeyEvent) {
    if is_mute_key(event) { speaker.toggle() }
    if is_gossip_key(event) { game.unpause() }

    // A key that's still down when the sheet opens mustn't close it or scroll it.
    if not event.repeat { @has_had_a_press = true }
    if not @has_had_a_press { event.prevent_default() }
  }

  <dialog.Dialog
    class="gossip"
    aria-label="Gossip"
    on.keydown={on_key_down(event)}
    on.close={game.unpause()}
  >
    <header>
      <hgroup>
        <h2>"The gossip"</h2>
        <p>"Pick a line to go back to it."</p>
      </hgroup>
      <Button on.press={game.unpause()}>"Close"</Button>
    </header>
    <StreetMap own={game.visit.own}/>
    <Chain/>
  </dialog.Dialog>
}

view Chain() {
  live lines = chain_lines(game.visit.own.trip, game.visit.own.level().street)
  live marked = game.visit.own.line_that_lost_goat()

  <ol class="chain" aria-label="The chain" on.mount={await show_latest(element)}>
    for line, text in @lines key line {
      <li>
        <Button class="plain" on.press={game.pick_line(line)}>
          <span>{text}</span>
          if @marked == line { " " <strong class="seal">"Goat lost here"</strong> }
        </Button>
      </li>
    }
  </ol>
}

fn show_latest(list: Element) {
  await next_draw()
  list.scroll_top = F64(list.scroll_height)
}
