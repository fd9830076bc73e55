// The sheet about the player's own journey, from which they can go back.
import browser
import widgets/dialog
import ./button { Button }
import ./captions { chain_lines }
import ./game
import ./keyboard
import ./street_map { StreetMap }

pub view Gossip() {
  var has_had_a_press = false

  <dialog.Dialog
    class="gossip"
    aria-label="Gossip"
    on.keydown={
      if not event.repeat { @has_had_a_press = true }
      keyboard.on_key_down_in_gossip(event, @has_had_a_press)
    }
    on.close={game.unpause()}
  >
    <header>
      <hgroup>
        <h2>"The gossip"</h2>
        <p>"Pick a line to go back to it."</p>
      </hgroup>
      <Button on.press={game.unpause()}>"Close"</Button>
    </header>
    <StreetMap own={game.visit.own}/>
    <Chain/>
  </dialog.Dialog>
}

view Chain() {
  live lines = chain_lines(game.visit.own.trip, game.visit.own.level().street)
  live marked = game.visit.own.line_that_lost_goat()

  <ol class="chain" aria-label="The chain" on.mount={await show_latest(element)}>
    for line, text in @lines key line {
      <li>
        <Button class="plain" on.press={game.pick_line(line)}>
          <span>{text}</span>
          if @marked == line { " " <strong class="seal">"Goat lost here"</strong> }
        </Button>
      </li>
    }
  </ol>
}

fn show_latest(list: Element) {
  await next_draw()
  list.scroll_top = F64(list.scroll_height)
}
