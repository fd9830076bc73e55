// The cards that lie over a parade: one to welcome the player, and one after each street.
import ./button { Button }
import ./captions { couplet, words_on_card }
import ./game
import ./rules/town { levels }
import ./rules/words { truth }

pub view Welcome() {
  live next = game.parades.next_level(levels)

  <section class="parade-card">
    <h1 class="sr-only">"The Mayor Has a Goat"</h1>
    <p class="verse">"You are a secret, loose in a street of barbers on festival eve."</p>
    <p>
      "Every barber will mishear you, and you can move only as the thing that he heard. "
      "Whatever reaches the last chair, the mayor must lead through the parade. "
      <strong>"Can you arrive as a goat?"</strong>
    </p>
    <footer>
      <Button class="primary" autofocus on.press={game.begin(@next)}>
        if @next == 0 { "Slip out" } else { "On to {levels[@next].name}" }
      </Button>
      <Button on.press={game.open_directory()}>"Streets"</Button>
    </footer>
  </section>
}

pub view Verdict() {
  live index = game.current.level_index
  live unfinished = game.parades.next_level(levels)
  live is_town_true = game.parades.truth_count(levels) == levels.size
  live is_true = game.word == truth

  <section class="parade-card">
    <h1 class.seal={@is_true}>
      if not @is_true {
        "Not quite the truth"
      } else if @is_town_true {
        "Truth restored in every street"
      } else {
        "Truth restored"
      }
    </h1>
    <p class="verse">{couplet(game.word).0} <br/> " {couplet(game.word).1}"</p>
    <p class="words">
      {words_on_card(game.current.trip.words_so_far()).map(word => word?.name else "…").join(" → ")}
    </p>
    <footer>
      <Button on.press={game.begin(@index)}>
        if @is_true { "Play again" } else { "Try for the goat" }
      </Button>
      <Button aria-keyshortcuts="G" on.press={game.open_gossip()}>"Gossip"</Button>
      <Button on.press={game.open_directory()}>"Streets"</Button>
      if @index + 1 < levels.size {
        <Button class="primary" autofocus on.press={game.begin(@index + 1)}>"Next street"</Button>
      } else if @unfinished != @index and not @is_town_true {
        <Button class="primary" autofocus on.press={game.begin(@unfinished)}>
          "Back to {levels[@unfinished].name}"
        </Button>
      }
    </footer>
  </section>
}
