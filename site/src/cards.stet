// The cards that lie over a parade: one to welcome the player, and one after each street.
import ./captions { couplet }
import ./game
import ./rules/town { levels }
import ./rules/words { truth }

pub view Welcome() {
  live next = game.parades.next_level(levels)

  <section class="notice">
    <h1 class="sr-only">"The Mayor Has a Goat"</h1>
    <p class="verse">"You are a secret, loose in a street of barbers on festival eve."</p>
    <p>
      "Every barber will mishear you, and you can move only as the thing that he heard. "
      "Whatever reaches the last chair, the mayor must lead through the parade. "
      <strong>"Can you arrive as a goat?"</strong>
    </p>
    <footer>
      <button class="primary" autofocus on.click={game.begin(@next)}>
        if @next == 0 { "Slip out" } else { "On to {levels[@next].name}" }
      </button>
      <button on.click={game.open_directory()}>"Streets"</button>
    </footer>
  </section>
}

pub view Verdict() {
  live index = game.current.level_index
  live unfinished = game.parades.next_level(levels)
  live is_town_true = game.parades.truth_count(levels) == levels.size
  live is_true = game.word == truth

  <section class="notice">
    <h1 class.seal={@is_true}>
      if not @is_true {
        "Not quite the truth"
      } else if @is_town_true {
        "Truth restored in every street"
      } else {
        "Truth restored"
      }
    </h1>
    <p class="verse">{couplet(game.word).0} <br/> " {couplet(game.word).1}"</p>
    <p class="chain">{game.current.trip.chain().map(word => word.name).join(" → ")}</p>
    <footer>
      <button on.click={game.begin(@index)}>
        if @is_true { "Play again" } else { "Try for the goat" }
      </button>
      <button aria-keyshortcuts="G" on.click={game.open_gossip()}>"Gossip"</button>
      <button on.click={game.open_directory()}>"Streets"</button>
      if @index + 1 < levels.size {
        <button class="primary" autofocus on.click={game.begin(@index + 1)}>"Next street"</button>
      } else if @unfinished != @index and not @is_town_true {
        <button class="primary" autofocus on.click={game.begin(@unfinished)}>
          "Back to {levels[@unfinished].name}"
        </button>
      }
    </footer>
  </section>
}
