// The list of streets, with the parades that each has had.
import browser
import widgets/dialog
import ./button { Button }
import ./game
import ./keyboard
import ./paint/figures { paint_stamp }
import ./rules/town { levels }
import ./rules/words { Word, truth }

pub view Directory() {
  <dialog.Dialog
    class="directory"
    aria-label="Directory"
    on.keydown={keyboard.on_key_down_in_directory(event)}
    on.close={game.unpause()}
  >
    <header>
      <hgroup>
        <h2>"The barbers' quarter"</h2>
        <Tally/>
        <p>"Each ? is a parade still to find."</p>
      </hgroup>
      <Button on.press={game.unpause()}>"Close"</Button>
    </header>
    <div class="streets">
      for index in 0..levels.size { <StreetButton index={index}/> }
    </div>
  </dialog.Dialog>
}

view Tally() {
  <p class="tally">
    "Truth restored in {game.parades.truth_count(levels)} of {levels.size} streets. "
    "The mayor has led {game.parades.word_count()} of {Word.all.size} things."
  </p>
}

view StreetButton(index: Int) {
  <Button class="plain street" on.press={game.pick_street(index)}>
    <strong>"{index + 1}. {levels[index].name}"</strong>
    if game.is_in_street(index) { <span class="here seal">"You are here"</span> }
    <span class="stamps">
      for word in Word.all {
        if game.parades.has(levels[index], word) {
          <canvas
            class="stamp"
            class.truth={word == truth}
            width="120"
            height="120"
            role="img"
            aria-label={word.name}
            on.mount={await paint_stamp(element, word)}
          ></canvas>
        } else if levels[index].endings.has(word) {
          <span class="stamp" class.truth={word == truth}>"?"</span>
        }
      }
    </span>
    <small>{levels[index].motto}</small>
  </Button>
}
