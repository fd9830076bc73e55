// A platform game in which the player is a secret, passed along a street of barbers.
import widgets/tooltips
import ./bars { Caption, TopBar }
import ./cards { Verdict, Welcome }
import ./directory { Directory }
import ./game
import ./gossip { Gossip }
import ./keyboard
import ./loudspeaker { Loudspeaker, WebAudio }
import ./outing { Outing }
import ./rules/album { Album }
import ./speaker
import ./stage { Stage }
import ./touch_pad { TouchPad }

with Loudspeaker = WebAudio {}

// The album gains only a parade that an outing has just earned, and nothing else writes to it.
claim before game.add_to_album(parade) {
  any Outing.pass_time returned report { report.parade == parade }
}

claim before Album.record(_, parade) {
  any Outing.pass_time returned report { report.parade == parade }
}

claim never uses Storage.set except [game.add_to_album, speaker.toggle]

view Page() {
  <main
    class="light on-{game.screen.name}"
    on.keydown={keyboard.on_key_down(event)}
    on.keyup={keyboard.on_key_up(event)}
  >
    if game.screen == :street { <TopBar/> }
    <Stage/>
    match game.screen {
      :title => <Welcome/>
      :street => {
        <Caption/>
        <TouchPad/>
      }
      :parade => <Verdict/>
    }
    match game.sheet {
      some(:directory) => <Directory/>
      some(:gossip) => <Gossip/>
      none => {}
    }
    <tooltips.Tooltips/>
  </main>
}
