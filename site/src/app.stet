// A platform game in which the player is a secret, passed along a street of barbers.
import browser
import widgets/tooltips
import ./bars { Caption, TopBar }
import ./cards { Verdict, Welcome }
import ./controls { control_for, is_gossip_key, is_mute_key }
import ./directory { Directory }
import ./game
import ./gossip { Gossip }
import ./loudspeaker { Loudspeaker, WebAudio }
import ./outing { Outing }
import ./rules/album { Album }
import ./speaker
import ./stage { Stage }
import ./touch_pad { TouchPad }

with Loudspeaker = WebAudio {}

// The album gains only a parade that an outing has just earned, and nothing else writes to it.
claim before game.add_to_album(parade) {
  any Outing.pass_time returned report { report.parade == parade }
}

claim before Album.record(_, parade) {
  any Outing.pass_time returned report { report.parade == parade }
}

claim never uses Storage.set except [game.add_to_album, speaker.toggle]

fn on_key_down(event: KeyEvent) {
  if event.ctrl or event.alt or event.meta { return }
  if is_mute_key(event) { return speaker.toggle() }

  // A sheet's keys come here if the focus has strayed out of it.
  if game.sheet is some(sheet) {
    if sheet == :gossip and is_gossip_key(event) { game.unpause() }
    return
  }

  if game.screen != :street {
    if game.screen == :parade and is_gossip_key(event) { game.open_gossip() }

    // A leap that's still held on arriving mustn't press the parade's button.
    if event.repeat { event.prevent_default() }
    return
  }

  // Someone who has tabbed to a tool expects Space to press it.
  if event.code == "Space" and document.active_element?.tag_name == "BUTTON" { return }
  if control_for(event.code) is some(control) {
    event.prevent_default()
    if event.repeat { game.hold(event.code, control) } else { game.press(event.code, control) }
  } else if not event.repeat {
    run_shortcut(event)
  }
}

fn run_shortcut(event: KeyEvent) {
  match event.key.lower_ascii() {
    "g" => game.open_gossip()
    "l" => game.toggle_looking()
    "r" => game.return_to_chair()
    "u" => game.take_back()
    "escape" => game.open_directory()
    else => return
  }

  event.prevent_default()
}

view Page() {
  <main
    class="light on-{game.screen.name}"
    on.keydown={on_key_down(event)}
    on.keyup={game.release(event.code)}
  >
    if game.screen == :street { <TopBar/> }
    <Stage/>
    match game.screen {
      :title => <Welcome/>
      :street => {
        <Caption/>
        <TouchPad/>
      }
      :parade => <Verdict/>
    }
    match game.sheet {
      some(:directory) => <Directory/>
      some(:gossip) => <Gossip/>
      none => {}
    }
    <tooltips.Tooltips/>
  </main>
}
