// The bars above and below the street.
import icons { Icon }
import ./button { Button }
import ./captions { advice, latest_news }
import ./game
import ./speaker

pub view TopBar() {
  <header class="bar">
    <h1>"{game.current.level_index + 1}. {game.current.level().name}"</h1>
    <Tool
      label="Look ahead"
      shortcut="L"
      aria-pressed={game.visit.mode is :looking}
      on.use={game.toggle_looking()}
    >
      <Icon name={icons.eye}/>
    </Tool>
    <Tool label="Gossip" shortcut="G" on.use={game.open_gossip()}><Icon name={icons.map}/></Tool>
    <Tool label="Take back" shortcut="U" on.use={game.take_back()}>
      <Icon name={icons.undo_2}/>
    </Tool>
    <Tool label="Last chair" shortcut="R" on.use={game.return_to_chair()}>
      <Icon name={icons.armchair}/>
    </Tool>
    <Tool label="Start over" on.use={game.begin(game.current.level_index)}>
      <Icon name={icons.flag}/>
    </Tool>
    <Tool
      label="Show me"
      aria-pressed={game.visit.mode is :watching(_)}
      on.use={game.toggle_demonstration()}
    >
      <Icon name={icons.footprints}/>
    </Tool>
    <Tool label="Streets" on.use={game.open_directory()}><Icon name={icons.signpost}/></Tool>
    <Tool
      label={if speaker.is_on { "Mute" } else { "Unmute" }}
      shortcut="M"
      on.use={speaker.toggle()}
    >
      <Icon name={if speaker.is_on { icons.volume_2 } else { icons.volume_x }}/>
    </Tool>
  </header>
}

// A tool never takes the focus from a pointer, and hands it back to the street after a key, so that
// Space leaps and doesn't press it again.
view Tool(label: Str, shortcut: Str? = none, on.use, children: view(), ...button) {
  <Button
    class="ghost"
    aria-label={label}
    data-tip={label}
    data-tip-keys={shortcut}
    aria-keyshortcuts={shortcut}
    ...
    on.mousedown={event.prevent_default()}
    on.press={
      Window.focus("stage")
      on.use()
    }
  >
    children()
    <span>{label}</span>
    if shortcut is some(letter) { <kbd>{letter}</kbd> }
  </Button>
}

pub view Caption() {
  live news =
    latest_news(game.current.trip, game.current.level().street) else game.current.level().motto

  <footer class="caption" role="status">
    <p class="advice">
      match game.visit.mode {
        :playing => {
          <strong>"You are {game.word.phrase}."</strong> " {advice(game.word)}"
        }
        :looking => {
          <strong>"Looking ahead."</strong> " Unroll the street with ← →, and press ↑ to go on."
        }
        :watching(_) => {
          <strong>"Here's one true way."</strong> " Move to go back to where you were."
        }
      }
    </p>
    <p class="news">{@news}</p>
    if game.visit.says_goat_is_lost() {
      <p class="notice">
        "The goat is out of reach from here. Go on for another parade, or take back a whisper."
      </p>
    }
  </footer>
}
