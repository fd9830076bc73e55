// Buttons to hold on a touch screen. The style sheet hides them where there's no touch.
import ./controls { Control }
import ./game

// A touch mustn't move the focus, or Space would press a button here in place of leaping.
pub view TouchPad() {
  <div class="pad" on.mousedown={event.prevent_default()} on.contextmenu={event.prevent_default()}>
    <PadButton control={:left} label="Left" arrow="←"/>
    <PadButton control={:right} label="Right" arrow="→"/>
    <PadButton control={:leap} label="Leap" arrow="↑"/>
  </div>
}

fn source_of(event: PointerEvent) -> Text { "pointer {event.id}" }

// The empty pointermove makes the button follow a pointer that slides off it, until it's lifted.
view PadButton(control: Control, label: Str, arrow: Str) {
  <button
    aria-label={label}
    tabindex="-1"
    class.held={game.holds.has(control)}
    on.pointerdown={game.press(source_of(event), control)}
    on.pointermove={}
    on.pointerup={game.release(source_of(event))}
    on.pointercancel={game.release(source_of(event))}
  >
    {arrow}
  </button>
}
