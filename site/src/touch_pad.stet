// Buttons to hold on a touch screen. The style sheet hides them where there's no touch.
import browser
import ./controls { Control }
import ./fingers { fingers_of }
import ./game

// A touch mustn't move the focus, or Space would press a button here in place of leaping.
pub view TouchPad() {
  <div class="pad" on.mousedown={event.prevent_default()} on.contextmenu={event.prevent_default()}>
    <PadButton control={:left} label="Left" arrow="←"/>
    <PadButton control={:right} label="Right" arrow="→"/>
    <PadButton control={:leap} label="Leap" arrow="↑"/>
  </div>
}

fn source_of(event: PointerEvent) -> Text { "pointer {event.id}" }

fn source_of_finger(finger: Touch) -> Text { "finger {finger.identifier}" }

fn release_fingers(handle: EventHandle) {
  for finger in fingers_of(handle) { game.release(source_of_finger(finger)) }
}

// The empty pointermove makes the button follow a mouse that slides off it, until it's let go. A
// finger is followed by its touches, as in fingers.stet, and never becomes a click on what opens
// under it.
view PadButton(control: Control, label: Str, arrow: Str) {
  <button
    aria-label={label}
    tabindex="-1"
    class.held={game.holds.has(control)}
    on.pointerdown={if not event.touch { game.press(source_of(event), control) }}
    on.pointermove={}
    on.pointerup={game.release(source_of(event))}
    on.pointercancel={game.release(source_of(event))}
    on.touchstart.prevent={
      for finger in fingers_of(event.handle) { game.press(source_of_finger(finger), control) }
    }
    on.touchend={release_fingers(event.handle)}
    on.touchcancel={release_fingers(event.handle)}
  >
    {arrow}
  </button>
}
