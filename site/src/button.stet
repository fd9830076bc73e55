// A button that takes a tap whatever other fingers are down. A browser makes a click only of a
// finger that's alone on the screen, and the game is played with two thumbs.
import ./fingers { fingers_of, lift }

pub view Button(on.press, children: view(), ...button) {
  <button
    type="button"
    ...
    on.click={on.press()}
    on.touchend={
      lifts = fingers_of(event.handle).map(lift)

      // A lone tap is left to the browser, which knows if it only stopped a list from scrolling.
      if not lifts.has(:lone_tap) { event.prevent_default() }
      if lifts.has(:crowded_tap) { on.press() }
    }
  >
    children()
  </button>
}
