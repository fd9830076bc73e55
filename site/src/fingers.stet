// The page's record of the fingers that are on it, and of which could still be taps.
import browser

// A finger that strays this many pixels from where it landed is sliding, and not tapping.
const slide_distance = 15.0

// A browser gives a button the touches that only just miss it, and those aren't `is_on_button`.
data Landing { x: F64, y: F64, is_on_button: Bool, is_alone: Bool }

fn Landing.is_far_from(self, finger: Touch) -> Bool {
  (finger.client_x - @x).hypot(finger.client_y - @y) > slide_distance
}

pub type Lift = lone_tap | crowded_tap | no_tap

// The fingers that could still be taps. These are touches and not pointers, since a browser reports
// no new pointer while it has a finger to scroll with.
var landings = Map<Int, Landing>()

task watch_fingers {
  document.on_touchstart(event => note_landing(event))
  document.on_touchmove(event => forget_sliders(event))

  // The browser has taken the fingers that are down, to scroll or zoom.
  document.on_pointercancel(_ => @landings.clear())
  await sleep(forever)
}

fn note_landing(event: TouchEvent) {
  is_alone = event.touches.size == 1
  if is_alone { @landings.clear() }
  for _, edit landing in @landings { landing.is_alone = false }
  for finger in event.changed_touches {
    (x, y) = (finger.client_x, finger.client_y)
    @landings[finger.identifier] = Landing {
      x,
      y,
      is_on_button: is_on_its_button(finger),
      is_alone,
    }
  }
}

fn forget_sliders(event: TouchEvent) {
  for finger in event.changed_touches {
    landing = @landings.get(finger.identifier) else continue
    if landing.is_far_from(finger) { _ = @landings.swap_remove(finger.identifier) }
  }
}

fn is_on_its_button(finger: Touch) -> Bool {
  button = finger.target.as<Element>()?.closest("button") else return false
  button.contains(document.element_from_point(finger.client_x, finger.client_y))
}

// The fingers that have just come to an element or left it. An event lists other elements' too.
pub fn fingers_of(handle: EventHandle) -> List<Touch> {
  event = browser.event_of(handle)?.as<TouchEvent>() else panic("it's a touch's handle")
  event.changed_touches.filter(finger => finger.target == event.target)
}

// Forgets a finger that has left the screen, and says whether it was a tap.
pub fn lift(finger: Touch) -> Lift {
  landing = @landings.swap_remove(finger.identifier) else return :no_tap
  if landing.is_far_from(finger) { return :no_tap }
  if landing.is_on_button and not is_on_its_button(finger) { return :no_tap }
  if landing.is_alone { :lone_tap } else { :crowded_tap }
}
