// The arrows of a touch screen. Taps on other buttons are in button.tests.
import test_tabs { css, wait }
import ./player { is_goat_at_start, run_to_first_chair, start_on_phone, wait_for }

with test_tabs

test "two fingers hold two buttons, and an interrupted touch lets go of both" {
  tab = start_on_phone(390, 800)
  expect is_goat_at_start(tab)
  tab.finger_down("Right", 20.0, 20.0)
  tab.finger_down("Leap", 20.0, 20.0, finger: 2)
  wait(500ms)
  expect tab.count(css(".held")) == 2 and not is_goat_at_start(tab)
  tab.cancel_touch()
  expect tab.count(css(".held")) == 0
}

test "the controls fit a phone, whichever way it's held" {
  (width, height) = each((320, 568), (360, 640), (568, 320), (844, 390))
  tab = start_on_phone(width, height)
  for box in tab.bounding_boxes(css("button")) {
    expect box.x >= 0.0 and box.x + box.width <= F64(width) and box.y + box.height <= F64(height)
  }
}

test "a finger that's down when the parade begins isn't still held in the next street" {
  set_time_limit(120s)
  tab = start_on_phone(390, 800)
  run_to_first_chair(tab)
  tab.finger_down("Right", 20.0, 20.0)
  tab.key_up("right")
  wait_for(tab, "Next street")
  tab.cancel_touch()
  tab.tap("Next street")
  expect tab.is_visible("Right") and tab.count(css(".held")) == 0
}

test "a touch on the pad leaves the focus in the street, for a tablet that has a keyboard too" {
  tab = start_on_phone(390, 800)
  tab.tap(each("Left", "Right", "Leap"))
  expect tab.is_focused(css(".stage"))
}

test "a button stays held when one of two fingers leaves it" {
  tab = start_on_phone(390, 800)
  tab.finger_down("Right", 20.0, 20.0)
  tab.finger_down("Right", 40.0, 40.0, finger: 2)
  tab.finger_up()
  expect tab.count(css(".held")) == 1
}

test "the buttons that are held are just those with a finger on them" {
  labels = ["Left", "Right", "Leap"]
  touched = [each(labels), each(labels)]
  tab = start_on_phone(390, 800)
  tab.finger_down(touched[0], 20.0, 20.0)
  tab.finger_down(touched[1], 40.0, 40.0, finger: 2)
  expect tab.count(css(".held")) == labels.count(label => touched.has(label))
  tab.finger_up()
  expect tab.name_of(css(".held")) == touched[1]
  tab.finger_up(finger: 2)
  expect tab.count(css(".held")) == 0
}

test "a mouse that slides off an arrow holds it until its button is let go" {
  tab = start_on_phone(844, 390)
  tab.hover("Right")
  tab.pointer_down()
  tab.point_at(css(".stage"), 400.0, 100.0)
  wait(200ms)
  expect tab.name_of(css(".held")) == "Right"
  tab.pointer_up()
  expect tab.count(css(".held")) == 0
}
