// The notice that the goat is out of reach.
import test_tabs { BrowserTab, css, role, wait }
import ./player { caption, notice, play_to, start_street, street_button, usual_windows, wait_for }
import ./routes { Leg }
import ./rules/at_levels { belfry_arcade, hatters_cross }
import ./rules/oat_levels { two_basin_row, whistlers_yard }

with test_tabs

fn expect_no_notice_on_way_to(tab: BrowserTab, leg: Leg) {
  always(() => not tab.is_visible(notice), () => play_to(tab, leg))
}

test "the notice comes as Mad Milo's whisper ends, and stays until the hat reaches the mayor" {
  set_time_limit(5m)
  tab = start_street(belfry_arcade, 390, 600)
  expect_no_notice_on_way_to(tab, :hat_at_milo)
  wait(1200ms)
  expect tab.is_visible("Mad Milo whispers: “the mayor has a hat.”") and not tab.is_visible(notice)
  wait(200ms)
  expect tab.has_text(role(:status), notice) and tab.is_focused(css(".stage"))
  expect tab.has_text(role(:status), "You are a hat. Hold ↑ to skim")

  always(
    () => tab.is_visible(notice),
    () => {
      tab.press("r")
      expect tab.is_visible("Dropped! Back to Mad Milo's chair.")
      wait(1s)
      tab.key_down("left")
      wait_for(tab, "Dropped! Back to Mad Milo's chair.")
      tab.key_up("left")
      wait(1s)
      tab.key_down("up")
      wait(800ms)
      tab.key_up("up")
      wait(2s)
      expect tab.is_visible("Mad Milo whispers: “the mayor has a hat.”")
    },
  )

  tab.key_down("right")
  tab.key_down("up")
  wait_for(tab, "Not quite the truth")
  expect tab.texts(css(".words")) == ["goat → boat → bat → hat"] and not tab.is_visible(notice)
  tab.click("Streets")
  expect tab.name_of(street_button(belfry_arcade, part: "canvas")) == "hat"
}

test "the notice outlasts looking ahead and pausing, and hides only while you're being shown" {
  set_time_limit(5m)
  tab = start_street(belfry_arcade, 390, 600)
  expect_no_notice_on_way_to(tab, :hat_at_milo)
  wait_for(tab, notice)
  always(
    () => tab.is_visible(notice),
    () => {
      tab.press("l")
      expect tab.is_visible("Looking ahead.")
      tab.press("up")
      for way_back in [role(:button, name: "Close"), street_button(belfry_arcade)] {
        tab.press("escape")
        wait(300ms)
        tab.click(way_back)
        expect tab.is_visible("You are a hat.")
      }
    },
  )

  tab.click("Show me")
  expect tab.is_visible("Here's one true way.") and not tab.is_visible(notice)
  tab.press("left")
  expect tab.is_visible("You are a hat.") and tab.is_visible(notice)

  tab.click("Show me")
  always(
    () => tab.is_visible(notice) != tab.is_visible("Here's one true way."),
    () => {
      wait_for(tab, "Backstairs Ned whispers: “the mayor has a goat.”")
      wait_for(tab, "You are a hat.")
    },
  )

  tab.press("escape")
  tab.click(street_button(hatters_cross))
  expect tab.is_visible("You are a goat.") and not tab.is_visible(notice)
}

test "Start over clears the boat's notice at Cellar Sid, whose coat then gets none" {
  set_time_limit(5m)
  tab = start_street(whistlers_yard, 390, 600)
  expect_no_notice_on_way_to(tab, :boat_at_sid)
  boat_from_sid: List<Text> = ["You are a boat.", "Cellar Sid whispers: “the mayor has a boat.”"]
  wait(1200ms)
  expect caption(tab) == boat_from_sid
  wait(200ms)
  expect caption(tab) == boat_from_sid + [notice]
  tab.click("Start over")
  expect_no_notice_on_way_to(tab, :coat_at_sid)
  wait(2s)
  expect tab.is_visible("Cellar Sid whispers: “the mayor has a coat.”")
    and not tab.is_visible(notice)
}

test "a coat that can glide back to Gatekeeper Fu gets no notice, nor does one that needs R first" {
  set_time_limit(5m)
  tab = start_street(two_basin_row, 390, 600)
  expect_no_notice_on_way_to(tab, each(Leg.coat_at_anselm, Leg.coat_past_dan))
  wait(2s)
  expect tab.is_visible("Little Anselm whispers: “the mayor has a coat.”")
  expect not tab.is_visible(notice)
}

// The note has the longest news, and the cat the longest advice.
test "in any window the notice and the advice are whole, cover only earth, and move no street" {
  set_time_limit(5m)
  (leg, has_touch) =
    each((Leg.note_at_ko_from_tam, true), (Leg.cat_at_felix, true), (Leg.cat_at_felix, false))
  tab = start_street(leg.level(), 390, 600, has_touch: has_touch)
  expect_no_notice_on_way_to(tab, leg)
  stages = usual_windows.map(((width, height)) => {
    tab.resize(width, height)
    tab.bounding_box(css(".stage"))
  })

  expect not tab.is_visible(notice)
  wait_for(tab, notice)
  expect tab.is_visible("Leap") == has_touch
  for index, (width, height) in usual_windows {
    tab.resize(width, height)
    stage = tab.bounding_box(css(".stage"))
    expect stage == stages[index]

    // Signs hang over their chairs, and no chair is below the fourteenth of the sixteen rows.
    ground = stage.y + stage.height * 14.0 / 16.0
    (notice_box, advice_box) = (tab.bounding_box(css(".notice")), tab.bounding_box(css(".advice")))
    expect not notice_box.overlaps(advice_box) and not tab.overflows_horizontally(css(".notice"))
    expect notice_box.y >= ground and advice_box.y >= stage.y + stage.height
    for box in [notice_box, advice_box] {
      expect box.x >= 0.0 and box.x + box.width <= F64(width) and box.y + box.height <= F64(height)
      expect not tab.bounding_boxes(css("button")).any(button => button.overlaps(box))
    }
  }
}
