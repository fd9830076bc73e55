// What each key does, on each screen and sheet.
import browser
import ./controls { Control }
import ./game
import ./speaker

// The keys belong to the sheet that's open, or else to the screen.
type Owner = title | street | parade | directory | gossip

type Command =
  | mute
  | move(Control)
  | open_gossip
  | close_gossip
  | toggle_looking
  | return_to_chair
  | take_back
  | open_directory

// The first row that fits wins. A shortcut goes by its letter, and not by its place. Escape isn't
// listed for a sheet, since a dialog closes itself.
table command_for(owner: Owner, shortcut: Str, control: Control?) -> Command? {
  _                  | "m"      | _          => :mute
  :street            | _        | some(held) => :move(held)
  :street or :parade | "g"      | _          => :open_gossip
  :gossip            | "g"      | _          => :close_gossip
  :street            | "l"      | _          => :toggle_looking
  :street            | "r"      | _          => :return_to_chair
  :street            | "u"      | _          => :take_back
  :street            | "escape" | _          => :open_directory
  _                  | _        | _          => none
}

// These keys go by their place on the keyboard, so that WASD works in any layout.
pub table control_for(code: Str) -> Control? {
  "ArrowLeft" or "KeyA"          => :left
  "ArrowRight" or "KeyD"         => :right
  "ArrowUp" or "KeyW" or "Space" => :leap
  else                           => none
}

fn current_owner() -> Owner {
  match (game.sheet, game.screen) {
    (some(:directory), _) => :directory
    (some(:gossip), _) => :gossip
    (none, :title) => :title
    (none, :street) => :street
    (none, :parade) => :parade
  }
}

// The page's handler. It hears a sheet's keys only if the focus has strayed out of the sheet, so
// each sheet passes its own on from a handler below.
pub fn on_key_down(event: KeyEvent) {
  if event.ctrl or event.alt or event.meta { return }

  // A key that repeats can keep you moving, but is never a shortcut.
  shortcut = if event.repeat { "" } else { event.key.lower_ascii() }
  control = if is_pressing_button(event) { none } else { control_for(event.code) }
  owner = current_owner()
  command = command_for(owner, shortcut, control)
  if is_kept_from_browser(owner, command, event) { event.prevent_default() }
  if command is some(chosen) { run(chosen, event) }
}

pub fn on_key_up(event: KeyEvent) { game.release(event.code) }

// Someone who has tabbed to a tool expects Space to press it.
fn is_pressing_button(event: KeyEvent) -> Bool {
  event.code == "Space" and document.active_element?.tag_name == "BUTTON"
}

fn run(command: Command, event: KeyEvent) {
  match command {
    :mute => speaker.toggle()
    :move(control) if event.repeat => game.hold(event.code, control)
    :move(control) => game.press(event.code, control)
    :open_gossip => game.open_gossip()
    :close_gossip => game.unpause()
    :toggle_looking => game.toggle_looking()
    :return_to_chair => game.return_to_chair()
    :take_back => game.take_back()
    :open_directory => game.open_directory()
  }
}

// A key that's still down when a card or a sheet appears goes on repeating into it. It could do a
// different harm in each, so each has its own guard, in this function and the two after it.
fn is_kept_from_browser(owner: Owner, command: Command?, event: KeyEvent) -> Bool {
  match owner {
    // Space and the arrows mustn't scroll, nor Escape close the directory that it has just opened.
    :street => command is not none and command != :mute

    // A leap that's still held would press a card's button, and nothing there needs a repeat.
    :title | :parade => event.repeat
    :directory | :gossip => false
  }
}

// Only the keys that would close it again are stopped, so a held arrow still scrolls the list.
pub fn on_key_down_in_directory(event: KeyEvent) {
  if event.repeat and event.key is "Escape" | "Enter" | " " { event.prevent_default() }
  on_key_down(event)
}

// The map has the focus, and an arrow that's still held from running would scroll you out of view.
// So every repeat is stopped, but only until a fresh press, after which a held arrow has to scroll.
pub fn on_key_down_in_gossip(event: KeyEvent, has_had_a_press: Bool) {
  if not has_had_a_press { event.prevent_default() }
  on_key_down(event)
}
