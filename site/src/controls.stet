// What the player is holding down.
import ./rules/motion { Keys, Lean }

pub type Control = left | right | leap

// Keys go by their place on the keyboard, so that WASD works in any layout.
pub table control_for(code: Str) -> Control? {
  "ArrowLeft" or "KeyA"          => :left
  "ArrowRight" or "KeyD"         => :right
  "ArrowUp" or "KeyW" or "Space" => :leap
  else                           => none
}

// Each hold is kept by its source, so letting go of one leap key doesn't let go of another.
pub type Holds { by_source: Map<Text, Control> = Map() }

pub fn Holds.new() -> Holds { Holds {} }

pub fn Holds.press(edit self, source: Str, control: Control) { @by_source[source] = control }

pub fn Holds.release(edit self, source: Str) { _ = @by_source.swap_remove(source) }

pub fn Holds.has(self, control: Control) -> Bool { @by_source.any((_, held) => held == control) }

pub fn Holds.keys(self) -> Keys {
  lean: Lean = match (@has(:left), @has(:right)) {
    (true, false) => :left
    (false, true) => :right
    else => :neither
  }

  Keys { lean, is_leaping: @has(:leap) }
}
