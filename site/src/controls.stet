// What the player is holding down.
import ./rules/motion { Keys, Lean }

pub type Control = left | right | leap

// Keys go by their place on the keyboard, so that WASD works in any layout.
pub table control_for(code: Str) -> Control? {
  "ArrowLeft" or "KeyA"          => :left
  "ArrowRight" or "KeyD"         => :right
  "ArrowUp" or "KeyW" or "Space" => :leap
  else                           => none
}

// Each hold is kept by its source, so letting go of one leap key doesn't let go of another. A tap
// can be over between two ticks, so a press stays in `waiting` until one has had it.
pub type Holds {
  by_source: Map<Text, Control> = Map(),
  waiting: Set<Control> = Set(),
  was_leaping: Bool = false,
}

pub fn Holds.new() -> Holds { Holds {} }

pub fn Holds.press(edit self, source: Str, control: Control) {
  if not @has(control) { @waiting.add(control) }
  @by_source[source] = control
}

pub fn Holds.release(edit self, source: Str) { _ = @by_source.swap_remove(source) }

pub fn Holds.has(self, control: Control) -> Bool { @by_source.any((_, held) => held == control) }

pub fn Holds.lean(self) -> Lean {
  match (@has(:left) or @waiting.has(:left), @has(:right) or @waiting.has(:right)) {
    (true, false) => :left
    (false, true) => :right
    else => :neither
  }
}

// The keys for one tick. Between two presses of leap, there's always a tick without it.
pub fn Holds.next_keys(edit self) -> Keys {
  is_leaping = if @waiting.has(:leap) { not @was_leaping } else { @has(:leap) }
  keys = Keys { lean: @lean(), is_leaping }
  @waiting.retain(control => control == :leap and not is_leaping)
  @was_leaping = is_leaping
  keys
}
