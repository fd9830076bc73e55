// What the player is holding down.
import ./rules/motion { Keys, Lean }

pub type Control = left | right | leap

// Each hold is kept by its source, so letting go of one leap key doesn't let go of another. A tap
// can be over between two ticks, so a press stays in `waiting` until one has had it.
pub type Holds {
  by_source: Map<Text, Control> = Map(),
  waiting: Set<Control> = Set(),
  was_leaping: Bool = false,
}

pub fn Holds.new() -> Holds { Holds {} }

pub fn Holds.press(edit self, source: Str, control: Control) {
  if not @has(control) { @waiting.add(control) }
  @only_hold(source, control)
}

// For a key that wasn't meant for the journey. It can keep a leap going, but can't begin one.
pub fn Holds.only_hold(edit self, source: Str, control: Control) { @by_source[source] = control }

pub fn Holds.release(edit self, source: Str) { _ = @by_source.swap_remove(source) }

pub fn Holds.has(self, control: Control) -> Bool { @by_source.any((_, held) => held == control) }

pub fn Holds.lean(self) -> Lean { lean_for(@has(:left), @has(:right)) }

// The keys for one tick. Only a press begins a leap, and there's a tick without one between two.
pub fn Holds.next_keys(edit self) -> Keys {
  lean = lean_for(@has(:left) or @waiting.has(:left), @has(:right) or @waiting.has(:right))
  is_leaping = if @waiting.has(:leap) { not @was_leaping } else { @was_leaping and @has(:leap) }
  @waiting.retain(control => control == :leap and not is_leaping)
  @was_leaping = is_leaping
  Keys { lean, is_leaping }
}

table lean_for(is_left_down: Bool, is_right_down: Bool) -> Lean {
  true  | false => :left
  false | true  => :right
  _     | _     => :neither
}
