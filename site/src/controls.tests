import ./keyboard { control_for }

pub fn holding(keys: Keys) -> Holds {
  var holds = Holds()
  if keys.lean == :left { holds.press("left", :left) }
  if keys.lean == :right { holds.press("right", :right) }
  if keys.is_leaping { holds.press("leap", :leap) }
  holds
}

test "opposite keys cancel, and a control is held until all of its keys are let go" {
  var holds = Holds()
  for code in ["KeyA", "ArrowRight", "Space", "KeyW"] {
    holds.press(code, control_for(code) else panic("it's a control"))
  }

  expect holds.next_keys() == Keys { lean: :neither, is_leaping: true }
  holds.release("KeyA")
  holds.release("Space")
  expect holds.next_keys() == Keys { lean: :right, is_leaping: true }
}

test "a press reaches the next tick, however soon it's let go" (control: Control, is_let_go: Bool) {
  var holds = Holds()
  holds.press("key", control)
  if is_let_go { holds.release("key") }
  expect holds.next_keys() == match control {
    :left => Keys { lean: :left }
    :right => Keys { lean: :right }
    :leap => Keys { is_leaping: true }
  }

  expect (holds.next_keys() == Keys {}) == is_let_go
}
