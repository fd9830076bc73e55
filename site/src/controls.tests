test "opposite keys cancel, and a control is held until all of its keys are let go" {
  var holds = Holds()
  for code in ["KeyA", "ArrowRight", "Space", "KeyW"] {
    holds.press(code, control_for(code) else panic("it's a control"))
  }

  expect holds.keys() == Keys { lean: :neither, is_leaping: true }
  holds.release("KeyA")
  holds.release("Space")
  expect holds.keys() == Keys { lean: :right, is_leaping: true }
}
