// A page test's keyboard is always a US one, so these make their own events.

test "on a French keyboard, the key marked A leans left, and the one marked Q does nothing" {
  expect side_of(KeyEvent { key: "a", code: "KeyQ" }) == :left
  expect side_of(KeyEvent { key: "q", code: "KeyA" }) is none
}

test "wherever a letter is, and in either case, just A and D lean" {
  letter = "{Char(u8(each(97..=122)))}"
  key = each(copy letter, letter.upper_ascii())
  side = side_of(KeyEvent { key, code: each("KeyA", "KeyD", "KeyH"), shift: each(false, true) })
  expect (side == :left) == (letter == "a") and (side == :right) == (letter == "d")
}
