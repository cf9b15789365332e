// A page test's keyboard is always a US one, so these make their own events.

test "on a French keyboard, the key marked A leans left, and the one marked Q does nothing" {
  expect side_of(KeyEvent { key: "a", code: "KeyQ" }) == :left
  expect side_of(KeyEvent { key: "q", code: "KeyA" }) is none
}
