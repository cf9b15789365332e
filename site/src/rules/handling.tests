// Both come to 1s 6d.
const silver = Handling([:shilling, :sixpence])
const coppers = Handling(List.filled(18, Coin.penny))

fn hundredths_to_reach(angle: F64, handling: Handling) -> Int {
  var swing = Swing {}, count = 0
  while swing.angle < angle {
    swing = swing.after(0.01, handling, 1.0, 0.0)
    count += 1
  }

  count
}

test "silver darts about, and coppers answer slowly" {
  expect hundredths_to_reach(20.0, coppers) > 2 * hundredths_to_reach(20.0, silver)
  expect silver.pace() > 1.3 * coppers.pace()
}

test "coppers barge through what stops silver" {
  expect coppers.through_muslin() > 0.85 and silver.through_muslin() < 0.2
  expect silver.stalls_in_sleeves() and not coppers.stalls_in_sleeves()
}

expect (silver.spill_angle(), coppers.spill_angle()) == (68.0, 52.0)

test "a held lean settles on its own side" {
  (handling, lean) = (each(silver, coppers), each(-1.0, 1.0))
  var swing = Swing {}
  for _ in 0..1000 { swing = swing.after(0.01, handling, lean, 0.0) }
  expect swing.angle.is_near(lean * 28.0, 0.1)
}
