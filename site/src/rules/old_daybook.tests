import ./flight { Lean }

test "the keys that lines are carried over under never change" {
  spill = Spill { coin: :penny, depth: 31.25, across: -2.0 }
  tried = Try { number: 7, coins: [:shilling, :sixpence], leans: [], ticks: 1500, outcome: :late }
  var saved = Saved {}
  saved.pages["ribbon"] = Page { tries: [tried], floor: [spill, spill] }
  expect saved.lines().keys()
    == ["ribbon try 7 1500 #1", "ribbon penny 31.25 -2 #1", "ribbon penny 31.25 -2 #2"]
}

// With so few coins and spots, there are often twins.
fn saved_with(spills: [(Packet, Bool, Bool)]) -> Saved {
  var saved = Saved {}
  for (packet, is_penny, is_near) in spills {
    saved.pages.get_or_insert(packet.name, Page {}).floor.push(Spill {
      coin: if is_penny { :penny } else { :farthing },
      depth: if is_near { 5.0 } else { 50.0 },
      across: 2.0,
    })
  }

  saved
}

test "a save and the one that it began as a copy of give each coin once between them" (
  first: List<(Packet, Bool, Bool)>,
  later: List<(Packet, Bool, Bool)>,
) {
  var lines = saved_with(first).lines()
  for key, line in saved_with(first + later).lines() { lines[key] = line }
  for packet in Packet.all {
    expect daybook.page(packet, lines.values()).floor.size
      == (first + later).count(it => it.0 == packet)
  }
}

test "one wrong byte costs no more than its entry, or its page if it's in the name, and is noticed" {
  set_time_limit(2m)
  var saved = saved_with([(:ribbon, true, true), (:ribbon, true, false), (:bells, false, true)])
  saved.pages["ribbon"].tries.push(Try {
    number: 1,
    coins: [:shilling, :sixpence],
    leans: [Lean { tick: 3, side: :left }],
    ticks: 1500,
    outcome: :delivered,
  })

  text = json.encode(saved)
  expect not read(text).is_damaged()
  at = each(0..text.size)
  damaged = read(text[..at] + each("?", `"`, `{`, `}`, "]") + text[at + 1..])
  expect damaged.lines().all((key, _) => saved.lines().has(key))
  lost = saved.lines().size - damaged.lines().size
  is_in_name = `{"pages":{`.size <= at < `{"pages":{"ribbon":{`.size
  expect lost <= (if is_in_name { 3 } else { 1 })
  expect lost == 0 or damaged.is_damaged()
}
