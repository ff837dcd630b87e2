// The queue as a player sees it, and calling out of turn.
import ./helpers { summit }
import ./player { Player }
import ./readout

test "two calls pass over the first two twice, and then they stand their ground" {
  var player = Player(summit(1815))
  player.wait_for_first_three()
  player.press("d")
  expect player.queue() == [
    "[a] Ennuy 40s ◑ Border",
    "[s] Outer Moot 50s nothing",
    "[d] Quibbland 60s ◐ Border CALLED",
    "[f] Grudgistan 45s ◑ Goose",
  ]

  player.skip_until_settled(:clocks)
  player.serve(1, 1)
  expect player.at(1) == "Quibbland 60s ◐ Border"
  expect player.queue() == [
    "[a] Ennuy 35s ◑ Border passed ×1",
    "[s] Outer Moot 45s nothing passed ×1",
    "[d] Grudgistan 45s ◑ Goose",
    "[f] Haggleburg 50s ◐ Goose",
  ]

  player.press("s")
  expect player.queue()[1] == "[s] Outer Moot 45s nothing CALLED passed ×1"
  player.press("d")
  player.serve(5, 2)
  expect player.at(2) == "Grudgistan 45s ◑ Goose"
  blocked: List<Text> = [
    "[a] Ennuy 30s ◑ Border passed ×2",
    "Outer Moot 40s nothing passed ×2",
    "Haggleburg 50s ◐ Goose",
    "Snubia 50s nothing",
  ]
  expect player.queue() == blocked
  player.press(each("s", "d", "f"))
  expect player.news() == "Ennuy will not be passed over a third time."
  expect player.queue() == blocked

  player.serve(18, 0)
  expect player.at(0) == "Ennuy 30s ◑ Border"
  player.press("s")
  expect player.news() == "Outer Moot will not be passed over a third time."
  expect player.treaty_so_far()
    .replace("\n", " ")
    .contains(
      "Still waiting when the shutter came down: Ennuy, Quibbland, Grudgistan, Outer Moot, "
        + "Haggleburg, Snubia, Lower Ulk, Costa Bravado, Vostrania, San Tedio, Pomerell.  "
        + "Called out of turn: Quibbland, Grudgistan.  ====="
    )
}

test "someone with 5 seconds left in the queue stands their ground, and the news says why" {
  var player = Player(summit(10, :ordinary, -20), :briefing)
  _ = player.open()
  expect player.queue()[0].starts_with("[a] Vostrania 10s")
  player.press("s")
  player.skip_to_newcomer(2)
  queue = player.queue()
  expect queue[0].starts_with("[a] Vostrania 5s") and queue[0].ends_with("passed ×1")
  expect queue[1..].all(words => not words.starts_with("["))
  player.press(each("s", "d", "f"))
  expect player.news() == "Vostrania has too little patience to be passed over."
  expect player.queue() == queue
}

test "a later call replaces an earlier one, a cancels it, and a pause takes none" {
  var player = Player(summit(1815))
  player.wait_for_first_three()
  for (key, called) in [("f", "[f]"), ("s", "[s]"), ("s", "[s]"), ("a", ""), ("pdp", "")] {
    player.press(key)
    expect player.called().join(" ") == called
  }

  player.skip_until_settled(:clocks)
  player.serve(1, 1)
  expect player.at(1).starts_with("Ennuy 40s")
    and player.queue()[0].starts_with("[a] Outer Moot 50s")
  player.press("f")
  expect not player.treaty_so_far().contains("Called")
}

test "if two places are ready at once, the called delegate takes the left one" {
  var player = Player(summit(1815))
  player.wait_for_first_three()
  player.press("f")
  player.skip_until_settled(:clocks)
  player.spin_to(5)
  player.press(" ")
  player.spin_to(1)
  player.press("3 2")
  player.skip_to_newcomer(1)
  expect player.at(1).starts_with("Grudgistan 45s") and player.at(2).starts_with("Ennuy 35s")
  expect player.queue_head() == ["Outer Moot 45", "Quibbland 55", "Haggleburg 50"]
}

test "a call stands through a pause, and until somebody storms off" {
  var player = Player(summit(1815))
  player.wait_for_first_three()
  player.press("fpp")
  player.skip(seconds: 39)
  expect player.called() == ["[f]"] and player.at(1).starts_with("The Dithers 1s")
  player.skip_to_newcomer(1)
  expect player.at(1).starts_with("Grudgistan 45s") and player.called().is_empty()
  expect player.queue_head() == ["Ennuy 35", "Outer Moot 45", "Quibbland 55"]
}

test "a call can be made at once, and one after half a second is in time for the second place" {
  (delay, place) = each((0ms, 0), (500ms, 1), (549ms, 1))
  var player = Player(summit(1815), :briefing)
  player.tap(["\r"], delay)
  player.tap(["f"], 1100ms)
  expect player.at(place).starts_with(if place == 0 { "Ennuy" } else { "Outer Moot" })
}

test "the briefing, a pause and the reminder of keys explain calling and its price" {
  var player = Player(summit(1), each(:briefing, :paused, :playing))
  screen = player.screen()
  expect screen.contains("a s d f") and screen.contains("passed over")
  expect screen.contains("loses 5") and screen.contains("twice")
}

test "what a delegate holds stays in its column when their seconds are a single digit" {
  var player = Player(summit(4293917745, :ordinary, -21), :briefing)
  player.tap(["\r", " "], 150ms)
  expect player.queue()[1] == "[s] Costa Bravado 9s  ◑ Navy"
  readout.check(player.screen(), player.app.game)
}
