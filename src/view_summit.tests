// Choosing a summit: h on the opening card, and how more patience or less shows in play.
import ./game { Game }
import ./helpers { summit }
import ./legibility
import ./player { Player }
import ./readout
import ./summits { Difficulty }

// Ordinary or hard

test "h switches between the two summits of a number, and the opening card says which" {
  var player = Player(summit(1815), :briefing)
  expect player.screen().contains("Chosen: ORDINARY summit 1815    h: switch to hard")
  player.press("h")
  expect player.screen().contains("Chosen: HARD summit 1815    h: switch to ordinary")
  expect player.app.game == Game.new(summit(1815, :hard))
  player.press("h")
  expect player.screen().contains("ORDINARY") and player.app.game == Game.new(summit(1815))
}

test "h does nothing once the cloakroom has opened" {
  var player = Player(summit(1815, each(Difficulty.all)), each(:playing, :paused, :closed))
  (game, screen) = (copy player.app.game, player.screen())
  player.press("h")
  expect player.app.game == game and player.screen() == screen and not screen.contains("h: switch")
}

test "the screen shows in play whether the summit is hard" {
  difficulty = each(Difficulty.all)
  var player = Player(summit(1815, difficulty))
  expect player.screen().contains("HARD SUMMIT") == (difficulty == :hard)
}

// More patience, or less

test "more patience shows on the card, at the counter and in the queue, but no bar grows past full" {
  var player = Player(summit(1815, :ordinary, 20), :briefing)
  expect player.screen().contains("Chosen: ORDINARY summit 1815, patience +20 s    h: switch")
  expect player.open() == ["Upper Ulk 90s", "The Dithers 60s", "Drizzlemark 90s"]
  expect [0, 1, 2].map(place => player.look_at(place).ticket) == ["No. 18", "No. 01", "No. 05"]
  expect [0, 1].map(place => player.look_at(place).bar.count("■")) == [14, 12]
  expect player.queue() == [
    "[a] Ennuy 60s ◑ Border",
    "[s] Outer Moot 70s nothing",
    "[d] Quibbland 80s ◐ Border",
    "[f] Grudgistan 65s ◑ Goose",
  ]
}

test "with more patience, talks take as long and the first walkout comes later" {
  (extra, walkout, heading) =
    each((20, 60, "  Summit No. 1815, patience +20 s\n"), (0, 40, "  Summit No. 1815\n"))
  var player = Player(summit(1815, :ordinary, extra), :briefing)
  player.press("\r")
  to_handshake = player.skip_until(counter => counter.is_settled(:clocks))
  to_walkout = to_handshake + player.skip_until(counter => not counter.departures.is_empty())
  expect to_handshake == 21 + 8 * 20 and to_walkout == 11 + walkout * 20
  expect player.news().starts_with("The Dithers storms off")
  expect player.treaty_so_far().contains(heading)
}

test "with more patience, a wrong coat and being passed over still cost 5 seconds" {
  var player = Player(summit(1815, :ordinary, 20), :briefing)
  _ = player.open()
  player.skip_until_settled(:clocks)
  expect player.at(0).starts_with("Upper Ulk 81s")
  player.press(" 1")
  expect player.at(0).starts_with("Upper Ulk 76s")
  player.press("d2")
  player.skip_to_newcomer(1)
  expect player.at(1) == "Quibbland 80s ◐ Border"
  expect player.queue()[..2]
    == ["[a] Ennuy 55s ◑ Border passed ×1", "[s] Outer Moot 65s nothing passed ×1"]
}

test "less patience shows in a hard summit, and on its treaty" {
  var player = Player(summit(1, :hard, -10), :briefing)
  expect player.screen().contains("Chosen: HARD summit 1, patience -10 s    h: switch")
  expect player.open() == ["Lower Ulk 60s", "Outer Moot 35s", "Ennuy 30s"]
  for turn, words in ["Quibbland 60s", "Upper Ulk 60s", "Costa Bravado 30s", "Vostrania 60s"] {
    expect player.queue()[turn].contains(words)
  }

  expect player.treaty_so_far().contains("  Hard Summit No. 1, patience -10 s\n")
}

test "a patience of 0 shows the same screens as ever" {
  var player = Player(summit(1815, :ordinary, 0), :briefing)
  var usual = Player(summit(1815), :briefing)
  usual.app.game = Game.new(summit(1815))  // as it is before it's vetted
  expect player.app.game == usual.app.game
  for keys in ["", "\r", "d", "p"] {
    player.tap([keys], 1s)
    usual.tap([keys], 1s)
    expect player.frame().runs() == usual.frame().runs()
      and not player.screen().contains("patience")
  }
}

test "the longest number and its patience fit on the opening card" {
  var player = Player(summit(4294967295, each(Difficulty.all), 25), :briefing)
  line = player.screen().lines()[21]
  expect line.starts_with("│ ") and line.ends_with(" │") and line.contains("patience +25 s")
}

test "a summit that's won only by the moves for less patience has the patience that was chosen" {
  set_time_limit(120s)
  var player = Player(summit(123, :ordinary, -22), :briefing)
  expect player.open() == ["The Dithers 48s", "San Tedio 48s", "Haggleburg 18s"]
}

// Switching with a change of patience

test "h keeps the patience" {
  (keys, chosen, arrivals) = each(
    ("h", "HARD", "Vostrania 45s, Snubia 55s, Haggleburg 55s"),
    ("hh", "ORDINARY", "Lower Ulk 25s, Costa Bravado 40s, Vostrania 55s"),
  )
  var player = Player(summit(42, :ordinary, -5), :briefing)
  player.press(keys)
  expect player.screen().contains("Chosen: {chosen} summit 42, patience -5 s")
  expect player.open().join(", ") == arrivals
}

test "h doesn't switch to a summit that can't be won with this patience, and the card says so" {
  (seed, difficulty) = each((u32(2), Difficulty.ordinary), (u32(1), Difficulty.hard))
  var player = Player(summit(seed, difficulty, -25), :briefing)
  game = copy player.app.game
  other = Game.new(summit(seed, difficulty.other())).counter.queue
  expect other.any(delegate => delegate.patience == 30 * 20 and delegate.concession is not none)
  expect not player.screen().contains("Can't switch")
  player.press(each("h", "hh"))
  expect player.app.game == game and legibility.first_flaw(player.frame()) == none
  expect readout.card_line(player.screen(), 20)
    == "Can't switch: no way was found to win the {difficulty.other().name} one with this patience."
  player.press("\rp")
  expect player.screen().contains("Paused") and not player.screen().contains("Can't switch")
}

test "h switches to a summit whose win is borrowed, and doesn't search again when it's held" {
  set_time_limit(120s)
  var player = Player(summit(2346, :hard, -17), :briefing)
  player.press("h".repeat(each(1, 501)))
  expect player.screen().contains("Chosen: ORDINARY summit 2346, patience -17 s")
  expect player.open() == ["Vostrania 53s", "Drizzlemark 28s", "Snubia 28s"]
}
