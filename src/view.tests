import ./counter { Turn }
import ./helpers { Action, hook_of, summit }
import ./legibility
import ./player { Player, arrow_for, escape, right }
import ./readout
import ./summits { Difficulty, ExtraPatience }
import ./treaty

test "the clock doesn't start until the briefing is dismissed" {
  var player = Player(summit(1), :briefing)
  player.wait(2s)
  expect player.screen().contains("open the cloakroom") and player.app.game == Game.new(summit(1))
  player.press(each("\r", " "))
  player.wait(2s)
  expect player.app.game.counter.at(2) is not none and player.app.game.rail.carried() is none
}

test "a pause stops everything, and hides the rail" {
  var player = Player(summit(1))
  player.wait(2s)
  before = copy player.app.game
  player.press(each("p", "q", "?"))
  player.press("{right}1d")
  player.wait(2s)
  expect player.screen().contains("Paused") and not player.screen().contains(" 01 ")
  expect player.app.game == before and not player.session.has_quit()
  player.press("p")
  player.wait(1s)
  expect player.app.game != before
}

test "the game waits while the window is too small" {
  var player = Player(summit(1))
  player.session.resize(each((79, 24), (80, 23)))
  expect player.screen().contains("Enlarge the window")
  player.wait(2s)
  expect player.app.game == Game.new(summit(1))
  player.session.resize((120, 40))
  player.wait(2s)
  expect player.app.game.counter.at(2) is not none and player.screen().contains(" 01 ")
}

test "when the last delegate has gone, the result stays up until Enter" {
  var player = Player(summit(1))
  player.skip_to_end()
  expect player.screen().contains("0 of 14 signatures")
  player.press(" 123")
  expect not player.session.has_quit()
  player.press("\r")
  expect player.session.has_quit()
}

type Columns = Int where 1 <= it <= 160
type Rows = Int where 1 <= it <= 60

test "every screen is light on dark, at any size and at any time" (
  seed: u32,
  seconds: u8,
  columns: Columns,
  rows: Rows,
) {
  set_time_limit(120s)
  var player = Player(summit(seed))
  player.skip(Int(seconds))

  // Most of the sizes that are drawn are too small, so each is tried as a margin too.
  for size in [(columns, rows), (79 + columns, 23 + rows)] {
    player.session.resize(size)
    for phase in Phase.all {
      player.app.phase = phase
      expect legibility.first_flaw(player.frame()) == none
    }
  }
}

test "the request for more room is light on dark, even where it's wrapped or cut short" {
  var player = Player(summit(1))
  player.session.resize(each((1, 1), (12, 3), (40, 10), (79, 24), (200, 23)))
  expect legibility.first_flaw(player.frame()) == none
}

test "whatever is pressed, the screen shows the game and nobody's coat goes missing" (
  seed: u32,
  difficulty: Difficulty,
  actions: List<Action>,
) {
  set_time_limit(120s)
  check_actions(Player(summit(seed, difficulty)), actions)
}

test "with any patience, the screen shows the game and nobody's coat goes missing" (
  seed: u32,
  difficulty: Difficulty,
  extra: ExtraPatience,
  actions: List<Action>,
) {
  set_time_limit(120s)
  chosen = summit(seed, difficulty, extra)
  if vetting.deal_or_refuse(chosen) is not none { check_actions(Player(chosen), actions) }
}

fn check_actions(take player: Player, actions: [Action]) {
  for action in actions {
    match action {
      :spin(push) => player.press(arrow_for(push))
      :grab => player.press(" ")
      :offer(place) => player.press("{place + 1}")
      :offer_to_all => player.press("123")
      :call(turn) => player.press("asdf"[turn..turn + 1])
      :idle(seconds) => player.skip(Int(seconds) % 20)
    }

    player.wait(150ms)
    frame = player.frame()
    expect legibility.first_flaw(frame) == none
    if player.app.phase is :playing { readout.check(frame.text(), player.app.game) }
    (rail, counter) = (player.app.game.rail, player.app.game.counter)
    expect rail.whereabouts.count(place => place == :handed_over) == counter.signatures()
    for delegate in counter.queue + [0, 1, 2].filter_map(place => counter.at(place)) {
      expect rail.whereabouts[hook_of(delegate.ticket, rail)] != :handed_over
    }
  }
}

test "the screen shows the game all evening, and closes only when the last delegate has gone" {
  set_time_limit(120s)
  var player = Player(summit(each(u32(1), u32(42))))
  while not player.app.game.counter.is_deserted() {
    readout.check(player.screen(), player.app.game)
    player.skip(seconds: 3)
  }

  expect player.screen().contains("Enter: print the treaty")
}

test "q quits from a window that's too small, as it says" {
  var player = Player(summit(1), each(Phase.all))
  player.session.resize(each((40, 10), (60, 20)))
  expect player.screen().contains("Enlarge") and not player.session.has_quit()
  player.press(each("q", "Q"))
  expect player.session.has_quit()
}

test "the closing card has the treaty's own title, tally and verdict" {
  var player = Player(summit(1))
  player.skip_to_end()
  counter = player.app.game.counter
  expect treaty.settled_count(counter) > 0
  page = treaty.document(counter, summit(1)).lines().map(line => "{line.trim()}")
  screen = player.screen()
  expect [3, 5, 7].map(row => readout.card_line(screen, row))
    == [page[1], page[page.size - 3], page[page.size - 2]]
}

test "two calls pass over the first two twice, and then they stand their ground" {
  var player = Player(summit(1815))
  player.wait_for_first_three()
  player.press("d")
  expect player.queue() == [
    "[a] Ennuy 40s ◑ Border",
    "[s] Outer Moot 50s nothing",
    "[d] Quibbland 60s ◐ Border CALLED",
    "[f] Grudgistan 45s ◑ Goose",
  ]

  player.skip_until_settled(:clocks)
  player.serve(1, 1)
  expect player.at(1) == "Quibbland 60s ◐ Border"
  expect player.queue() == [
    "[a] Ennuy 35s ◑ Border passed ×1",
    "[s] Outer Moot 45s nothing passed ×1",
    "[d] Grudgistan 45s ◑ Goose",
    "[f] Haggleburg 50s ◐ Goose",
  ]

  player.press("s")
  expect player.queue()[1] == "[s] Outer Moot 45s nothing CALLED passed ×1"
  player.press("d")
  player.serve(5, 2)
  expect player.at(2) == "Grudgistan 45s ◑ Goose"
  blocked: List<Text> = [
    "[a] Ennuy 30s ◑ Border passed ×2",
    "Outer Moot 40s nothing passed ×2",
    "Haggleburg 50s ◐ Goose",
    "Snubia 50s nothing",
  ]
  expect player.queue() == blocked
  player.press(each("s", "d", "f"))
  expect player.news() == "Ennuy will not be passed over a third time."
  expect player.queue() == blocked

  player.serve(18, 0)
  expect player.at(0) == "Ennuy 30s ◑ Border"
  player.press("s")
  expect player.news() == "Outer Moot will not be passed over a third time."
  expect player.treaty_so_far()
    .replace("\n", " ")
    .contains(
      "Still waiting when the shutter came down: Ennuy, Quibbland, Grudgistan, Outer Moot, "
        + "Haggleburg, Snubia, Lower Ulk, Costa Bravado, Vostrania, San Tedio, Pomerell.  "
        + "Called out of turn: Quibbland, Grudgistan.  ====="
    )
}

test "a later call replaces an earlier one, a cancels it, and a pause takes none" {
  var player = Player(summit(1815))
  player.wait_for_first_three()
  for (key, called) in [("f", "[f]"), ("s", "[s]"), ("s", "[s]"), ("a", ""), ("pdp", "")] {
    player.press(key)
    expect player.called().join(" ") == called
  }

  player.skip_until_settled(:clocks)
  player.serve(1, 1)
  expect player.at(1).starts_with("Ennuy 40s")
    and player.queue()[0].starts_with("[a] Outer Moot 50s")
  player.press("f")
  expect not player.treaty_so_far().contains("Called")
}

test "if two places are ready at once, the called delegate takes the left one" {
  var player = Player(summit(1815))
  player.wait_for_first_three()
  player.press("f")
  player.skip_until_settled(:clocks)
  player.spin_to(5)
  player.press(" ")
  player.spin_to(1)
  player.press("3 2")
  player.skip_to_newcomer(1)
  expect player.at(1).starts_with("Grudgistan 45s") and player.at(2).starts_with("Ennuy 35s")
  expect player.queue_head() == ["Outer Moot 45", "Quibbland 55", "Haggleburg 50"]
}

test "a call stands through a pause, and until somebody storms off" {
  var player = Player(summit(1815))
  player.wait_for_first_three()
  player.press("fpp")
  player.skip(seconds: 39)
  expect player.called() == ["[f]"] and player.at(1).starts_with("The Dithers 1s")
  player.skip_to_newcomer(1)
  expect player.at(1).starts_with("Grudgistan 45s") and player.called().is_empty()
  expect player.queue_head() == ["Ennuy 35", "Outer Moot 45", "Quibbland 55"]
}

test "the briefing, a pause and the reminder of keys explain calling and its price" {
  var player = Player(summit(1), each(:briefing, :paused, :playing))
  screen = player.screen()
  expect screen.contains("a s d f") and screen.contains("passed over")
  expect screen.contains("loses 5") and screen.contains("twice")
}

test "h switches between the two summits of a number, and the opening card says which" {
  var player = Player(summit(1815), :briefing)
  expect player.screen().contains("Chosen: ORDINARY summit 1815    h: switch to hard")
  player.press("h")
  expect player.screen().contains("Chosen: HARD summit 1815    h: switch to ordinary")
  expect player.app.game == Game.new(summit(1815, :hard))
  player.press("h")
  expect player.screen().contains("ORDINARY") and player.app.game == Game.new(summit(1815))
}

test "h does nothing once the cloakroom has opened" {
  var player = Player(summit(1815, each(Difficulty.all)), each(:playing, :paused, :closed))
  (game, screen) = (copy player.app.game, player.screen())
  player.press("h")
  expect player.app.game == game and player.screen() == screen and not screen.contains("h: switch")
}

test "the screen shows in play whether the summit is hard" {
  difficulty = each(Difficulty.all)
  var player = Player(summit(1815, difficulty))
  expect player.screen().contains("HARD SUMMIT") == (difficulty == :hard)
}

test "more patience shows on the card, at the counter and in the queue, but no bar grows past full" {
  var player = Player(summit(1815, :ordinary, 20), :briefing)
  expect player.screen().contains("Chosen: ORDINARY summit 1815, patience +20 s    h: switch")
  expect player.open() == ["Upper Ulk 90s", "The Dithers 60s", "Drizzlemark 90s"]
  expect [0, 1, 2].map(place => player.look_at(place).ticket) == ["No. 18", "No. 01", "No. 05"]
  expect [0, 1].map(place => player.look_at(place).bar.count("■")) == [14, 12]
  expect player.queue() == [
    "[a] Ennuy 60s ◑ Border",
    "[s] Outer Moot 70s nothing",
    "[d] Quibbland 80s ◐ Border",
    "[f] Grudgistan 65s ◑ Goose",
  ]
}

test "with more patience, talks take as long and the first walkout comes later" {
  (extra, walkout, heading) =
    each((20, 60, "  Summit No. 1815, patience +20 s\n"), (0, 40, "  Summit No. 1815\n"))
  var player = Player(summit(1815, :ordinary, extra), :briefing)
  player.press("\r")
  to_handshake = player.skip_until(counter => counter.is_settled(:clocks))
  to_walkout = to_handshake + player.skip_until(counter => not counter.departures.is_empty())
  expect to_handshake == 21 + 8 * 20 and to_walkout == 11 + walkout * 20
  expect player.news().starts_with("The Dithers storms off")
  expect player.treaty_so_far().contains(heading)
}

test "with more patience, a wrong coat and being passed over still cost 5 seconds" {
  var player = Player(summit(1815, :ordinary, 20), :briefing)
  _ = player.open()
  player.skip_until_settled(:clocks)
  expect player.at(0).starts_with("Upper Ulk 81s")
  player.press(" 1")
  expect player.at(0).starts_with("Upper Ulk 76s")
  player.press("d2")
  player.skip_to_newcomer(1)
  expect player.at(1) == "Quibbland 80s ◐ Border"
  expect player.queue()[..2]
    == ["[a] Ennuy 55s ◑ Border passed ×1", "[s] Outer Moot 65s nothing passed ×1"]
}

test "less patience shows in a hard summit, and on its treaty" {
  var player = Player(summit(1, :hard, -10), :briefing)
  expect player.screen().contains("Chosen: HARD summit 1, patience -10 s    h: switch")
  expect player.open() == ["Lower Ulk 60s", "Outer Moot 35s", "Ennuy 30s"]
  for turn, words in ["Quibbland 60s", "Upper Ulk 60s", "Costa Bravado 30s", "Vostrania 60s"] {
    expect player.queue()[turn].contains(words)
  }

  expect player.treaty_so_far().contains("  Hard Summit No. 1, patience -10 s\n")
}

test "a patience of 0 shows the same screens as ever" {
  var player = Player(summit(1815, :ordinary, 0), :briefing)
  var usual = Player(summit(1815), :briefing)
  usual.app.game = Game.new(summit(1815))  // as it is before it's vetted
  expect player.app.game == usual.app.game
  for keys in ["", "\r", "d", "p"] {
    player.tap([keys], 1s)
    usual.tap([keys], 1s)
    expect player.frame().runs() == usual.frame().runs()
      and not player.screen().contains("patience")
  }
}

test "the longest number and its patience fit on the opening card" {
  var player = Player(summit(4294967295, each(Difficulty.all), 25), :briefing)
  line = player.screen().lines()[21]
  expect line.starts_with("│ ") and line.ends_with(" │") and line.contains("patience +25 s")
}

test "someone with 5 seconds left in the queue stands their ground, and the news says why" {
  var player = Player(summit(10, :ordinary, -20), :briefing)
  _ = player.open()
  expect player.queue()[0].starts_with("[a] Vostrania 10s")
  player.press("s")
  player.skip_to_newcomer(2)
  queue = player.queue()
  expect queue[0].starts_with("[a] Vostrania 5s") and queue[0].ends_with("passed ×1")
  expect queue[1..].all(words => not words.starts_with("["))
  player.press(each("s", "d", "f"))
  expect player.news() == "Vostrania has too little patience to be passed over."
  expect player.queue() == queue
}

test "h keeps the patience" {
  (keys, chosen, arrivals) = each(
    ("h", "HARD", "Vostrania 45s, Snubia 55s, Haggleburg 55s"),
    ("hh", "ORDINARY", "Lower Ulk 25s, Costa Bravado 40s, Vostrania 55s"),
  )
  var player = Player(summit(42, :ordinary, -5), :briefing)
  player.press(keys)
  expect player.screen().contains("Chosen: {chosen} summit 42, patience -5 s")
  expect player.open().join(", ") == arrivals
}

test "h doesn't switch to a summit that can't be won with this patience, and the card says so" {
  (seed, difficulty) = each((u32(2), Difficulty.ordinary), (u32(1), Difficulty.hard))
  var player = Player(summit(seed, difficulty, -25), :briefing)
  game = copy player.app.game
  other = Game.new(summit(seed, difficulty.other())).counter.queue
  expect other.any(delegate => delegate.patience == 30 * 20 and delegate.concession is not none)
  expect not player.screen().contains("Can't switch")
  player.press(each("h", "hh"))
  expect player.app.game == game and legibility.first_flaw(player.frame()) == none
  expect readout.card_line(player.screen(), 20)
    == "Can't switch: no way was found to win the {difficulty.other().name} one with this patience."
  player.press("\rp")
  expect player.screen().contains("Paused") and not player.screen().contains("Can't switch")
}

test "what a delegate holds stays in its column when their seconds are a single digit" {
  var player = Player(summit(4293917745, :ordinary, -21), :briefing)
  player.tap(["\r", " "], 150ms)
  expect player.queue()[1] == "[s] Costa Bravado 9s  ◑ Navy"
  readout.check(player.screen(), player.app.game)
}

test "capitals switch the summit, call, cancel, pause and quit" {
  var player = Player(summit(1815), :briefing)
  player.press("H")
  expect player.screen().contains("Chosen: HARD summit 1815")
  player.press("H")
  expect player.screen().contains("Chosen: ORDINARY summit 1815")

  _ = player.open()
  player.press("F")
  expect player.queue()[3] == "[f] Grudgistan 45s ◑ Goose CALLED"
  player.press("A")
  expect player.called().is_empty()

  before = player.patience()
  player.tap(["P"], 1s)
  expect player.patience() == before
  player.tap(["P"], 1s)
  expect player.patience() == before.map(tick_count => tick_count - 20)

  player.press("Q")
  expect player.screen().contains("Paused") and not player.session.has_quit()
  player.press("Q")
  expect player.session.has_quit()
}

fn Player.outcome(self) -> (Phase, Difficulty, Turn, Bool) {
  (@app.phase, @app.game.summit.difficulty, @app.game.counter.called, @session.has_quit())
}

// A call is standing, so that there's one to cancel.
fn type_letter(edit player: Player, letter: Str, window: (Int, Int)) {
  player.app.game.call(1)
  player.session.resize(window)
  player.press(letter)
}

test "every capital does what its small letter does, on every screen" {
  set_time_limit(120s)
  (phase, size) = (each(Phase.all), each((80, 24), (60, 20)))
  for letter in "abcdefghijklmnopqrstuvwxyz".chars {
    var small = Player(summit(1815), phase), capital = Player(summit(1815), phase)
    type_letter(edit small, "{letter}", size)
    type_letter(edit capital, "{letter}".upper_ascii(), size)
    expect (letter, capital.outcome()) == (letter, small.outcome())
    expect capital.app.game == small.app.game and capital.screen() == small.screen()
  }
}

test "a call can be made at once, and one after half a second is in time for the second place" {
  (delay, place) = each((0ms, 0), (500ms, 1), (549ms, 1))
  var player = Player(summit(1815), :briefing)
  player.tap(["\r"], delay)
  player.tap(["f"], 1100ms)
  expect player.at(place).starts_with(if place == 0 { "Ennuy" } else { "Outer Moot" })
}

test "a summit that's won only by the moves for less patience has the patience that was chosen" {
  set_time_limit(120s)
  var player = Player(summit(123, :ordinary, -22), :briefing)
  expect player.open() == ["The Dithers 48s", "San Tedio 48s", "Haggleburg 18s"]
}

test "h switches to a summit whose win is borrowed, and doesn't search again when it's held" {
  set_time_limit(120s)
  var player = Player(summit(2346, :hard, -17), :briefing)
  player.press("h".repeat(each(1, 501)))
  expect player.screen().contains("Chosen: ORDINARY summit 2346, patience -17 s")
  expect player.open() == ["Vostrania 53s", "Drizzlemark 28s", "Snubia 28s"]
}

test "the closing card stays up through Space, 1, p and Esc, and one q ends the game" {
  var player = Player(summit(1815))
  player.skip_to_end()
  card = player.screen()
  expect card.contains("THE CLOAKROOM MEMORANDUM")
  expect card.contains("1 of 6 clauses settled, 0 of 14 signatures.")
  for key in [" ", "1", "p", escape] {
    player.tap([key], 1s)
    expect player.screen() == card and not player.session.has_quit()
  }

  player.press("q")
  expect player.session.has_quit()
}

test "Esc opens, pauses and goes on, ? only pauses, and Space goes on without taking a coat" {
  var player = Player(summit(1815), :briefing)
  for (key, is_paused) in [
    (escape, false),
    (escape, true),
    (escape, false),
    ("?", true),
    ("?", true),
    (" ", false),
  ] {
    player.press(key)
    expect player.screen().contains("Paused") == is_paused
    expect player.screen().contains("Your hands are empty") == not is_paused
  }
}

test "the opening card is centered in a larger window" {
  var player = Player(summit(1815), :briefing)
  player.session.resize((120, 40))
  expect readout.cells(player.screen(), 8, 20, 1) == "╭"
  expect readout.cells(player.screen(), 31, 99, 1) == "╯"
}
