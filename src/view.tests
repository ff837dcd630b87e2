// Moving between the cards and the game, the window's size, and Caps Lock. The view's other tests
// are in the view_*.tests files, by subject, and the helpers that they share are in player.tests.
import ./counter { Turn }
import ./helpers { summit }
import ./player { Player, escape, right }
import ./readout
import ./summits { Difficulty }
import ./treaty

fn Player.outcome(self) -> (Phase, Difficulty, Turn, Bool) {
  (@app.phase, @app.game.summit.difficulty, @app.game.counter.called, @session.has_quit())
}

// A call is standing, so that there's one to cancel.
fn type_letter(edit player: Player, letter: Str, window: (Int, Int)) {
  player.app.game.call(1)
  player.session.resize(window)
  player.press(letter)
}

// Opening and pausing

test "the clock doesn't start until the briefing is dismissed" {
  var player = Player(summit(1), :briefing)
  player.wait(2s)
  expect player.screen().contains("open the cloakroom") and player.app.game == Game.new(summit(1))
  player.press(each("\r", " "))
  player.wait(2s)
  expect player.app.game.counter.at(2) is not none and player.app.game.rail.carried() is none
}

test "a pause stops everything, and hides the rail" {
  var player = Player(summit(1))
  player.wait(2s)
  before = copy player.app.game
  player.press(each("p", "q", "?"))
  player.press("{right}1d")
  player.wait(2s)
  expect player.screen().contains("Paused") and not player.screen().contains(" 01 ")
  expect player.app.game == before and not player.session.has_quit()
  player.press("p")
  player.wait(1s)
  expect player.app.game != before
}

test "Esc opens, pauses and goes on, ? only pauses, and Space goes on without taking a coat" {
  var player = Player(summit(1815), :briefing)
  for (key, is_paused) in [
    (escape, false),
    (escape, true),
    (escape, false),
    ("?", true),
    ("?", true),
    (" ", false),
  ] {
    player.press(key)
    expect player.screen().contains("Paused") == is_paused
    expect player.screen().contains("Your hands are empty") == not is_paused
  }
}

// The closing card

test "when the last delegate has gone, the result stays up until Enter" {
  var player = Player(summit(1))
  player.skip_to_end()
  expect player.screen().contains("0 of 14 signatures")
  player.press(" 123")
  expect not player.session.has_quit()
  player.press("\r")
  expect player.session.has_quit()
}

test "the closing card stays up through Space, 1, p and Esc, and one q ends the game" {
  var player = Player(summit(1815))
  player.skip_to_end()
  card = player.screen()
  expect card.contains("THE CLOAKROOM MEMORANDUM")
  expect card.contains("1 of 6 clauses settled, 0 of 14 signatures.")
  for key in [" ", "1", "p", escape] {
    player.tap([key], 1s)
    expect player.screen() == card and not player.session.has_quit()
  }

  player.press("q")
  expect player.session.has_quit()
}

test "the closing card has the treaty's own title, tally and verdict" {
  var player = Player(summit(1))
  player.skip_to_end()
  counter = player.app.game.counter
  expect treaty.settled_count(counter) > 0
  page = treaty.document(counter, summit(1)).lines().map(line => "{line.trim()}")
  screen = player.screen()
  expect [3, 5, 7].map(row => readout.card_line(screen, row))
    == [page[1], page[page.size - 3], page[page.size - 2]]
}

// The window

test "the opening card is centered in a larger window" {
  var player = Player(summit(1815), :briefing)
  player.session.resize((120, 40))
  expect readout.cells(player.screen(), 8, 20, 1) == "╭"
  expect readout.cells(player.screen(), 31, 99, 1) == "╯"
}

test "the game waits while the window is too small" {
  var player = Player(summit(1))
  player.session.resize(each((79, 24), (80, 23)))
  expect player.screen().contains("Enlarge the window")
  player.wait(2s)
  expect player.app.game == Game.new(summit(1))
  player.session.resize((120, 40))
  player.wait(2s)
  expect player.app.game.counter.at(2) is not none and player.screen().contains(" 01 ")
}

test "q quits from a window that's too small, as it says" {
  var player = Player(summit(1), each(Phase.all))
  player.session.resize(each((40, 10), (60, 20)))
  expect player.screen().contains("Enlarge") and not player.session.has_quit()
  player.press(each("q", "Q"))
  expect player.session.has_quit()
}

// Caps Lock

test "capitals switch the summit, call, cancel, pause and quit" {
  var player = Player(summit(1815), :briefing)
  player.press("H")
  expect player.screen().contains("Chosen: HARD summit 1815")
  player.press("H")
  expect player.screen().contains("Chosen: ORDINARY summit 1815")

  _ = player.open()
  player.press("F")
  expect player.queue()[3] == "[f] Grudgistan 45s ◑ Goose CALLED"
  player.press("A")
  expect player.called().is_empty()

  before = player.patience()
  player.tap(["P"], 1s)
  expect player.patience() == before
  player.tap(["P"], 1s)
  expect player.patience() == before.map(tick_count => tick_count - 20)

  player.press("Q")
  expect player.screen().contains("Paused") and not player.session.has_quit()
  player.press("Q")
  expect player.session.has_quit()
}

test "every capital does what its small letter does, on every screen" {
  set_time_limit(120s)
  (phase, size) = (each(Phase.all), each((80, 24), (60, 20)))
  for letter in "abcdefghijklmnopqrstuvwxyz".chars {
    var small = Player(summit(1815), phase), capital = Player(summit(1815), phase)
    type_letter(edit small, "{letter}", size)
    type_letter(edit capital, "{letter}".upper_ascii(), size)
    expect (letter, capital.outcome()) == (letter, small.outcome())
    expect capital.app.game == small.app.game and capital.screen() == small.screen()
  }
}
