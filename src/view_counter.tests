// The counter as a player sees it: the delegates, their talks, offering them coats, and the news.
import ./counter { Departure }
import ./helpers { summit }
import ./player { Player, right }
import ./readout

// Taps the keys, and returns the seconds that this cost at each place, beyond the time that it
// took.
fn Player.cost_of(edit self, keys: [Str], gap: Duration = 0s) -> List<F64> {
  before = @patience()
  @tap(keys, gap)
  after = @patience()
  tick_count = (gap * keys.size).ms() / 50
  [0, 1, 2].map(place => F64(before[place] - after[place] - tick_count) / 20.0)
}

// Waiting

test "the counter shows who is waiting, with what ticket and for how long" {
  var player = Player(summit(1))
  player.wait(2s)
  for place in 0..3 {
    delegate = player.app.game.counter.at(place) else panic("nobody is there")
    expect player.screen().contains(delegate.country.title)
    expect player.screen().contains("{delegate.ticket}")
    expect player.screen().contains("{delegate.patience.ceil_div(20)}s ■")
  }

  expect player.screen().contains("+7")
}

test "a delegate's face sours at 20, 10 and 5 seconds" {
  var player = Player(summit(1815), :briefing)
  player.tap(["\r"], 1s)
  for seconds in reverse 1..=40 {
    face = match seconds {
      21..=40 => "(•_•)"
      11..=20 => "(¬_¬)"
      6..=10 => "(ò_ó)"
      else => "(>_<)"
    }

    expect player.at(1).starts_with("The Dithers {seconds}s")
    expect player.look_at(1).face == face
    player.skip(seconds: 1)
  }
}

test "a second of the player's time costs a second of patience, whatever is being pressed" {
  var player = Player(summit(1))
  player.wait(2s)
  before = player.app.game.counter.at(0)?.patience else panic("nobody is there")
  player.tap(List.filled(100, each(right, " ", "1", "x")), 30ms)
  expect player.app.game.counter.at(0)?.patience == before - 3 * 20
}

// Talks

test "the first three delegates talk, and settle a clause if they're left alone" {
  var player = Player(summit(1)), seen = ""
  for _ in 0..20 {
    player.wait(1s)
    seen.add(player.screen())
  }

  clause = player.app.game.counter.drafts.keys()[0]
  expect seen.contains("◐ {clause.title}") and seen.contains("◑ {clause.title}")
  expect seen.contains("Small talk") and seen.contains("Settling the {clause.title} clause")
  expect seen.contains(clause.first) and player.screen().contains("✓ {clause.title}")
}

test "small talk is a remark, and then its reply" {
  (time, said) = each(
    (9500ms, [`"Did you try the salmon?"`, ""]),
    (11s, [`"Did you try the salmon?"`, `"I vetoed it."`]),
    (16s, [`"How is your president?"`, `"Which one?"`]),
  )
  var player = Player(summit(1815), :briefing)
  player.tap(["\r"], time)
  expect readout.bubble(player.screen()) == said.map(line => "{line}")
}

test "neighbors with nothing to pass on murmur, but not across an empty place" {
  var player = Player(summit(1815), :briefing)
  player.tap(["\r"], 20s)
  expect readout.bubble(player.screen()) is none
  for pair in 0..2 {
    expect readout.above(player.screen(), pair) == "( polite murmuring )"
  }

  player.wait(21s)
  expect player.news().starts_with("The Dithers storms off")
  expect not player.screen().contains("murmuring")
}

// Wrong coats

test "a digit offers the coat in hand at that place" {
  var player = Player(summit(1))
  player.wait(2s)
  place = each(0..3)
  delegate = player.app.game.counter.at(place) else panic("nobody is there")
  player.press(" {place + 1}")
  expect player.screen().contains("not my coat,\" says {delegate.country.title}")
}

test "a held digit is one wrong coat, and offering that coat again is free" {
  var player = Player(summit(1815))
  player.wait_for_first_three()
  player.press(" ")
  expect player.cost_of(List.filled(80, "1"), 25ms) == [5.0, 0.0, 0.0]
  expect player.at(0).starts_with("Upper Ulk") and player.screen().contains("In hand: No. 01")
  expect not player.app.game.counter.is_lost(:herring)

  player.wait(10s)
  expect not player.news().contains("not my coat")
  expect player.cost_of(["1"]) == [0.0, 0.0, 0.0]
  expect player.news() == `"That is not my coat," says Upper Ulk, icily.`

  expect player.cost_of(["3"]) == [0.0, 0.0, 5.0]
  expect player.cost_of(["p", "p", "1", "3", "1"]) == [0.0, 0.0, 0.0]
  player.press("2")
  expect player.app.game.counter.departures == [Departure { country: :the_dithers, mood: :content }]
}

test "hanging a coat back, or taking another, starts afresh" {
  var player = Player(summit(1815))
  player.wait_for_first_three()
  expect player.cost_of([" ", "1"]) == [5.0, 0.0, 0.0]
  expect player.cost_of([" ", " ", "1"]) == [5.0, 0.0, 0.0]
  player.spin_to(2)
  expect player.cost_of([" ", "1", "1"]) == [5.0, 0.0, 0.0]
  expect player.screen().contains("In hand: No. 02")
}

// The news

test "the news reports swaps, handshakes and walkouts as they happen" {
  var player = Player(summit(1))
  expect player.news() == ""
  expect player.skip_to_news() == "Outer Moot and Lower Ulk have swapped what they hold."
  expect player.skip_to_news() == "A handshake! The Apology clause is settled."
  expect player.skip_to_news()
    == "Outer Moot storms off with half of the Herring clause. It is lost!"
  expect player.skip_to_news() == "Lower Ulk storms off into the rain without a coat!"
}

test "the news says when a delegate who's served just goes home" {
  var player = Player(summit(1815))
  player.wait_for_first_three()
  player.skip_until_settled(:clocks)
  player.press(" 2")
  expect player.news() == "The Dithers buttons up and goes home."
}

test "the news says when a delegate who's served takes a half home" {
  var player = Player(summit(1))
  player.wait(2s)
  player.tap([right, right, right], 300ms)
  player.press(" 1")
  expect player.news() == "Outer Moot goes home with half of the Apology clause. It is lost!"
}

test "the news says when a wrong coat is the last straw" {
  var player = Player(summit(1))
  player.wait(2s)
  player.press(" 1 ".repeat(7))
  expect player.news() == `"That is not my coat," says Outer Moot, icily.`
  player.press(" 1")
  expect player.news() == "Outer Moot storms off with half of the Apology clause. It is lost!"
}
