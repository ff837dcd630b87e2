// Reads an 80 by 24 screen as a player would, and compares it with the game behind it. The columns
// of the queue, the counter and the rail are known only here.
import ./counter { Counter, Delegate, Pair, Place }
import ./game { Game }

// Returns what's in some columns of a row, without the spaces around it.
pub fn cells(screen: Str, row: Size, from: Size, width: Size) -> Text {
  line = screen.lines()[row].pad_end(400).char_list()
  line[from..from + width].map(char => "{char}").join("").trim()
}

// Returns all that's said about each delegate in the queue, as one line of words.
pub fn queue(screen: Str) -> List<Text> {
  turns = List.filled_by(4, turn => {
    lines = [1, 2, 3].map(row => cells(screen, row, 7 + 18 * turn, if row == 2 { 15 } else { 18 }))
    "{lines.join(" ").trim()}"
  })

  turns.filter(words => not words.is_empty())
}

// All that's said about a delegate is by the digit that serves them.
pub data ShownPlace {
  digit: Text,
  face: Text,
  country: Text,
  holding: Text,
  seconds: Text,
  bar: Text,
  ticket: Text,
}

pub fn at(screen: Str, place: Place) -> ShownPlace {
  left = 2 + 26 * place
  ShownPlace {
    digit: cells(screen, 11, left + 1, 3),
    face: cells(screen, 9, left, 5),
    country: cells(screen, 8, left + 7, 19),
    holding: cells(screen, 9, left + 7, 19),
    seconds: cells(screen, 10, left + 7, 3),
    bar: cells(screen, 10, left + 11, 15),  // with the gap before the next place
    ticket: cells(screen, 11, left + 4, 22).replace("▀", "").trim(),
  }
}

pub data ShownHook { number: Text, looks: Text }

// Reads the hook that's this many to the right of the pointer, while the rail is still.
pub fn hook_at(screen: Str, offset: Int) -> ShownHook {
  left = 37 + 9 * offset
  ShownHook {
    number: cells(screen, 14, left + 1, 4),
    looks: "{cells(screen, 19, left, 6)} {cells(screen, 20, left, 6)}".trim(),
  }
}

pub fn news(screen: Str) -> Text { cells(screen, 12, 0, 80) }

// Returns the two lines inside the speech bubble, or none if there's no bubble.
pub fn bubble(screen: Str) -> List<Text>? {
  if screen.lines()[4].is_blank() { return none }
  [5, 6].map(row => "{cells(screen, row, 0, 80).replace("│", "").trim()}")
}

// Returns what's over these neighbors, between their faces.
pub fn above(screen: Str, pair: Pair) -> Text { cells(screen, 6, 4 + 26 * pair, 26) }

// Returns a row of a card, without its border.
pub fn card_line(screen: Str, row: Size) -> Text { cells(screen, row, 1, 78) }

fn holding(counter: Counter, delegate: Delegate) -> Text {
  held = delegate.concession else return "nothing"
  mark = if counter.is_lost(held.clause) { "✗" } else if held.half == :first { "◐" } else { "◑" }
  "{mark} {held.clause.title}"
}

fn seconds_left(delegate: Delegate) -> Text { "{delegate.patience.ceil_div(20)}s" }

fn check_agenda(screen: Str, counter: Counter) {
  for index, clause in counter.agenda {
    mark = if counter.is_settled(clause) {
      "✓"
    } else if counter.is_lost(clause) {
      "✗"
    } else {
      "○"
    }

    expect cells(screen, 0, 9 + 12 * index, 11) == "{mark} {clause.title}"
  }
}

fn check_queue(screen: Str, counter: Counter) {
  var expected = List<Text>(), is_blocked = false
  for turn, delegate in counter.queue.first_items(4) {
    var words = if is_blocked { "" } else { "[{"asdf"[turn..turn + 1]}] " }
    seconds = seconds_left(delegate).pad_end(3)
    words.add("{delegate.country.title} {seconds} {holding(counter, delegate)}")
    if turn > 0 and counter.called == turn { words.add(" CALLED") }
    if delegate.times_passed > 0 { words.add(" passed ×{delegate.times_passed}") }
    if delegate.times_passed == 2 or delegate.patience <= 5 * 20 { is_blocked = true }
    expected.push(words)
  }

  if counter.queue.is_empty() {
    expect cells(screen, 1, 0, 80) == "Nobody is left in the queue."
  } else {
    expect queue(screen) == expected
  }

  expect cells(screen, 2, 76, 4)
    == if counter.queue.size > 4 { "+{counter.queue.size - 4}" } else { "" }
}

fn check_places(screen: Str, counter: Counter) {
  for place in 0..3 {
    shown = at(screen, place)
    expect shown.digit == "{place + 1}"
    words = [shown.country, shown.holding, shown.seconds, shown.ticket]
    if counter.at(place) is some(delegate) {
      expect words == [
        "{delegate.country.title}",
        holding(counter, delegate),
        seconds_left(delegate),
        "{delegate.ticket}",
      ]

      // A cell is 5 seconds.
      filled = min(delegate.patience.ceil_div(100), 14)
      expect shown.bar == "■".repeat(filled) + "·".repeat(14 - filled)
    } else {
      expect words.all(text => text.is_empty())
    }
  }
}

// The bubble has a tail over the face of each delegate who's talking, and says what about.
fn check_bubble(screen: Str, counter: Counter) {
  speakers = [0, 1, 2].filter(place => cells(screen, 7, 4 + 26 * place, 1) == "┬")
  heading = screen.lines()[4]
  match counter.conversation() {
    some(:negotiation(pair, clause)) => {
      expect speakers == [pair, pair + 1] and heading.contains("Settling the {clause.title} clause")
    }
    some(:small_talk(pair)) => {
      expect speakers == [pair, pair + 1] and heading.contains("Small talk")
    }
    none => { expect speakers.is_empty() and heading.is_blank() }
  }
}

fn check_rail(screen: Str, game: Game) {
  in_hand = if game.rail.carried() is some(hook) {
    "In hand: No. {(hook + 1).zero_pad(2)} {game.rail.coats[hook]}"
  } else {
    "Your hands are empty"
  }

  expect cells(screen, 21, 0, 40)
    == if game.summit.difficulty == :hard { "HARD SUMMIT" } else { "" }
  expect cells(screen, 21, 40, 1) == "▲" and cells(screen, 21, 41, 39) == in_hand
  if not game.motor.is_still() { return }

  for offset in -4..=4 {
    hook = (game.motor.hook() + offset).floor_mod(36)
    shown = hook_at(screen, offset)
    expect shown.number == (hook + 1).zero_pad(2)
    expect shown.looks
      == if game.rail.whereabouts[hook] == :on_hook { "{game.rail.coats[hook]}" } else { "" }
  }
}

pub fn check(screen: Str, game: Game) {
  check_agenda(screen, game.counter)
  check_queue(screen, game.counter)
  check_places(screen, game.counter)
  check_bubble(screen, game.counter)
  check_rail(screen, game)
}
