// Reads an 80 by 24 screen as a player would, and compares it with the game behind it.
import ./counter { Counter, Delegate }
import ./game { Game }

// Returns what's in some columns of a row, without the spaces around it.
pub fn cells(screen: Str, row: Size, from: Size, width: Size) -> Text {
  line = screen.lines()[row].pad_end(400).char_list()
  line[from..from + width].map(char => "{char}").join("").trim()
}

fn holding(counter: Counter, delegate: Delegate) -> Text {
  held = delegate.concession else return "nothing"
  mark = if counter.is_lost(held.clause) { "✗" } else if held.half == :first { "◐" } else { "◑" }
  "{mark} {held.clause.title}"
}

fn seconds_left(delegate: Delegate) -> Text { "{delegate.patience.ceil_div(20)}s" }

fn check_agenda(screen: Str, counter: Counter) {
  for index, clause in counter.agenda {
    mark = if counter.is_settled(clause) {
      "✓"
    } else if counter.is_lost(clause) {
      "✗"
    } else {
      "○"
    }

    expect cells(screen, 0, 9 + 12 * index, 11) == "{mark} {clause.title}"
  }
}

// Returns all that's said about each delegate in the queue, as one line of words.
pub fn queue(screen: Str) -> List<Text> {
  turns = List.filled_by(4, turn => {
    lines = [1, 2, 3].map(row => cells(screen, row, 7 + 18 * turn, if row == 2 { 15 } else { 18 }))
    "{lines.join(" ").trim()}"
  })

  turns.filter(words => not words.is_empty())
}

fn check_queue(screen: Str, counter: Counter) {
  var expected = List<Text>(), is_blocked = false
  for turn, delegate in counter.queue.first_items(4) {
    var words = if is_blocked { "" } else { "[{"asdf"[turn..turn + 1]}] " }
    seconds = seconds_left(delegate).pad_end(3)
    words.add("{delegate.country.title} {seconds} {holding(counter, delegate)}")
    if turn > 0 and counter.called == turn { words.add(" CALLED") }
    if delegate.times_passed > 0 { words.add(" passed ×{delegate.times_passed}") }
    if delegate.times_passed == 2 or delegate.patience <= 5 * 20 { is_blocked = true }
    expected.push(words)
  }

  if counter.queue.is_empty() {
    expect cells(screen, 1, 0, 80) == "Nobody is left in the queue."
  } else {
    expect queue(screen) == expected
  }

  expect cells(screen, 2, 76, 4)
    == if counter.queue.size > 4 { "+{counter.queue.size - 4}" } else { "" }
}

// All that's said about a delegate is by the digit that serves them.
fn check_places(screen: Str, counter: Counter) {
  for place in 0..3 {
    left = 2 + 26 * place
    expect cells(screen, 11, left + 1, 3) == "{place + 1}"
    shown = [
      cells(screen, 8, left + 7, 19),
      cells(screen, 9, left + 7, 19),
      cells(screen, 10, left + 7, 3),
      cells(screen, 11, left + 4, 22).replace("▀", "").trim(),
    ]
    if counter.at(place) is some(delegate) {
      expect shown == [
        "{delegate.country.title}",
        holding(counter, delegate),
        seconds_left(delegate),
        "{delegate.ticket}",
      ]

      // A cell is 5 seconds, and the last column is the gap before the next place.
      filled = min(delegate.patience.ceil_div(100), 14)
      expect cells(screen, 10, left + 11, 15) == "■".repeat(filled) + "·".repeat(14 - filled)
    } else {
      expect shown.all(text => text.is_empty())
    }
  }
}

// The bubble has a tail over the face of each delegate who's talking, and says what about.
fn check_bubble(screen: Str, counter: Counter) {
  speakers = [0, 1, 2].filter(place => cells(screen, 7, 4 + 26 * place, 1) == "┬")
  heading = screen.lines()[4]
  match counter.conversation() {
    some(:negotiation(pair, clause)) => {
      expect speakers == [pair, pair + 1] and heading.contains("Settling the {clause.title} clause")
    }
    some(:small_talk(pair)) => {
      expect speakers == [pair, pair + 1] and heading.contains("Small talk")
    }
    none => { expect speakers.is_empty() and heading.is_blank() }
  }
}

fn check_rail(screen: Str, game: Game) {
  in_hand = if game.rail.carried() is some(hook) {
    "In hand: No. {(hook + 1).zero_pad(2)} {game.rail.coats[hook]}"
  } else {
    "Your hands are empty"
  }

  expect cells(screen, 21, 0, 40)
    == if game.summit.difficulty == :hard { "HARD SUMMIT" } else { "" }
  expect cells(screen, 21, 40, 1) == "▲" and cells(screen, 21, 41, 39) == in_hand
  if not game.motor.is_still() { return }

  for offset in -4..=4 {
    hook = (game.motor.hook() + offset).floor_mod(36)
    left = 37 + 9 * offset
    expect cells(screen, 14, left + 1, 4) == (hook + 1).zero_pad(2)
    expect "{cells(screen, 19, left, 6)} {cells(screen, 20, left, 6)}"
      == if game.rail.whereabouts[hook] == :on_hook { "{game.rail.coats[hook]}" } else { " " }
  }
}

pub fn check(screen: Str, game: Game) {
  check_agenda(screen, game.counter)
  check_queue(screen, game.counter)
  check_places(screen, game.counter)
  check_bubble(screen, game.counter)
  check_rail(screen, game)
}
