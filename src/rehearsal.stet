// An imaginary attendant, who plays a summit through before it's offered to the player. This
// attendant is unhurried, and calls only to avoid a jam, which no ordinary summit has.
import ./counter { Counter, Pair, Place, place_count }
import ./jams
import ./ticks

const ticks_to_fetch = 5 * ticks.per_second

// Returns whether the attendant settles every clause and sends everybody home in their coat.
//
// Each action comes `ticks_to_react` after the look that decides it. So a fetch starts that late,
// and is still under way at the last look before serving.
pub fn succeeds_with(opening: Counter, ticks_to_react: Size = 0) -> Bool {
  var counter = copy opening
  while not counter.is_deserted() {
    if counter.has_anyone_stormed_off() { return false }

    place = next_to_leave(counter) else {
      _ = counter.tick()
      continue
    }

    run(edit counter, ticks_to_fetch)
    while is_negotiating(counter, place) { _ = counter.tick() }
    if not can_be_spared(counter, place) { continue }

    run(edit counter, ticks_to_react)
    _ = counter.send_home(place)

    // The first three have long stepped up, and the place stays vacant for a second.
    turn = jams.first_safe_turn(counter.queue) else continue
    run(edit counter, ticks_to_react)
    if counter.call(turn) is not none { return false }
  }

  counter.is_triumph()
}

fn run(edit counter: Counter, tick_count: Size) {
  for _ in 0..tick_count { _ = counter.tick() }
}

// Chooses whose coat to fetch: the least patient of those who can go now or after their handshake.
pub fn next_to_leave(counter: Counter) -> Place? {
  places: List<Place> = List.filled_by(place_count, place => place)
  leaving = places.filter(place => can_be_spared(counter, place) or is_negotiating(counter, place))
  leaving.min_by(place => counter.at(place)?.patience else panic("they were just there"))
}

pub fn is_negotiating(counter: Counter, place: Place) -> Bool {
  counter.conversation() is some(:negotiation(pair, _)) and includes(pair, place)
}

// A delegate who holds nothing can go, unless a less patient neighbor is passing them something.
pub fn can_be_spared(counter: Counter, place: Place) -> Bool {
  delegate = counter.at(place) else return false
  if delegate.concession is not none { return false }
  some(:small_talk(pair)) = counter.conversation() else return true
  if not includes(pair, place) { return true }

  neighbor = counter.at(if place == pair { pair + 1 } else { pair })
  neighbor is some(other) and other.patience > delegate.patience
}

fn includes(pair: Pair, place: Place) -> Bool { place == pair or place == pair + 1 }
