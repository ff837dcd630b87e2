// An imaginary attendant, who plays a summit through before it's offered to the player. This
// attendant is unhurried and never looks at the queue.
import ./counter { Counter, Pair, Place, place_count }
import ./ticks

const ticks_to_fetch = 5 * ticks.per_second

// Returns whether the attendant settles every clause and sends everybody home in their coat.
pub fn succeeds_with(opening: Counter) -> Bool {
  var counter = copy opening
  while not counter.is_deserted() {
    place = next_to_leave(counter) else {
      _ = counter.tick()
      continue
    }

    for _ in 0..ticks_to_fetch { _ = counter.tick() }
    while is_negotiating(counter, place) { _ = counter.tick() }
    if can_be_spared(counter, place) { _ = counter.send_home(place) }
  }

  counter.is_triumph()
}

// Chooses whose coat to fetch: the least patient of those who can go now or after their handshake.
pub fn next_to_leave(counter: Counter) -> Place? {
  places: List<Place> = List.filled_by(place_count, place => place)
  leaving = places.filter(place => can_be_spared(counter, place) or is_negotiating(counter, place))
  leaving.min_by(place => counter.at(place)?.patience else panic("they were just there"))
}

pub fn is_negotiating(counter: Counter, place: Place) -> Bool {
  counter.conversation() is some(:negotiation(pair, _)) and includes(pair, place)
}

// A delegate who holds nothing can go, unless a less patient neighbor is passing them something.
pub fn can_be_spared(counter: Counter, place: Place) -> Bool {
  delegate = counter.at(place) else return false
  if delegate.concession is not none { return false }
  some(:small_talk(pair)) = counter.conversation() else return true
  if not includes(pair, place) { return true }

  neighbor = counter.at(if place == pair { pair + 1 } else { pair })
  neighbor is some(other) and other.patience > delegate.patience
}

fn includes(pair: Pair, place: Place) -> Bool { place == pair or place == pair + 1 }
