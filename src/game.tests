import codec
import sha256
import ./attendant { check_unhurried_win, fetch }
import ./clauses { Clause }
import ./counter { Delegate, Departure }
import ./helpers { Action, run, run_to_end, run_until, summit }
import ./summits { Difficulty, ExtraPatience }
import ./vetting

fn opened() -> Game {
  var game = Game.new(summit(1))
  run(edit game, 21)
  game
}

test "the right coat sends a delegate home content" {
  var game = opened()
  _ = fetch(edit game, 2)
  game.serve(2)
  expect game.counter.at(2) is none and game.rail.carried() is none
  expect game.counter.departures.map(departure => departure.mood) == [:content]
}

test "the wrong coat is refused, and stays in hand" {
  var game = opened()
  _ = fetch(edit game, 2)
  before = copy game
  game.serve(0)
  expect game.rail == before.rail and game.news is some(:offended(_))
  expect game.counter.at(0)?.patience == before.counter.at(0).map(was => was.patience - 100)
}

test "nothing comes of serving with empty hands, or serving an empty place" {
  var game = opened()
  game.serve(0)
  expect game == opened()

  var early = Game.new(summit(1))
  early.grab()
  before = copy early
  early.serve(0)
  expect early == before
}

// `paid` has those who have already been offered the coat that's in hand.
fn Game.check_offer(edit self, place: Place, edit paid: Set<Country>) {
  before = copy self
  @serve(place)
  was = before.counter.at(place) else return
  hook = before.rail.carried() else return
  if was.ticket.matches(hook, @rail.coats[hook]) { return }

  cost = if paid.has(was.country) { 0 } else { 5 * 20 }
  paid.add(was.country)
  expect (@counter.at(place)?.patience else 0) == max(was.patience - cost, 0)
  if cost == 0 { expect @counter == before.counter }
  if was.patience > cost { expect @news == :offended(was.country) }
}

test "while a coat stays in hand, it costs each delegate 5 seconds once, whatever else happens" (
  seed: u32,
  actions: List<Action>,
) {
  var game = Game.new(summit(seed)), paid = Set<Country>()
  run(edit game, 21)
  game.grab()
  for action in actions {
    in_hand = game.rail.carried()
    match action {
      :grab => game.grab()
      :spin(push) => game.spin(push)
      :offer(place) => game.check_offer(place, edit paid)
      :offer_to_all => for place in 0..3 { game.check_offer(place, edit paid) }
      :call(turn) => game.call(turn)
      :idle(seconds) => run(edit game, Int(seconds) % 40 * 20)
    }

    if game.rail.carried() != in_hand { paid = Set() }
  }
}

test "a newcomer pays for their own first offer, and a second is free even with seconds left" {
  var game = Game.new(summit(1815)), paid = Set<Country>()
  run(edit game, 21)
  game.grab()
  game.check_offer(0, edit paid)
  _ = run_until(edit game, now => now.counter.at(0)?.patience == 1)
  game.check_offer(0, edit paid)
  expect game.counter.at(0)?.country == :upper_ulk

  run(edit game, 22)
  for _ in 0..2 { game.check_offer(0, edit paid) }
  expect paid.size == 2
}

test "whoever storms off leaves their coat on its hook" {
  var game = Game.new(summit(1))
  run_to_end(edit game)
  expect game.rail == Game.new(summit(1)).rail
}

test "any ordinary summit can be won on the real rail, with two seconds to think about each coat" (
  seed: u32,
) {
  check_unhurried_win(Game.new(summit(seed)))
}

test "brisk service gets everybody home, and settles nothing" (seed: u32) {
  var game = Game.new(summit(seed)), place = 0
  while not game.counter.is_deserted() {
    if game.counter.at(place) is some(delegate) {
      _ = fetch(edit game, place)
      game.serve(place)
      expect game.counter.departures.last()
        == Departure { country: delegate.country, mood: :content }
    }

    game.tick()
    place = (place + 1) % 3
  }

  expect game.counter.departures.count(departure => departure.mood == :content) == 14
  expect game.counter.agenda.all(clause => game.counter.is_lost(clause))
}

// Returns a short hash of all that a summit's number decides.
fn fingerprint(seed: u32, difficulty: Difficulty = :ordinary) -> Text {
  game = Game.new(summit(seed, difficulty))
  var hash = sha256.Sha256.new()

  // The hashes are older than this field.
  queue = "{game.counter.queue}".replace(", times_passed: 0", "")
  hash.add("{game.rail.coats} {game.counter.agenda} {queue}")
  codec.hex(hash.digest()[..4])
}

test "each summit number deals the summit that it always has" {
  expect [1, 42, 1815, 4294967295].map(seed => fingerprint(u32(seed)))
    == ["7869bb47", "44248cc7", "6f2e0bcf", "fd43615c"]
}

test "each number deals the hard summit that it always has" {
  expect [1, 42, 1815, 4294967295].map(seed => fingerprint(u32(seed), :hard))
    == ["687f355f", "cc5d25b5", "3fee365b", "08c47b02"]
}

// Returns every order of stepping up with two or fewer out of turn, as positions in the dealt
// queue.
fn orders_with_two_calls() -> Set<List<Int>> {
  var orders = Set.of([List.filled_by(14, position => position)])
  for _ in 0..2 {
    for order in orders.keys() {
      for step in 0..14 {
        if not order[step..].is_sorted() { continue }
        for from in step + 1..min(step + 4, 14) {
          var changed = copy order
          changed.insert(step, changed.remove(from))
          orders.add(changed)
        }
      }
    }
  }

  orders
}

const cheap_orders = orders_with_two_calls().keys()

// Whether three halves ever have stepped up while their partners are all still in the queue.
fn comes_to_a_jam(counter: Counter, order: [Int]) -> Bool {
  var unpartnered = Set<Clause>()
  for position in order {
    half = counter.queue[position].concession else continue
    if unpartnered.has(half.clause) {
      _ = unpartnered.swap_remove(half.clause)
    } else {
      unpartnered.add(half.clause)
    }

    if unpartnered.size == 3 { return true }
  }

  false
}

fn check_hard_summit(seed: u32) {
  game = Game.new(summit(seed, :hard))
  expect cheap_orders.all(order => comes_to_a_jam(game.counter, order))
  check_unhurried_win(game)
}

test "hard summits 0 to 999 can be won by calling, and jam with two calls or fewer" {
  set_time_limit(120s)
  first = 50 * each(0..20)
  for seed in first..first + 50 { check_hard_summit(u32(seed)) }
}

test "any hard summit can be won by calling, and jams with two calls or fewer" (seed: u32) {
  set_time_limit(120s)
  check_hard_summit(seed)
}

test "extra patience changes every delegate's by the same amount, and nothing else" (
  seed: u32,
  difficulty: Difficulty,
  extra: ExtraPatience,
) {
  set_time_limit(120s)
  game = vetting.deal_or_refuse(summit(seed, difficulty, extra)) else {
    expect extra < 0
    return
  }

  restored = game.counter.queue.map(now => Delegate { ..now, patience: now.patience - 20 * extra })
  expect game.summit == summit(seed, difficulty, extra)
    and game.counter == Counter.new(game.counter.queue)
  expect Game { ..game, summit: summit(seed, difficulty), counter: Counter.new(restored) }
    == Game.new(summit(seed, difficulty))
}
