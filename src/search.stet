// Looks for a way to win a summit in full. Unlike the rehearsal's attendant, this one knows the
// summit by heart: they call whoever suits them, and fetch a coat before its owner has stepped up.
import ./coats { Hook, hook_count }
import ./counter {
  Counter, Delegate, Occupancy, Place, Turn, place_count, ticks_to_swap, turn_count,
}
import ./jams
import ./rail { Rail, Ticket }
import ./ticks

// Nearly every win is found far sooner. Ruling one out can take much longer than anyone would wait.
const max_positions = 100_000

// Nobody could read the queue and call any sooner after the cloakroom opens.
const ticks_before_calls = ticks.per_second / 2

pub type Move = serve(Place) | call(Turn) | wait(tick_count: Size)

// An evening in progress. The attendant set off from `hook` for the next coat `ticks_away` ago.
type Play { counter: Counter, ticks_open: Size = 0, hook: Hook = 0, ticks_away: Size = 0 }

// Returns moves that settle every clause and send everybody home in their coat. None means that no
// such moves were found, and not that there can't be any.
pub fn find_win(opening: Counter, rail: Rail) -> List<Move>? {
  claim if result is some(moves) { is_won_by(opening, rail, moves) }

  var search = Search { rail }
  if not search.wins_from(Play { counter: opening }) { return none }
  if not is_won_by(opening, rail, search.moves) { panic("the search's moves don't win") }
  search.moves
}

spec fn ticks_taken(moves: [Move]) -> Int {
  moves.sum(move => if move is :wait(tick_count) { tick_count } else { 0 })
}

// Plays the moves through, and allows no coat to be handed over before it could have been fetched.
pub fn is_won_by(opening: Counter, rail: Rail, moves: [Move]) -> Bool {
  // A win never asks for a call before the player has had half a second to see the queue.
  claim every i in 0..moves.size {
    if result and moves[i] is :call(_) { ticks_taken(moves[..i]) >= ticks.per_second / 2 }
  }

  var play = Play { counter: opening }
  for done, move in moves {
    invariant play.ticks_open == ticks_taken(moves[..done])

    if not play.make(move, rail) { return false }
  }

  play.counter.is_triumph()
}

// Returns whether the move was possible.
fn Play.make(edit self, move: Move, rail: Rail) -> Bool {
  match move {
    :serve(place) => {
      delegate = @counter.at(place) else return false
      if @ticks_to_coat(delegate, rail) > 0 { return false }
      _ = @counter.send_home(place)
      @hook = hook_for(delegate.ticket, rail)
      @ticks_away = 0
    }
    :call(turn) => return @can_call() and @counter.call(turn) is none
    :wait(tick_count) => for _ in 0..tick_count { _ = @tick() }
  }

  true
}

fn Play.can_call(self) -> Bool { @ticks_open >= ticks_before_calls }

// Returns whether anything came of it.
fn Play.tick(edit self) -> Bool {
  @ticks_open += 1
  @ticks_away += 1
  not @counter.tick().is_empty()
}

// A coat takes a second, and a tenth for each hook. The real rail allows that at four keys a
// second.
fn Play.ticks_to_coat(self, delegate: Delegate, rail: Rail) -> Int {
  gap = (hook_for(delegate.ticket, rail) - @hook).abs()
  ticks.per_second + min(gap, hook_count - gap) * ticks.per_second / 10 - @ticks_away
}

fn hook_for(ticket: Ticket, rail: Rail) -> Hook {
  for hook, coat in rail.coats {
    if ticket.matches(hook, coat) { return hook }
  }

  panic("every ticket matches a coat")
}

// What the rest of an evening depends on. Calls never reach past the fourth in the queue, so only
// the first three can differ from the queue as it was dealt.
data Position {
  queue_size: Size,
  queue_head: List<Delegate>,
  places: [Occupancy; place_count],
  small_talk: [Size; place_count - 1],
  progress: Int,
  hook: Hook,
  ticks_away: Size,
}

fn Play.position(self) -> Position {
  Position {
    queue_size: @counter.queue.size,
    queue_head: @counter.queue.first_items(turn_count - 1),
    places: @counter.places,
    small_talk: @counter.small_talk,
    progress: @counter.agenda.sum(clause => @counter.progress(clause)),
    hook: @hook,
    ticks_away: @ticks_away,
  }
}

// Somebody has stormed off, or is sure to before they can be rid of their half.
fn is_hopeless(counter: Counter) -> Bool {
  counter.has_anyone_stormed_off()
    or counter.queue.any(
      delegate => delegate.concession is not none and delegate.patience <= ticks_to_swap
    )
}

type Search { rail: Rail, moves: List<Move> = [], seen: Set<Position> = Set() }

// Tries serving each of those who hold nothing, the least patient first, and then waiting. If one
// of those leads to a win, its moves are left on the end of `moves`.
fn Search.wins_from(edit self, take play: Play) -> Bool {
  if is_hopeless(play.counter) or @seen.size == max_positions { return false }
  if play.counter.is_deserted() { return play.counter.is_triumph() }
  position = play.position()
  if @seen.has(position) { return false }
  @seen.add(position)

  var ticks_to_next_coat = Int.max_value()
  places: List<Place> = List.filled_by(place_count, place => place)
  for place in places.sorted_by(place => play.counter.at(place)?.patience else 0) {
    delegate = play.counter.at(place) else continue
    if delegate.concession is not none { continue }

    ticks_to_coat = play.ticks_to_coat(delegate, @rail)
    if ticks_to_coat > 0 {
      ticks_to_next_coat = min(ticks_to_next_coat, ticks_to_coat)
    } else if @wins_after(play, [:serve(place)]) {
      return true
    }
  }

  if not is_stepping_up(play.counter) { return @wins_by_waiting(play, ticks_to_next_coat) }
  if not play.can_call() { return @wins_after(play, [:wait(1)]) }
  for turn in 0..min(turn_count, play.counter.queue.size) {
    if jams.would_jam(play.counter.queue, turn) { continue }
    if @wins_after(play, [:call(turn), :wait(1)]) { return true }
  }

  false
}

fn Search.wins_after(edit self, take play: Play, moves: [Move]) -> Bool {
  moves.all(move => play.make(move, @rail)) and @wins_having_made(play, moves)
}

// Waits until there's something new to decide.
fn Search.wins_by_waiting(edit self, take play: Play, max_ticks: Int) -> Bool {
  var waited = 1
  while not play.tick() and waited < max_ticks and not is_stepping_up(play.counter) { waited += 1 }
  @wins_having_made(play, [:wait(waited)])
}

fn Search.wins_having_made(edit self, take play: Play, moves: [Move]) -> Bool {
  @moves.extend(moves)
  if @wins_from(play) { return true }
  @moves.truncate(@moves.size - moves.size)
  false
}

// Whether somebody steps up on the next tick, which is the last moment to call.
fn is_stepping_up(counter: Counter) -> Bool {
  not counter.queue.is_empty() and counter.places.has(:vacant(0))
}
