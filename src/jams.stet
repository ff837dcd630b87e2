// Three halves whose partners are all still in the queue jam the counter, since nobody can leave
// without losing a clause. That depends only on the order of stepping up, and not on any timing.
part jams_rules

import ./clauses { Clause }
import ./counter { Counter, Delegate, Place, Turn, place_count, turn_count }

// Whether everyone who has left this queue, taken together, would jam the counter.
fn is_jammed(queue: [Delegate]) -> Bool {
  claim result == (split_count(holdings(queue)) >= 3)

  var halves = [0; Clause.all.size]
  for turn, delegate in queue {
    invariant every clause: Clause {
      halves[Int(clause)] == holdings(queue[..turn]).count_of(clause)
    }

    if delegate.concession is some(half) { halves[Int(half.clause)] += 1 }
  }

  Clause.all.count(clause => halves[Int(clause)] == 1) >= place_count
}

fn without(queue: [Delegate], turn: Turn) -> List<Delegate> { queue[..turn] + queue[turn + 1..] }

// Whether every order of stepping up comes to a jam, if no more than this many are out of turn.
pub fn is_certain(queue: [Delegate], calls: Size) -> Bool {
  claim if result { is_doomed(holdings(queue), calls) }

  if is_jammed(queue) { return true }
  if queue.is_empty() { return false }

  for turn in 1..min(turn_count, queue.size) {
    if calls > 0 and not is_certain(without(queue, turn), calls - 1) { return false }
  }

  is_certain(queue[1..], calls)
}

// Whether there's a jam once the delegate at this turn has stepped up.
pub fn would_jam(queue: [Delegate], turn: Turn) -> Bool { is_jammed(without(queue, turn)) }

// Returns the nearest to the front who can step up without causing a jam.
pub fn first_safe_turn(queue: [Delegate]) -> Turn? {
  for turn in 0..min(turn_count, queue.size) {
    if not would_jam(queue, turn) { return turn }
  }

  none
}

// Whether always calling that delegate, once the counter is full, gets the whole queue through.
// True isn't a promise, since this doesn't allow for anyone standing their ground. And if it's
// false, other calls may still avoid a jam.
pub fn may_clear_by_nearest_calls(queue: [Delegate]) -> Bool {
  var waiting = copy queue[min(place_count, queue.size)..]
  while not is_jammed(waiting) {
    turn = first_safe_turn(waiting) else return waiting.is_empty()
    waiting.remove(turn)
  }

  false
}
