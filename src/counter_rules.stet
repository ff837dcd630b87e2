// What the counter's claims mean. Most of these compare it before and after one change, and none
// calls the code that chooses or runs a conversation.
part of counter

spec fn holds_half(occupancy: Occupancy, clause: Clause, half: clauses.Half) -> Bool {
  occupancy is :taken(delegate)
    and delegate.patience > 0
    and delegate.concession == Concession { clause, half }
}

// These neighbors are patient, and have both halves of the clause between them.
spec fn can_negotiate(counter: Counter, pair: Pair, clause: Clause) -> Bool {
  (left, right) = (counter.places[pair], counter.places[pair + 1])
  (holds_half(left, clause, :first) and holds_half(right, clause, :second))
    or (holds_half(left, clause, :second) and holds_half(right, clause, :first))
}

spec fn is_on_the_table(counter: Counter, clause: Clause) -> Bool {
  can_negotiate(counter, 0, clause) or can_negotiate(counter, 1, clause)
}

// Small talk is counted a tick at a time, and only while the same two people stay.
spec fn counts_small_talk_fairly(before: Counter, after: Counter, pair: Pair) -> Bool {
  after.small_talk[pair] == 0
    or (stays(before, after, pair)
      and stays(before, after, pair + 1)
      and after.small_talk[pair] - before.small_talk[pair] is 0 | 1)
}

spec fn stays(before: Counter, after: Counter, place: Place) -> Bool {
  before.places[place] is :taken(was)
    and after.places[place] is :taken(now)
    and now.country == was.country
    and now.ticket == was.ticket
}

// Whatever the delegate at this place holds after a change, there's a fair reason for it.
spec fn holds_fairly(before: Counter, after: Counter, place: Place) -> Bool {
  :taken(now) = after.places[place] else return true
  :taken(was) = before.places[place] else return before.queue.has(now)
  stays(before, after, place)
    and (now.concession == was.concession
      or (now.concession is none
        and was.concession is some(spent)
        and after.is_settled(spent.clause))
      or (place > 0 and is_passed(before, after, place - 1, place - 1, now.concession))
      or (place < 2 and is_passed(before, after, place, place + 1, now.concession)))
}

// This pair's small talk has just had its last tick, and the concession is the one that the giver
// held. If that was the giver's last tick of patience too, the count has already been reset.
spec fn is_passed(
  before: Counter,
  after: Counter,
  pair: Pair,
  giver: Place,
  concession: Concession?,
) -> Bool {
  before.small_talk[pair] == ticks_to_swap - 1
    and before.places[giver] is :taken(neighbor)
    and neighbor.concession == concession
    and (after.small_talk[pair] == ticks_to_swap or neighbor.patience == 1)
}

spec fn copies_of(counter: Counter, concession: Concession) -> Int {
  counter.queue.count(delegate => delegate.concession == concession)
    + copies_at(counter.places[0], concession)
    + copies_at(counter.places[1], concession)
    + copies_at(counter.places[2], concession)
}

spec fn copies_at(occupancy: Occupancy, concession: Concession) -> Int {
  if occupancy is :taken(delegate) and delegate.concession == concession { 1 } else { 0 }
}

// The delegate at this place has this much less patience, and has left only if that was all of it.
spec fn loses_patience(before: Counter, after: Counter, place: Place, amount: Int) -> Bool {
  :taken(was) = before.places[place] else return true
  if after.places[place] is :taken(now) {
    now.patience == was.patience - amount
  } else {
    was.patience <= amount
  }
}
