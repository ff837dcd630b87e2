// What the counter's claims mean. Most of these compare it before and after one change, and none
// calls the code that chooses or runs a conversation.
part of counter

spec fn holds_half(occupancy: Occupancy, clause: Clause, half: clauses.Half) -> Bool {
  occupancy is :taken(delegate)
    and delegate.patience > 0
    and delegate.concession == Concession { clause, half }
}

// These neighbors are patient, and have both halves of the clause between them.
spec fn can_negotiate(counter: Counter, pair: Pair, clause: Clause) -> Bool {
  (left, right) = (counter.places[pair], counter.places[pair + 1])
  (holds_half(left, clause, :first) and holds_half(right, clause, :second))
    or (holds_half(left, clause, :second) and holds_half(right, clause, :first))
}

spec fn is_on_the_table(counter: Counter, clause: Clause) -> Bool {
  can_negotiate(counter, 0, clause) or can_negotiate(counter, 1, clause)
}

spec fn is_held_by(counter: Counter, clause: Clause, half: clauses.Half, country: Country) -> Bool {
  any place: Place {
    counter.places[place] is :taken(delegate)
      and delegate.country == country
      and delegate.concession == Concession { clause, half }
  }
}

// A draft changes only as it advances, and then names the countries that held each half.
spec fn is_drafted_fairly(before: Counter, after: Counter, clause: Clause) -> Bool {
  after.drafts.get(clause) == before.drafts.get(clause)
    or (after.drafts.get(clause) is some(draft)
      and draft.progress == before.progress(clause) + 1
      and is_held_by(before, clause, :first, draft.first)
      and is_held_by(before, clause, :second, draft.second))
}

// Small talk is counted a tick at a time, and only while the same two people stay.
spec fn counts_small_talk_fairly(before: Counter, after: Counter, pair: Pair) -> Bool {
  after.small_talk[pair] == 0
    or (stays(before, after, pair)
      and stays(before, after, pair + 1)
      and after.small_talk[pair] - before.small_talk[pair] is 0 | 1)
}

spec fn stays(before: Counter, after: Counter, place: Place) -> Bool {
  before.places[place] is :taken(was)
    and after.places[place] is :taken(now)
    and now.country == was.country
    and now.ticket == was.ticket
}

// Whatever the delegate at this place holds after a change, there's a fair reason for it.
spec fn holds_fairly(before: Counter, after: Counter, place: Place) -> Bool {
  :taken(now) = after.places[place] else return true
  :taken(was) = before.places[place]
    else return any n in 0..place_count { is_in_line(before, n, now) }
  stays(before, after, place)
    and (now.concession == was.concession
      or (now.concession is none
        and was.concession is some(spent)
        and after.is_settled(spent.clause))
      or (place > 0 and is_passed(before, after, place - 1, place - 1, now.concession))
      or (place < 2 and is_passed(before, after, place, place + 1, now.concession)))
}

// This pair's small talk has just had its last tick, and the concession is the one that the giver
// held. If that was the giver's last tick of patience too, the count has already been reset.
spec fn is_passed(
  before: Counter,
  after: Counter,
  pair: Pair,
  giver: Place,
  concession: Concession?,
) -> Bool {
  before.small_talk[pair] == ticks_to_swap - 1
    and before.places[giver] is :taken(neighbor)
    and neighbor.concession == concession
    and (after.small_talk[pair] == ticks_to_swap or neighbor.patience == 1)
}

spec fn copies_of(counter: Counter, concession: Concession) -> Int {
  counter.queue.count(delegate => delegate.concession == concession)
    + copies_at(counter.places[0], concession)
    + copies_at(counter.places[1], concession)
    + copies_at(counter.places[2], concession)
}

spec fn copies_at(occupancy: Occupancy, concession: Concession) -> Int {
  if occupancy is :taken(delegate) and delegate.concession == concession { 1 } else { 0 }
}

spec fn has_both_halves(counter: Counter, clause: Clause) -> Bool {
  copies_of(counter, Concession { clause, half: :first }) > 0
    and copies_of(counter, Concession { clause, half: :second }) > 0
}

// The delegate at this place has this much less patience, and has left only if that was all of it.
spec fn loses_patience(before: Counter, after: Counter, place: Place, amount: Int) -> Bool {
  :taken(was) = before.places[place] else return true
  if after.places[place] is :taken(now) {
    now.patience == was.patience - amount
  } else {
    was.patience <= amount
  }
}

spec fn has_a_clause(counter: Counter, pair: Pair) -> Bool {
  counter.places[pair] is :taken(left)
    and left.concession is some(half)
    and can_negotiate(counter, pair, half.clause)
}

// These neighbors haven't swapped yet, and one of them has something to pass on.
spec fn could_chat(counter: Counter, pair: Pair) -> Bool {
  counter.places[pair] is :taken(left)
    and counter.places[pair + 1] is :taken(right)
    and counter.small_talk[pair] < ticks_to_swap
    and (left.concession is not none or right.concession is not none)
}

// A clause comes first, then the small talk that has gone on for longer, and then the left pair's.
spec fn is_chatting(counter: Counter, pair: Pair) -> Bool {
  lead = counter.small_talk[pair] - counter.small_talk[1 - pair]
  not has_a_clause(counter, 0)
    and not has_a_clause(counter, 1)
    and could_chat(counter, pair)
    and (not could_chat(counter, 1 - pair) or lead > 0 or (lead == 0 and pair == 0))
}

spec fn is_about_to_swap(counter: Counter, pair: Pair) -> Bool {
  is_chatting(counter, pair) and counter.small_talk[pair] == ticks_to_swap - 1
}

spec fn is_about_to_settle(counter: Counter, clause: Clause) -> Bool {
  is_on_the_table(counter, clause) and counter.progress(clause) == clauses.ticks_to_settle - 1
}

spec fn held_at(counter: Counter, place: Place) -> Concession? {
  if counter.places[place] is :taken(delegate) { delegate.concession } else { none }
}

// What the delegate at this place will hold after one more tick of conversation.
spec fn held_after_talk(counter: Counter, place: Place) -> Concession? {
  if place > 0 and is_about_to_swap(counter, place - 1) { return held_at(counter, place - 1) }
  if place < 2 and is_about_to_swap(counter, place) { return held_at(counter, place + 1) }
  held = held_at(counter, place)
  if held is some(half) and is_about_to_settle(counter, half.clause) { none } else { held }
}

// No clause has advanced, and whoever is still there holds what they did and has talked as long.
spec fn leaves_talks_alone(before: Counter, after: Counter) -> Bool {
  identical(after.drafts, before.drafts)
    and (every place: Place {
      if stays(before, after, place) { held_at(after, place) == held_at(before, place) }
    })
    and every pair: Pair {
      if stays(before, after, pair) and stays(before, after, pair + 1) {
        after.small_talk[pair] == before.small_talk[pair]
      }
    }
}

// The half is still in the building if it was before, unless its clause has used it up, or
// somebody has left with it.
spec fn is_accounted_for(before: Counter, after: Counter, half: Concession) -> Bool {
  copies_of(after, half) == copies_of(before, half)
    or after.is_settled(half.clause)
    or leaves_with(before, after, 0, half)
    or leaves_with(before, after, 1, half)
    or leaves_with(before, after, 2, half)
}

// A delegate's last tick can finish a swap, so they may leave with what their neighbor held.
spec fn leaves_with(before: Counter, after: Counter, place: Place, half: Concession) -> Bool {
  after.places[place] is :vacant(_)
    and (held_at(before, place) == half or held_after_talk(before, place) == half)
}

// The delegate at this place as a departure, if losing this much patience is the last straw.
spec fn walkout(counter: Counter, place: Place, amount: Int) -> [Departure] {
  :taken(delegate) = counter.places[place] else return []
  if delegate.patience > amount {
    []
  } else {
    [Departure { country: delegate.country, mood: :angry }]
  }
}

// Those at the first few places who are on their last tick, from the left.
spec fn walkouts(counter: Counter, places: Int) -> [Departure] {
  if not 1 <= places <= place_count { return [] }
  walkouts(counter, places - 1) + walkout(counter, places - 1, 1)
}

// Nothing has happened yet: nobody has been called, stepped up or left, and no clause has been
// discussed.
pub spec fn Counter.is_unopened(self) -> Bool {
  @drafts.is_empty()
    and @departures.is_empty()
    and @called == 0
    and @out_of_turn.is_empty()
    and every place: Place { @places[place] is :vacant(_) }
}

// Everyone in the queue has this many more ticks of patience, and nothing else is different.
pub spec fn Counter.is_more_patient_than(self, dealt: Counter, tick_count: Int) -> Bool {
  identical(self, Counter { ..dealt, queue: @queue })
    and @queue.size == dealt.queue.size
    and every turn in 0..@queue.size {
      (was, now) = (dealt.queue[turn], @queue[turn])
      now.patience == was.patience + tick_count
        and Delegate { ..now, patience: was.patience } == was
    }
}

// How many times a country is in the queue, at the counter or among those who have left.
pub spec fn Counter.appearances(self, country: Country) -> Int {
  @queue.count(delegate => delegate.country == country)
    + appearances_at(@places[0], country)
    + appearances_at(@places[1], country)
    + appearances_at(@places[2], country)
    + @departures.count(departure => departure.country == country)
}

spec fn appearances_at(occupancy: Occupancy, country: Country) -> Int {
  if occupancy is :taken(delegate) and delegate.country == country { 1 } else { 0 }
}

// This delegate has been passed over twice, or would have no patience left after once more.
spec fn stands_ground(delegate: Delegate) -> Bool {
  delegate.times_passed >= 2 or delegate.patience <= 5 * ticks.per_second
}

spec fn refusal_by(delegate: Delegate) -> Event {
  if delegate.times_passed == 2 {
    :stood_ground(delegate.country)
  } else {
    :could_not_wait(delegate.country)
  }
}

// Somebody is at this position, and nobody ahead of them stands their ground.
spec fn can_be_called(queue: [Delegate], turn: Int) -> Bool {
  turn < queue.size and every ahead in 0..turn { not stands_ground(queue[ahead]) }
}

spec fn is_passed_over(was: Delegate, now: Delegate) -> Bool {
  now.patience == was.patience - 5 * ticks.per_second
    and now.times_passed == was.times_passed + 1
    and now.country == was.country
    and now.ticket == was.ticket
    and now.concession == was.concession
}

// With no more calls, this delegate steps up after n others. The called one is first, exactly as
// they were. Then come those who were ahead, passed over once more, and then the rest.
spec fn is_in_line(counter: Counter, n: Int, delegate: Delegate) -> Bool {
  if not (0 <= n < counter.queue.size and counter.called < counter.queue.size) { return false }
  if n == 0 { return delegate == counter.queue[counter.called] }
  if n <= counter.called { return is_passed_over(counter.queue[n - 1], delegate) }
  delegate == counter.queue[n]
}

// This many have left the queue. The first used up any call, and is on record if it was out of
// turn.
spec fn has_moved_up(before: Counter, after: Counter, count: Int) -> Bool {
  if count == 0 {
    return after.queue == before.queue
      and after.called == before.called
      and after.out_of_turn == before.out_of_turn
  }

  count > 0
    and after.queue.size == before.queue.size - count
    and after.called == 0
    and after.out_of_turn == before.out_of_turn + called_out_of_turn(before)
    and every n in 0..after.queue.size { is_in_line(before, count + n, after.queue[n]) }
}

spec fn called_out_of_turn(counter: Counter) -> [Country] {
  if 0 < counter.called < counter.queue.size { [counter.queue[counter.called].country] } else { [] }
}

// A vacant place counts down, and then goes to the next in line. If several places are ready at
// once, they're filled from the left.
spec fn steps_up(before: Counter, after: Counter, place: Place) -> Bool {
  :vacant(delay) = before.places[place] else return true
  if delay > 0 { return after.places[place] == :vacant(delay - 1) }
  turn = ready_places(before, place)
  if turn < before.queue.size {
    after.places[place] is :taken(delegate) and is_in_line(before, turn, delegate)
  } else {
    after.places[place] == :vacant(0)
  }
}

// How many step up to the first few places on the next tick.
spec fn newcomers(counter: Counter, places: Int) -> Int {
  min(ready_places(counter, places), counter.queue.size)
}

// How many of the first few places are ready for the next delegate.
spec fn ready_places(counter: Counter, places: Int) -> Size {
  Int(places > 0 and counter.places[0] == :vacant(0))
    + Int(places > 1 and counter.places[1] == :vacant(0))
    + Int(places > 2 and counter.places[2] == :vacant(0))
}

// The cloakroom is deserted within this many ticks, whatever the attendant does. It allows for
// everybody using up their patience in turn, and for the time that it takes to step up.
pub spec fn Counter.max_ticks_left(self) -> Int {
  @queue.sum(delegate => delegate.patience + ticks_to_step_up + 1)
    + max_ticks_at(@places[0])
    + max_ticks_at(@places[1])
    + max_ticks_at(@places[2])
}

spec fn max_ticks_at(occupancy: Occupancy) -> Int {
  match occupancy {
    :vacant(delay) => delay
    :taken(delegate) => delegate.patience + ticks_to_step_up
  }
}

pub proof fn is_deserted_in_time(counter: Counter) {
  claim counter.max_ticks_left() >= 0
  claim if counter.max_ticks_left() == 0 { counter.is_deserted() }
}

// A tick of conversation changes nothing about a place but what its delegate holds.
spec fn has_talked(before: Counter, after: Counter, place: Place) -> Bool {
  :taken(was) = before.places[place] else return after.places[place] == before.places[place]
  after.places[place] == :taken(Delegate { ..was, concession: held_after_talk(before, place) })
}

// A tick of waiting changes nothing about a delegate but their patience.
spec fn has_waited(before: Counter, after: Counter, place: Place) -> Bool {
  :taken(was) = before.places[place] else return steps_up(before, after, place)
  if was.patience == 1 { return after.places[place] == :vacant(ticks_to_step_up) }
  after.places[place] == :taken(Delegate { ..was, patience: was.patience - 1 })
}

// How many of those at the first few places are on their last tick, and hold this half.
spec fn copies_walking_out(counter: Counter, places: Int, half: Concession) -> Int {
  Int(places > 0 and is_walking_out_with(counter.places[0], half))
    + Int(places > 1 and is_walking_out_with(counter.places[1], half))
    + Int(places > 2 and is_walking_out_with(counter.places[2], half))
}

spec fn is_walking_out_with(occupancy: Occupancy, half: Concession) -> Bool {
  occupancy is :taken(delegate) and delegate.patience == 1 and delegate.concession == half
}

// How many of those in the queue and at the counter hold this ticket.
pub spec fn Counter.holders_of(self, ticket: Ticket) -> Int {
  @queue.count(delegate => delegate.ticket == ticket)
    + holders_at(@places[0], ticket)
    + holders_at(@places[1], ticket)
    + holders_at(@places[2], ticket)
}

spec fn holders_at(occupancy: Occupancy, ticket: Ticket) -> Int {
  if occupancy is :taken(delegate) and delegate.ticket == ticket { 1 } else { 0 }
}

// A lost clause stays lost, and those who leave the queue do so in line, for places that were
// vacant.
pub spec fn Counter.follows(self, before: Counter) -> Bool {
  count = before.queue.size - @queue.size
  held = jams.holdings(before.queue)
  @agenda == before.agenda
    and (every clause: Clause {
      if before.is_lost(clause) { @is_lost(clause) }
    })
    and 0 <= count <= before.places.count(place => place is :vacant(_))
    and @out_of_turn.size == before.out_of_turn.size + Int(count > 0 and before.called > 0)
    and jams.holdings(@queue)
      == if count == 0 {
        held
      } else {
        (held[..before.called] + held[before.called + 1..])[count - 1..]
      }
}
