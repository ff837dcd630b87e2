// The delegates' side of the cloakroom: the queue, the three places at the counter, and who has
// left. This module decides who waits and for how long, who talks, and what comes of it.
part counter_rules

import ./clauses { Clause, Concession, Draft }
import ./countries { Country }
import ./jams
import ./rail { Ticket }
import ./ticks

pub const place_count = 3
pub const wrong_coat_penalty = 5 * ticks.per_second
pub const ticks_to_swap = 5 * ticks.per_second
const ticks_to_step_up = ticks.per_second
pub const turn_count = 4
const passing_penalty = 5 * ticks.per_second
const max_times_passed = 2

// A position at the counter, from the left.
pub type Place = Int where 0 <= it < place_count

// Two neighboring places, named by the one on the left.
pub type Pair = Int where 0 <= it < place_count - 1

// A position near enough to the front of the queue to be called from.
pub type Turn = Int where 0 <= it < turn_count

// The ticks that a delegate will still wait at the counter. Nobody is there with none left.
pub type Patience = Int where it >= 1

pub data Delegate {
  country: Country,
  ticket: Ticket,
  patience: Patience,
  concession: Concession? = none,
  times_passed: Size = 0,
}

pub type Mood = content | angry
pub data Departure { country: Country, mood: Mood }

// A vacant place holds the ticks until the next delegate steps up to it.
pub type Occupancy = vacant(Size) | taken(Delegate)

pub type Conversation = negotiation(Pair, Clause) | small_talk(Pair)

// Something that the attendant would notice.
pub type Event =
  | served(Country)
  | offended(Country)
  | stormed_off(Country)
  // Someone has left with a half that was still needed.
  | lost(Departure, Clause)
  | settled(Clause)
  | swapped(Country, Country)
  // A call has been refused, since this delegate won't be passed over again.
  | stood_ground(Country)
  // Or since being passed over would use up all of this one's patience.
  | could_not_wait(Country)

pub type Counter {
  // The clauses, in the order that their first halves were dealt.
  pub readonly agenda: List<Clause> = [],
  pub readonly queue: List<Delegate>,
  pub readonly places: [Occupancy; place_count],
  pub readonly departures: List<Departure> = [],
  pub readonly drafts: Map<Clause, Draft> = Map(),
  // The ticks that each pair of present neighbors has spent on small talk.
  pub readonly small_talk: [Size; place_count - 1] = [0, 0],
  // Who steps up next. Calling the first in the queue is the same as calling nobody.
  pub readonly called: Turn = 0,
  // Those who have stepped up ahead of somebody, in the order that they did.
  pub readonly out_of_turn: List<Country> = [],
}
  // Small talk is forgotten when either neighbor leaves.
  claim every pair: Pair {
    @small_talk[pair] == 0 or (@places[pair] is :taken(_) and @places[pair + 1] is :taken(_))
  }

  // There's one of each half at most, and settling its clause uses it up.
  claim every concession: Concession {
    copies_of(self, concession) <= if @is_settled(concession.clause) { 0 } else { 1 }
  }

  // A clause advances only while its holders are side by side and patient, and never goes back.
  claim every pub method {
    every clause: Clause {
      gain = @progress(clause) - (old self).progress(clause)
      gain == 0 or (gain == 1 and is_on_the_table(old self, clause))
    }
  }

  // A clause binds the two countries that held its halves, and is final once it's settled.
  claim every clause: Clause {
    @drafts.get(clause) is none or @drafts.get(clause)?.clause == clause
  }
  claim every pub method {
    every clause: Clause { is_drafted_fairly(old self, self, clause) }
  }

  claim every pub method {
    every clause: Clause {
      if (old self).is_settled(clause) { @drafts.get(clause) == (old @drafts).get(clause) }
    }
  }

  // A concession changes hands only on the last tick of a whole conversation.
  claim every pub method {
    every place: Place { holds_fairly(old self, self, place) }
  }

  claim every pub method {
    every pair: Pair { counts_small_talk_fairly(old self, self, pair) }
  }

  // The queue changes only as delegates step up, and only a call takes anyone out of turn.
  claim every pub method except [call] {
    has_moved_up(old self, self, (old @queue).size - @queue.size)
  }

  // These two make a jam final: nothing brings back a lost clause, and every clause is needed.
  claim every pub method { @follows(old self) }
  claim every delegate in @queue {
    if delegate.concession is some(half) { @agenda.has(half.clause) }
  }

  // Nobody is passed over more than twice, or runs out of patience in the queue.
  claim every delegate in @queue { delegate.times_passed <= 2 and delegate.patience > 0 }
  claim @called == 0 or can_be_called(@queue, @called)

  // No concession is ever made up or copied.
  claim every pub method {
    every concession: Concession {
      copies_of(self, concession) <= copies_of(old self, concession)
    }
  }

  // Nor does one vanish.
  claim every pub method {
    every concession: Concession { is_accounted_for(old self, self, concession) }
  }

  // Conversations move only with the clock, and not when a coat is offered.
  claim every pub method except [tick] { leaves_talks_alone(old self, self) }

  // Nobody is lost on the way from the queue to the door, or counted twice.
  claim every pub method {
    every country: Country { @appearances(country) == (old self).appearances(country) }
  }

  // No ticket is ever made up or copied.
  claim every pub method {
    every ticket: Ticket { @holders_of(ticket) <= (old self).holders_of(ticket) }
  }

  // Nobody waits for ever: a place is ready within a second, and nothing puts off closing time.
  claim every place: Place {
    if @places[place] is :vacant(delay) { delay <= ticks.per_second }
  }
  claim every pub method { @max_ticks_left() <= (old self).max_ticks_left() }

pub fn Counter.new(take queue: List<Delegate>) -> Counter {
  proved require every concession: Concession {
    queue.count(delegate => delegate.concession == concession) <= 1
  }

  proved require every delegate in queue { delegate.times_passed <= 2 }

  claim result.queue == old queue
  claim result.is_unopened()

  var agenda = List<Clause>()
  for delegate in queue {
    if delegate.concession is some(concession) { agenda.push_unique(concession.clause) }
  }

  Counter {
    agenda,
    queue,
    places: [:vacant(0), :vacant(ticks_to_step_up / 2), :vacant(ticks_to_step_up)],
  }
}

// The same opening, with this many ticks added to the patience of everyone in the queue.
pub fn Counter.with_extra_patience_ticks(self, tick_count: Int) -> Counter {
  proved require @is_unopened()
  claim result.is_more_patient_than(self, tick_count)

  queue = @queue.map(delegate => Delegate { ..delegate, patience: delegate.patience + tick_count })
  Counter { ..self, queue }
}

pub fn Counter.at(self, place: Place) -> Delegate? {
  if @places[place] is :taken(delegate) { delegate } else { none }
}

pub fn Counter.is_deserted(self) -> Bool {
  claim result == (@queue.is_empty() and every place: Place { @places[place] is :vacant(_) })

  @queue.is_empty() and @places.all(occupancy => occupancy is :vacant(_))
}

// Those who go home content are the ones who sign the treaty.
pub fn Counter.signatures(self) -> Size {
  @departures.count(departure => departure.mood == :content)
}

pub fn Counter.has_anyone_stormed_off(self) -> Bool {
  @departures.any(departure => departure.mood == :angry)
}

pub fn Counter.progress(self, clause: Clause) -> Size { @drafts.get(clause)?.progress else 0 }

pub fn Counter.is_settled(self, clause: Clause) -> Bool {
  claim result == (@progress(clause) >= 8 * ticks.per_second)

  @drafts.get(clause) is some(draft) and draft.is_settled()
}

// The best that can be done: every clause is settled, and everybody has gone home content.
pub fn Counter.is_triumph(self) -> Bool {
  @is_deserted()
    and @agenda.all(clause => @is_settled(clause))
    and @departures.all(departure => departure.mood == :content)
}

// A clause is lost once either half has left the building.
pub fn Counter.is_lost(self, clause: Clause) -> Bool {
  claim result == (not @is_settled(clause) and not has_both_halves(self, clause))

  queuing = @queue.count(delegate => delegate.concession?.clause == clause)
  waiting =
    @places.count(place => place is :taken(delegate) and delegate.concession?.clause == clause)
  not @is_settled(clause) and queuing + waiting < 2
}

// Every pair includes the delegate in the middle, so there's one conversation at a time.
pub fn Counter.conversation(self) -> Conversation? {
  claim every pair: Pair { (result == :small_talk(pair)) == is_chatting(self, pair) }
  claim every pair: Pair {
    every clause: Clause {
      (result == :negotiation(pair, clause)) == can_negotiate(self, pair, clause)
    }
  }

  if @shared_clause(0) is some(clause) { return :negotiation(0, clause) }
  if @shared_clause(1) is some(clause) { return :negotiation(1, clause) }

  // Small talk that has begun isn't interrupted by more of it.
  if @can_swap(1) and @small_talk[1] > @small_talk[0] { return :small_talk(1) }
  if @can_swap(0) { :small_talk(0) } else if @can_swap(1) { :small_talk(1) } else { none }
}

pub fn Counter.tick(edit self) -> List<Event> {
  // Neighbors who can work on a clause always do.
  claim every clause: Clause {
    if is_on_the_table(old self, clause) { @progress(clause) == (old self).progress(clause) + 1 }
  }

  // So do the neighbors whose turn it is to make small talk, and nobody else.
  claim every pair: Pair {
    if stays(old self, self, pair) and stays(old self, self, pair + 1) {
      @small_talk[pair] == (old @small_talk)[pair] + if is_chatting(old self, pair) { 1 } else { 0 }
    }
  }

  // A finished swap gives each neighbor what the other held, and a handshake uses up both halves.
  claim every place: Place {
    if stays(old self, self, place) { held_at(self, place) == held_after_talk(old self, place) }
  }

  claim every place: Place { loses_patience(old self, self, place, 1) }
  claim @signatures() == (old self).signatures()
  claim @departures == old @departures + walkouts(old self, place_count)

  // The queue steps up, and every tick brings closing time nearer.
  claim every place: Place { steps_up(old self, self, place) }
  claim has_moved_up(old self, self, newcomers(old self, place_count))
  claim (old self).is_deserted() or @max_ticks_left() < (old self).max_ticks_left()

  var events = List<Event>()
  if @converse() is some(event) { events.push(event) }

  // Only the conversation moves a half. Taking the places one by one keeps both proofs quick.
  spec talked = self
  prove every place: Place { holds_fairly(old self, talked, place) } by { cases place }
  @pass_time(edit events)

  // A swap is still fair if the giver has now left.
  prove every place: Place { holds_fairly(old self, self, place) } by { cases place }
  events
}

// The delegate at this place has their coat, and leaves.
pub fn Counter.send_home(edit self, place: Place) -> Event? {
  claim @places[place] is :vacant(_)
  claim @signatures() == (old self).signatures() + if (old self).at(place) is none { 0 } else { 1 }
  claim every other: Place { other == place or @places[other] == (old @places)[other] }
  claim @queue == old @queue
  claim @departures
    == if (old self).at(place) is some(delegate) {
      old @departures + [Departure { country: delegate.country, mood: :content }]
    } else {
      old @departures
    }

  @leave(place, :content)
}

// The delegate at this place has been offered someone else's coat.
pub fn Counter.offend(edit self, place: Place) -> Event? {
  claim @signatures() == (old self).signatures()
  claim @departures == old @departures + walkout(old self, place, wrong_coat_penalty)
  claim every other: Place { other == place or @places[other] == (old @places)[other] }
  claim every other: Place {
    loses_patience(old self, self, other, if other == place { wrong_coat_penalty } else { 0 })
  }

  @wear_patience(place, wrong_coat_penalty)
}

// Returns the first delegate ahead of this turn who won't be passed over, or can't afford to be.
pub fn Counter.in_the_way_of(self, turn: Turn) -> Delegate? {
  @queue.first_items(turn).first_where(
    delegate => delegate.times_passed >= max_times_passed or delegate.patience <= passing_penalty
  )
}

// Chooses who steps up next, in place of any earlier choice.
pub fn Counter.call(edit self, turn: Turn) -> Event? {
  // A call changes nothing but who is called, and not even that if it can't be made.
  claim identical(self, Counter { ..old self, called: @called })
  claim @called == if can_be_called(@queue, turn) { turn } else { old @called }

  // A refusal names the first delegate in the way.
  claim (result is none) == (turn >= @queue.size or can_be_called(@queue, turn))
  claim every ahead in 0..turn {
    if turn < @queue.size and can_be_called(@queue, ahead) and stands_ground(@queue[ahead]) {
      result == refusal_by(@queue[ahead])
    }
  }

  if turn >= @queue.size { return none }
  if @in_the_way_of(turn) is some(delegate) {
    if delegate.times_passed >= max_times_passed { return :stood_ground(delegate.country) }
    return :could_not_wait(delegate.country)
  }

  @called = turn
  none
}

// Returns the clause of which these neighbors hold a half each.
fn Counter.shared_clause(self, pair: Pair) -> Clause? {
  left = try @at(pair)?.concession
  right = try @at(pair + 1)?.concession
  if left.clause == right.clause and left.half != right.half { left.clause } else { none }
}

// The same two neighbors swap only once, or a concession would go back and forth for ever.
fn Counter.can_swap(self, pair: Pair) -> Bool {
  left = @at(pair) else return false
  right = @at(pair + 1) else return false
  @small_talk[pair] < ticks_to_swap
    and (left.concession is not none or right.concession is not none)
}

// One tick of conversation passes.
fn Counter.converse(edit self) -> Event? {
  claim has_moved_up(old self, self, 0) and @departures == old @departures
  claim every place: Place { has_talked(old self, self, place) }
  claim every pair: Pair {
    @small_talk[pair] == (old @small_talk)[pair] + Int(is_chatting(old self, pair))
  }

  claim every clause: Clause {
    is_drafted_fairly(old self, self, clause)
      and @progress(clause) == (old self).progress(clause) + Int(is_on_the_table(old self, clause))
  }

  claim every half: Concession {
    copies_of(self, half) == if @is_settled(half.clause) { 0 } else { copies_of(old self, half) }
  }

  match try @conversation() {
    :negotiation(pair, clause) => @negotiate(pair, clause)
    :small_talk(pair) => @chat(pair)
  }
}

fn Counter.negotiate(edit self, pair: Pair, clause: Clause) -> Event? {
  proved require can_negotiate(self, pair, clause)

  left = try @at(pair)
  right = try @at(pair + 1)
  (first, second) = if left.concession?.half == :first { (left, right) } else { (right, left) }
  progress = @progress(clause) + 1
  draft = Draft { clause, progress, first: first.country, second: second.country }
  @drafts[clause] = draft
  if not draft.is_settled() { return none }

  @places[pair] = :taken(Delegate { ..left, concession: none })
  @places[pair + 1] = :taken(Delegate { ..right, concession: none })
  :settled(clause)
}

fn Counter.chat(edit self, pair: Pair) -> Event? {
  left = try @at(pair)
  right = try @at(pair + 1)
  @small_talk[pair] += 1
  if @small_talk[pair] < ticks_to_swap { return none }

  @places[pair] = :taken(Delegate { ..left, concession: right.concession })
  @places[pair + 1] = :taken(Delegate { ..right, concession: left.concession })
  :swapped(left.country, right.country)
}

// One tick passes at each place, from the left.
fn Counter.pass_time(edit self, edit events: List<Event>) {
  claim identical(@drafts, old @drafts)
  claim every place: Place { has_waited(old self, self, place) }
  claim has_moved_up(old self, self, newcomers(old self, place_count))
  claim @departures == old @departures + walkouts(old self, place_count)
  claim @signatures() == (old self).signatures()
  claim every pair: Pair {
    have_stayed = stays(old self, self, pair) and stays(old self, self, pair + 1)
    @small_talk[pair] == if have_stayed { (old @small_talk)[pair] } else { 0 }
  }

  claim every half: Concession {
    copies_of(self, half)
      == copies_of(old self, half) - copies_walking_out(old self, place_count, half)
  }

  claim every country: Country { @appearances(country) == (old self).appearances(country) }
  claim every ticket: Ticket { @holders_of(ticket) <= (old self).holders_of(ticket) }
  claim @max_ticks_left() <= (old self).max_ticks_left()
  claim (old self).is_deserted() or @max_ticks_left() < (old self).max_ticks_left()

  for place in 0..place_count {
    invariant every done in 0..place { has_waited(old self, self, done) }
    invariant every later in place..place_count { @places[later] == (old @places)[later] }
    invariant has_moved_up(old self, self, newcomers(old self, place))
    invariant @departures == old @departures + walkouts(old self, place)
    invariant every half: Concession {
      copies_of(self, half) == copies_of(old self, half) - copies_walking_out(old self, place, half)
    }

    invariant @max_ticks_left() <= (old self).max_ticks_left()
    invariant @max_ticks_left() < (old self).max_ticks_left()
      or (ready_places(old self, place) == place and (place == 0 or (old @queue).is_empty()))

    if @wait(place) is some(event) { events.push(event) }
  }
}

// One tick passes at this place.
fn Counter.wait(edit self, place: Place) -> Event? {
  claim @departures == old @departures + walkout(old self, place, 1)
  claim @max_ticks_left() <= (old self).max_ticks_left()
  claim if (old @places)[place] != :vacant(0) or not (old @queue).is_empty() {
    @max_ticks_left() < (old self).max_ticks_left()
  }

  :vacant(delay) = @places[place] else return @wear_patience(place, 1)
  if delay > 0 {
    @places[place] = :vacant(delay - 1)
  } else if not @queue.is_empty() {
    @step_up(place)
  }

  none
}

// The called delegate takes this place, and passes over everyone who was ahead.
fn Counter.step_up(edit self, place: Place) {
  proved require @places[place] == :vacant(0) and not @queue.is_empty()
  claim has_moved_up(old self, self, 1) and @places[place] == :taken((old @queue)[old @called])
  claim every half: Concession { copies_of(self, half) == copies_of(old self, half) }
  claim every country: Country { @appearances(country) == (old self).appearances(country) }
  claim every ticket: Ticket { @holders_of(ticket) == (old self).holders_of(ticket) }
  claim @max_ticks_left() < (old self).max_ticks_left()

  delegate = @queue.remove(@called)
  for turn in 0..@called {
    @queue[turn].patience -= passing_penalty
    @queue[turn].times_passed += 1
  }

  if @called > 0 { @out_of_turn.push(delegate.country) }
  @places[place] = :taken(delegate)
  @called = 0
}

fn Counter.wear_patience(edit self, place: Place, amount: Size) -> Event? {
  delegate = try @at(place)
  if Patience.of(delegate.patience - amount) is some(patience) {
    @places[place] = :taken(Delegate { ..delegate, patience })
    return none
  }

  @leave(place, :angry)
}

fn Counter.leave(edit self, place: Place, mood: Mood) -> Event? {
  delegate = try @at(place)
  departure = Departure { country: delegate.country, mood }
  event: Event = if delegate.concession is some(half) and not @is_lost(half.clause) {
    :lost(departure, half.clause)
  } else if mood == :angry {
    :stormed_off(delegate.country)
  } else {
    :served(delegate.country)
  }

  @departures.push(departure)
  @places[place] = :vacant(ticks_to_step_up)

  // Whoever comes next starts afresh with the neighbors.
  if place > 0 { @small_talk[place - 1] = 0 }
  if place < place_count - 1 { @small_talk[place] = 0 }
  event
}
