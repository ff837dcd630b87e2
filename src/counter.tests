fn delegate(country: Country, seconds: Int = 60) -> Delegate {
  Delegate { country, ticket: :numbered(Int(country)), patience: seconds * ticks.per_second }
}

// Starts with the first three already at the counter.
fn seated(delegates: [Delegate]) -> Counter {
  Counter {
    queue: copy delegates[3..],
    places: [:taken(delegates[0]), :taken(delegates[1]), :taken(delegates[2])],
  }
}

fn Counter.run(edit self, tick_count: Int) -> List<Event> {
  var events = List<Event>()
  for _ in 0..tick_count { events.append(@tick()) }
  events
}

test "the first three step up in order, and the rest wait without losing patience" {
  var counter = Counter.new(Country.all[..4].map(country => delegate(country)))
  _ = counter.run(100)
  for place in 0..3 { expect counter.at(place)?.country == Country.all[place] }
  expect counter.queue == [delegate(Country.all[3])]
}

test "the next in the queue takes the place of whoever was served" {
  var counter = seated(Country.all[..5].map(country => delegate(country)))
  _ = counter.send_home(1)
  expect counter.departures == [Departure { country: Country.all[1], mood: :content }]
  _ = counter.run(20)
  expect counter.at(1) is none
  _ = counter.run(1)
  expect counter.at(1) == delegate(Country.all[3])
}

test "a delegate storms off on the tick when their patience runs out" {
  var counter = seated([delegate(:snubia), delegate(:ennuy, 10), delegate(:pomerell)])
  expect counter.run(199).is_empty() and counter.at(1) is not none
  expect counter.run(1) == [:stormed_off(:ennuy)] and counter.at(1) is none
  expect counter.departures == [Departure { country: :ennuy, mood: :angry }]
}

test "the wrong coat costs five seconds, which may be the last" {
  var counter = seated([delegate(:snubia), delegate(:ennuy, 5), delegate(:pomerell)])
  expect counter.offend(0) is none and counter.at(0) == delegate(:snubia, 55)
  expect counter.offend(1) == :stormed_off(:ennuy)
}

test "with no service, everybody leaves angry" {
  var counter = Counter.new(Country.all.map(country => delegate(country, 15)))
  _ = counter.run(85 * ticks.per_second)
  expect counter.is_deserted()
  expect counter.departures == Country.all.map(country => Departure { country, mood: :angry })
}

fn holder(country: Country, clause: Clause, half: clauses.Half, seconds: Int = 60) -> Delegate {
  Delegate { ..delegate(country, seconds), concession: Concession { clause, half } }
}

test "neighbors who hold both halves settle the clause in eight seconds" {
  two = [holder(:snubia, :moon, :second), holder(:ennuy, :moon, :first)]
  var counter = seated(each(two + [delegate(:pomerell)], [delegate(:pomerell)] + two))
  expect counter.run(159).is_empty() and not counter.is_settled(:moon)
  expect counter.run(1) == [:settled(:moon)] and not counter.is_lost(:moon)
  expect counter.drafts.get(:moon)
    == Draft { clause: :moon, progress: 160, first: :ennuy, second: :snubia }
  for place in 0..3 { expect counter.at(place)?.concession is none }
}

test "two halves get nowhere across an empty place" {
  var counter =
    seated([holder(:snubia, :moon, :first), delegate(:pomerell), holder(:ennuy, :moon, :second)])
  _ = counter.send_home(1)
  _ = counter.run(400)
  expect counter.progress(:moon) == 0 and not counter.is_lost(:moon)
}

test "a clause stops where it was when a negotiator leaves" {
  var counter =
    seated([holder(:snubia, :moon, :first, 3), holder(:ennuy, :moon, :second), delegate(:pomerell)])
  _ = counter.run(30)
  is_served = each(true, false)
  if is_served { _ = counter.send_home(0) }
  _ = counter.run(400)
  expect counter.progress(:moon) == if is_served { 30 } else { 60 }
  expect counter.is_lost(:moon)
}

test "a negotiator's last tick of patience still counts" {
  var counter =
    seated([holder(:snubia, :moon, :first, 8), holder(:ennuy, :moon, :second), delegate(:pomerell)])
  expect counter.run(160) == [:settled(:moon), :stormed_off(:snubia)]
}

fn Counter.clauses_held(self) -> List<Clause?> {
  List.filled_by(3, place => @at(place)?.concession?.clause)
}

test "small talk swaps concessions when it finishes, and only once" {
  var counter =
    seated([holder(:snubia, :moon, :first), holder(:ennuy, :navy, :first), delegate(:pomerell)])
  _ = counter.send_home(2)
  expect counter.run(99).is_empty() and counter.clauses_held() == [:moon, :navy, none]
  expect counter.run(1) == [:swapped(:snubia, :ennuy)]
  expect counter.run(400).is_empty() and counter.clauses_held() == [:navy, :moon, none]
}

test "a swap on a delegate's last tick still counts, and they leave with what they were given" {
  var counter = seated([
    holder(:snubia, :moon, :first, 5),
    holder(:ennuy, :navy, :first),
    delegate(:pomerell),
    holder(:bravado, :moon, :second),
    holder(:quibbland, :navy, :second),
  ])
  expect counter.run(100)
    == [:swapped(:snubia, :ennuy), :lost(Departure { country: :snubia, mood: :angry }, :navy)]
  expect counter.is_lost(:navy) and not counter.is_lost(:moon)
}

test "small talk that's cut short passes nothing, and a newcomer starts from the beginning" {
  var counter = seated([
    holder(:snubia, :moon, :first),
    delegate(:ennuy),
    delegate(:pomerell),
    delegate(:bravado),
  ])
  _ = counter.run(99)
  _ = counter.send_home(1)
  expect counter.run(21 + 99).is_empty() and counter.clauses_held() == [:moon, none, none]
  expect counter.run(1) == [:swapped(:snubia, :bravado)]
}

test "the delegate in the middle can carry a half to where it's needed" {
  var counter =
    seated([holder(:snubia, :moon, :first), delegate(:ennuy), holder(:pomerell, :moon, :second)])
  expect counter.run(100 + 160) == [:swapped(:snubia, :ennuy), :settled(:moon)]
  expect counter.drafts.get(:moon)?.first == :ennuy
}

test "a clause interrupts small talk, and other small talk doesn't" {
  newcomer = holder(:bravado, each(Clause.moon, Clause.navy), :second)
  var counter =
    seated([delegate(:snubia), holder(:ennuy, :moon, :first), delegate(:pomerell), newcomer])
  _ = counter.send_home(0)
  _ = counter.run(30)
  expect counter.at(0)?.country == :bravado
  expect counter.conversation()
    == if newcomer.concession?.clause == :moon {
      Conversation.negotiation(0, :moon)
    } else {
      Conversation.small_talk(1)
    }
}

test "a clause is reported lost when its first half leaves, and not again" {
  var counter =
    seated([holder(:snubia, :moon, :first), holder(:ennuy, :moon, :second), delegate(:pomerell)])
  expect counter.send_home(0) == :lost(Departure { country: :snubia, mood: :content }, :moon)
  expect counter.send_home(1) == :served(:ennuy)
}

// Three are at the counter, and this many are in the queue, with a minute each.
fn with_queue_of(size: Size) -> Counter {
  seated(Country.all[..3 + size].map(country => delegate(country)))
}

fn Counter.replace_delegate(edit self, place: Place) {
  _ = @send_home(place)
  _ = @run(21)
}

test "a call moves nobody until a place is filled, and then costs those ahead five seconds" {
  var counter = with_queue_of(5)
  (queue, turn) = (copy counter.queue, each(1..4))
  expect counter.call(turn) is none
  _ = counter.send_home(1)
  _ = counter.run(20)
  expect counter.queue == queue and counter.at(1) is none and counter.out_of_turn.is_empty()
  _ = counter.run(1)
  passed = queue[..turn].map(was => Delegate { ..was, patience: 55 * 20, times_passed: 1 })
  expect counter.at(1) == queue[turn] and counter.queue == passed + queue[turn + 1..]
  expect counter.called == 0 and counter.out_of_turn == [queue[turn].country]
}

test "a call to an empty position does nothing, even behind someone who stands their ground" {
  var counter = with_queue_of(4)
  for _ in 0..each(1, 2) {
    _ = counter.call(1)
    counter.replace_delegate(0)
  }

  _ = counter.call(1)
  before = copy counter
  expect counter.call(3) is none and counter == before
}

test "someone who has been passed over once can be called, and keeps what that cost" {
  var counter = with_queue_of(4)
  for turn in [2, 1] {
    expect counter.call(turn) is none
    counter.replace_delegate(turn)
  }

  expect counter.at(1) == Delegate { ..delegate(Country.all[4], 55), times_passed: 1 }
  expect counter.out_of_turn == [Country.all[5], Country.all[4]]
}

test "nobody is passed over if it would use up all of their patience" {
  var counter = with_queue_of(4)
  counter.queue[1].patience = each(1, 100, 101)
  before = copy counter
  if counter.queue[1].patience <= 100 {
    expect counter.call(2) == :could_not_wait(Country.all[4]) and counter == before
  } else {
    expect counter.call(2) is none
    counter.replace_delegate(0)
    expect counter.queue[1].patience == 1
  }
}

// In play, whoever is first in the queue has been passed over the most. So this queue is made by
// hand.
test "a refused call names the first in the way, and leaves an earlier call standing" {
  var counter = with_queue_of(4)
  for turn in [1, 2] { counter.queue[turn].times_passed = 2 }
  expect counter.call(1) is none
  before = copy counter
  expect counter.call(each(2, 3)) == :stood_ground(Country.all[4]) and counter == before
}

test "a call before anyone has stepped up fills the first place" {
  var counter = Counter.new(Country.all.map(country => delegate(country)))
  _ = counter.call(3)
  _ = counter.run(21)
  for place, index in [3, 0, 1] { expect counter.at(place)?.country == Country.all[index] }
}

type Move = call(Turn) | serve(Place) | idle(ticks: u8)

// A plain model of the rules for calling out of turn, which goes by name and not by position.
data QueueModel {
  dealt_seconds: Int,
  waiting: List<Country>,
  called: Country? = none,
  passes: List<Country> = [],
  out_of_turn: List<Country> = [],
}

fn QueueModel.call(edit self, turn: Turn) -> Event? {
  chosen = try @waiting.get(turn)
  for ahead in @waiting[..turn] {
    if @state_of(ahead).times_passed == 2 { return :stood_ground(ahead) }
    if @state_of(ahead).patience <= 5 * 20 { return :could_not_wait(ahead) }
  }

  @called = chosen
  none
}

fn QueueModel.state_of(self, country: Country) -> Delegate {
  times_passed = @passes.count(passed => passed == country)
  Delegate { ..delegate(country, @dealt_seconds - 5 * times_passed), times_passed }
}

fn QueueModel.step_up(edit self) -> Delegate {
  chosen = @called.take() else @waiting[0]
  if chosen != @waiting[0] { @out_of_turn.push(chosen) }
  for ahead in @waiting {
    if ahead == chosen { break }
    @passes.push(ahead)
  }

  @waiting.retain(country => country != chosen)
  @state_of(chosen)
}

test "the queue agrees with a plain model, whoever is called and served" (moves: List<Move>) {
  dealt_seconds = each(5, 10, 11, 30)
  var counter = Counter.new(Country.all.map(country => delegate(country, dealt_seconds)))
  var model = QueueModel { dealt_seconds, waiting: copy Country.all }
  for move in moves {
    match move {
      :call(turn) => { expect counter.call(turn) == model.call(turn) }
      :serve(place) => _ = counter.send_home(place)
      :idle(tick_count) => for _ in 0..Int(tick_count) {
        vacant = [0, 1, 2].filter(place => counter.at(place) is none)
        _ = counter.tick()
        for place in vacant {
          if counter.at(place) is some(newcomer) { expect newcomer == model.step_up() }
        }
      }
    }

    expect counter.queue == model.waiting.map(country => model.state_of(country))
    expect counter.out_of_turn == model.out_of_turn
  }
}
