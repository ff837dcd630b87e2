fn delegate(country: Country, seconds: Int = 60) -> Delegate {
  Delegate { country, ticket: :numbered(Int(country)), patience: seconds * ticks.per_second }
}

// Starts with the first three already at the counter.
fn seated(delegates: [Delegate]) -> Counter {
  Counter {
    queue: copy delegates[3..],
    places: [:taken(delegates[0]), :taken(delegates[1]), :taken(delegates[2])],
  }
}

fn Counter.run(edit self, tick_count: Int) -> List<Event> {
  var events = List<Event>()
  for _ in 0..tick_count { events.append(@tick()) }
  events
}

test "the first three step up in order, and the rest wait without losing patience" {
  var counter = Counter.new(Country.all[..4].map(country => delegate(country)))
  _ = counter.run(100)
  for place in 0..3 { expect counter.at(place)?.country == Country.all[place] }
  expect counter.queue == [delegate(Country.all[3])]
}

test "the next in the queue takes the place of whoever was served" {
  var counter = seated(Country.all[..5].map(country => delegate(country)))
  _ = counter.send_home(1)
  expect counter.departures == [Departure { country: Country.all[1], mood: :content }]
  _ = counter.run(20)
  expect counter.at(1) is none
  _ = counter.run(1)
  expect counter.at(1) == delegate(Country.all[3])
}

test "a delegate storms off on the tick when their patience runs out" {
  var counter = seated([delegate(:snubia), delegate(:ennuy, 10), delegate(:pomerell)])
  expect counter.run(199).is_empty() and counter.at(1) is not none
  expect counter.run(1) == [:stormed_off(:ennuy)] and counter.at(1) is none
  expect counter.departures == [Departure { country: :ennuy, mood: :angry }]
}

test "the wrong coat costs five seconds, which may be the last" {
  var counter = seated([delegate(:snubia), delegate(:ennuy, 5), delegate(:pomerell)])
  expect counter.offend(0) is none and counter.at(0) == delegate(:snubia, 55)
  expect counter.offend(1) == :stormed_off(:ennuy)
}

test "with no service, everybody leaves angry" {
  var counter = Counter.new(Country.all.map(country => delegate(country, 10)))
  _ = counter.run(60 * ticks.per_second)
  expect counter.is_deserted()
  expect counter.departures == Country.all.map(country => Departure { country, mood: :angry })
}

fn holder(country: Country, clause: Clause, half: clauses.Half, seconds: Int = 60) -> Delegate {
  Delegate { ..delegate(country, seconds), concession: Concession { clause, half } }
}

test "neighbors who hold both halves settle the clause in eight seconds" {
  two = [holder(:snubia, :moon, :second), holder(:ennuy, :moon, :first)]
  var counter = seated(each(two + [delegate(:pomerell)], [delegate(:pomerell)] + two))
  expect counter.run(159).is_empty() and not counter.is_settled(:moon)
  expect counter.run(1) == [:settled(:moon)] and not counter.is_lost(:moon)
  expect counter.drafts.get(:moon)
    == Draft { clause: :moon, progress: 160, first: :ennuy, second: :snubia }
  for place in 0..3 { expect counter.at(place)?.concession is none }
}

test "two halves get nowhere across an empty place" {
  var counter =
    seated([holder(:snubia, :moon, :first), delegate(:pomerell), holder(:ennuy, :moon, :second)])
  _ = counter.send_home(1)
  _ = counter.run(400)
  expect counter.progress(:moon) == 0 and not counter.is_lost(:moon)
}

test "a clause stops where it was when a negotiator leaves" {
  var counter =
    seated([holder(:snubia, :moon, :first, 3), holder(:ennuy, :moon, :second), delegate(:pomerell)])
  _ = counter.run(30)
  is_served = each(true, false)
  if is_served { _ = counter.send_home(0) }
  _ = counter.run(400)
  expect counter.progress(:moon) == if is_served { 30 } else { 60 }
  expect counter.is_lost(:moon)
}

test "a negotiator's last tick of patience still counts" {
  var counter =
    seated([holder(:snubia, :moon, :first, 8), holder(:ennuy, :moon, :second), delegate(:pomerell)])
  expect counter.run(160) == [:settled(:moon), :stormed_off(:snubia)]
}

fn Counter.clauses_held(self) -> List<Clause?> {
  List.filled_by(3, place => @at(place)?.concession?.clause)
}

test "small talk swaps concessions when it finishes, and only once" {
  var counter =
    seated([holder(:snubia, :moon, :first), holder(:ennuy, :navy, :first), delegate(:pomerell)])
  _ = counter.send_home(2)
  expect counter.run(99).is_empty() and counter.clauses_held() == [:moon, :navy, none]
  expect counter.run(1) == [:swapped(:snubia, :ennuy)]
  expect counter.run(400).is_empty() and counter.clauses_held() == [:navy, :moon, none]
}

test "a swap on a delegate's last tick still counts, and they leave with what they were given" {
  var counter = seated([
    holder(:snubia, :moon, :first, 5),
    holder(:ennuy, :navy, :first),
    delegate(:pomerell),
    holder(:bravado, :moon, :second),
    holder(:quibbland, :navy, :second),
  ])
  expect counter.run(100)
    == [:swapped(:snubia, :ennuy), :lost(Departure { country: :snubia, mood: :angry }, :navy)]
  expect counter.is_lost(:navy) and not counter.is_lost(:moon)
}

test "small talk that's cut short passes nothing, and a newcomer starts from the beginning" {
  var counter = seated([
    holder(:snubia, :moon, :first),
    delegate(:ennuy),
    delegate(:pomerell),
    delegate(:bravado),
  ])
  _ = counter.run(99)
  _ = counter.send_home(1)
  expect counter.run(21 + 99).is_empty() and counter.clauses_held() == [:moon, none, none]
  expect counter.run(1) == [:swapped(:snubia, :bravado)]
}

test "the delegate in the middle can carry a half to where it's needed" {
  var counter =
    seated([holder(:snubia, :moon, :first), delegate(:ennuy), holder(:pomerell, :moon, :second)])
  expect counter.run(100 + 160) == [:swapped(:snubia, :ennuy), :settled(:moon)]
  expect counter.drafts.get(:moon)?.first == :ennuy
}

test "a clause interrupts small talk, and other small talk doesn't" {
  newcomer = holder(:bravado, each(Clause.moon, Clause.navy), :second)
  var counter =
    seated([delegate(:snubia), holder(:ennuy, :moon, :first), delegate(:pomerell), newcomer])
  _ = counter.send_home(0)
  _ = counter.run(30)
  expect counter.at(0)?.country == :bravado
  expect counter.conversation()
    == if newcomer.concession?.clause == :moon {
      Conversation.negotiation(0, :moon)
    } else {
      Conversation.small_talk(1)
    }
}

test "a clause is reported lost when its first half leaves, and not again" {
  var counter =
    seated([holder(:snubia, :moon, :first), holder(:ennuy, :moon, :second), delegate(:pomerell)])
  expect counter.send_home(0) == :lost(Departure { country: :snubia, mood: :content }, :moon)
  expect counter.send_home(1) == :served(:ennuy)
}
