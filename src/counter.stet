// The delegates' side of the cloakroom: the queue, the three places at the counter, and who has
// left. This module decides who waits, and for how long.
import ./countries { Country }
import ./rail { Ticket }
import ./ticks

pub const place_count = 3
pub const wrong_coat_penalty = 5 * ticks.per_second
const ticks_to_step_up = ticks.per_second

// A position at the counter, from the left.
pub type Place = Int where 0 <= it < place_count

// The ticks that a delegate will still wait at the counter. Nobody is there with none left.
pub type Patience = Int where it >= 1

pub data Delegate { country: Country, ticket: Ticket, patience: Patience }

pub type Mood = content | angry
pub data Departure { country: Country, mood: Mood }

// A vacant place holds the ticks until the next delegate steps up to it.
pub type Occupancy = vacant(Size) | taken(Delegate)

// Something that the attendant would notice.
pub type Event = served(Country) | offended(Country) | stormed_off(Country)

pub type Counter {
  pub readonly queue: List<Delegate>,
  pub readonly places: [Occupancy; place_count],
  pub readonly departures: List<Departure> = [],
}

pub fn Counter.new(take queue: List<Delegate>) -> Counter {
  Counter { queue, places: [:vacant(0), :vacant(ticks_to_step_up / 2), :vacant(ticks_to_step_up)] }
}

pub fn Counter.at(self, place: Place) -> Delegate? {
  if @places[place] is :taken(delegate) { delegate } else { none }
}

pub fn Counter.is_deserted(self) -> Bool {
  @queue.is_empty() and @places.all(occupancy => occupancy is :vacant(_))
}

pub fn Counter.tick(edit self) -> List<Event> {
  var events = List<Event>()
  for place in 0..place_count {
    if @wait(place) is some(event) { events.push(event) }
  }

  events
}

// The delegate at this place has their coat, and leaves.
pub fn Counter.send_home(edit self, place: Place) { @leave(place, :content) }

// The delegate at this place has been offered someone else's coat.
pub fn Counter.offend(edit self, place: Place) -> Event? {
  @wear_patience(place, wrong_coat_penalty)
}

// One tick passes at this place.
fn Counter.wait(edit self, place: Place) -> Event? {
  :vacant(delay) = @places[place] else return @wear_patience(place, 1)
  if delay > 0 {
    @places[place] = :vacant(delay - 1)
  } else if not @queue.is_empty() {
    @places[place] = :taken(@queue.remove(0))
  }

  none
}

fn Counter.wear_patience(edit self, place: Place, amount: Size) -> Event? {
  delegate = try @at(place)
  if Patience.of(delegate.patience - amount) is some(patience) {
    @places[place] = :taken(Delegate { ..delegate, patience })
    return none
  }

  @leave(place, :angry)
  :stormed_off(delegate.country)
}

fn Counter.leave(edit self, place: Place, mood: Mood) {
  delegate = @at(place) else return
  @departures.push(Departure { country: delegate.country, mood })
  @places[place] = :vacant(ticks_to_step_up)
}
