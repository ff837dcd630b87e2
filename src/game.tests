fn Game.run(edit self, tick_count: Int) {
  for _ in 0..tick_count { @tick() }
}

fn Game.fetch_coat_of(edit self, place: Place) {
  delegate = @counter.at(place) else panic("nobody is there")
  while not delegate.ticket.matches(@motor.hook(), @rail.coats[@motor.hook()]) {
    @spin(:nudge_on)
    while not @motor.is_still() { @motor.tick() }
  }

  @grab()
}

fn opened() -> Game {
  var game = Game.new(1)
  game.run(21)
  game
}

test "the right coat sends a delegate home content" {
  var game = opened()
  game.fetch_coat_of(2)
  game.serve(2)
  expect game.counter.at(2) is none and game.rail.carried() is none
  expect game.counter.departures.map(departure => departure.mood) == [:content]
}

test "the wrong coat is refused, and stays in hand" {
  var game = opened()
  game.fetch_coat_of(2)
  before = copy game
  game.serve(0)
  expect game.rail == before.rail and game.news is some(:offended(_))
  expect game.counter.at(0)?.patience == before.counter.at(0).map(was => was.patience - 100)
}

test "nothing comes of serving with empty hands, or serving an empty place" {
  var game = opened()
  game.serve(0)
  expect game == opened()

  var early = Game.new(1)
  early.grab()
  before = copy early
  early.serve(0)
  expect early == before
}

test "whoever storms off leaves their coat on its hook" {
  var game = Game.new(1)
  while not game.counter.is_deserted() { game.tick() }
  expect game.rail == Game.new(1).rail
}
