// Draws the queue, the delegates at the counter and the latest news.
import extra/tui { Frame, Style }
import ./counter { Counter, Delegate, Event, Patience, Place, Turn, place_count, turn_count }
import ./countries { Country }
import ./game { Game }
import ./stage { bad, brass, faint, good, green, plain, put_centered, red, strong, yellow }
import ./ticks

const queue_row = 1
const figure_row = 8
const counter_row = 11
const news_row = 12

const place_width = 26
const queue_spacing = 18

pub const call_keys: [Char; turn_count] = ['a', 's', 'd', 'f']

// A full bar is the most patience that anyone usually has, so bars can be compared at a glance.
const bar_width = 14
const seconds_per_cell = 5

table temper(seconds_left: Int) -> (Str, tui.Color) {
  0..=5   => ("(>_<)", red)
  6..=10  => ("(ò_ó)", red)
  11..=20 => ("(¬_¬)", yellow)
  else    => ("(•_•)", green)
}

fn seconds(patience: Patience) -> Int { patience.ceil_div(ticks.per_second) }

fn country_style(country: Country) -> Style { Style { color: :numbered(country.shade) } }

fn left_edge(place: Place) -> Int { 2 + place * place_width }

pub fn face_column(place: Place) -> Int { left_edge(place) + 2 }

pub fn draw(edit frame: Frame, game: Game) {
  draw_queue(edit frame, game.counter)
  frame.put(0, counter_row, "▀".repeat(stage.width), Style { color: :numbered(94) })
  for place in 0..place_count {
    left = left_edge(place)
    frame.put(left + 1, counter_row, " {place + 1} ", Style { ..brass, bold: true, reverse: true })
    if game.counter.at(place) is some(delegate) {
      draw_delegate(edit frame, left, delegate)
      draw_concession(edit frame, left + 7, figure_row + 1, game.counter, delegate)
    }
  }

  if game.news is some(event) {
    (text, style) = headline(event)
    put_centered(edit frame, stage.width / 2, news_row, text, Style { ..style, italic: true })
  }
}

fn draw_queue(edit frame: Frame, counter: Counter) {
  frame.put(
    1,
    queue_row,
    if counter.queue.is_empty() { "Nobody is left in the queue." } else { "Queue" },
    faint,
  )
  for turn in 0..min(turn_count, counter.queue.size) { draw_turn(edit frame, counter, turn) }

  hidden = counter.queue.size - turn_count
  if hidden > 0 {
    frame.put(stage.width - 4, queue_row + 1, "+{hidden}", faint)
  }
}

fn draw_turn(edit frame: Frame, counter: Counter, turn: Turn) {
  delegate = counter.queue[turn]
  column = 7 + turn * queue_spacing
  if counter.in_the_way_of(turn) is none {
    frame.put(column, queue_row, "[{call_keys[turn]}]", brass)
  }

  frame.put(column + 4, queue_row, delegate.country.title, country_style(delegate.country))
  frame.put(column, queue_row + 1, "{seconds(delegate.patience)}s", faint)
  draw_concession(edit frame, column + 4, queue_row + 1, counter, delegate)

  is_called = turn > 0 and turn == counter.called
  if is_called {
    frame.put(column, queue_row + 2, "CALLED", Style { ..strong, reverse: true })
  }

  if delegate.times_passed > 0 {
    indent = if is_called { 7 } else { 4 }
    frame.put(column + indent, queue_row + 2, "passed ×{delegate.times_passed}", Style {
      color: yellow,
    })
  }
}

fn draw_delegate(edit frame: Frame, left: Int, delegate: Delegate) {
  style = country_style(delegate.country)
  seconds_left = seconds(delegate.patience)
  (face, color) = temper(seconds_left)
  frame.put(left, figure_row, delegate.country.hat, style)
  frame.put(left, figure_row + 1, face, if color == red { bad } else { plain })
  frame.put(left, figure_row + 2, "▟█▼█▙", style)

  column = left + 7
  frame.put(column, figure_row, delegate.country.title, Style { ..style, bold: true })
  frame.put(column, figure_row + 2, "{seconds_left}s".pad_start(3), Style { color })
  frame.put(column + 4, figure_row + 2, "·".repeat(bar_width), faint)
  bar = "■".repeat(min(seconds_left.ceil_div(seconds_per_cell), bar_width))
  frame.put(column + 4, figure_row + 2, bar, Style { color })
  frame.put(left + 4, counter_row, " {delegate.ticket} ", Style { ..strong, reverse: true })
}

fn draw_concession(edit frame: Frame, column: Int, row: Int, counter: Counter, delegate: Delegate) {
  concession = delegate.concession else return frame.put(column, row, "nothing", faint)
  mark = if concession.half == :first { "◐" } else { "◑" }
  (text, style) = if counter.is_lost(concession.clause) {
    ("✗ {concession.clause.title}", Style { dim: true, strike: true })
  } else {
    (
      "{mark} {concession.clause.title}",
      Style { ..stage.clause_style(counter.agenda, concession.clause), bold: true },
    )
  }

  frame.put(column, row, text, style)
}

fn headline(event: Event) -> (Text, Style) {
  match event {
    :served(country) => ("{country.title} buttons up and goes home.", plain)
    :offended(country) => ("\"That is not my coat,\" says {country.title}, icily.", bad)
    :stormed_off(country) => ("{country.title} storms off into the rain without a coat!", bad)
    :lost(departure, clause) => {
      exit = if departure.mood == :angry { "storms off" } else { "goes home" }
      ("{departure.country.title} {exit} with half of the {clause.title} clause. It is lost!", bad)
    }
    :settled(clause) => ("A handshake! The {clause.title} clause is settled.", good)
    :swapped(left, right) => ("{left.title} and {right.title} have swapped what they hold.", plain)
    :stood_ground(country) => ("{country.title} will not be passed over a third time.", bad)
    :could_not_wait(country) => ("{country.title} has too little patience to be passed over.", bad)
  }
}
