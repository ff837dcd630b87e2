import ./clauses { Concession, Half }
import ./counter { Delegate, Event, Place }
import ./game { Game }
import ./helpers { summit }
import ./rehearsal

fn is_walkout(event: Event, country: Country) -> Bool {
  event == :stormed_off(country) or (event is :lost(departure, _) and departure.country == country)
}

fn holder(country: Country, clause: Clause, half: Half, patience: Int) -> Delegate {
  Delegate { country, ticket: :numbered(0), patience, concession: Concession { clause, half } }
}

test "the treaty has what was settled, what was cut short, and who signed" {
  var counter = Counter.new([
    holder(:snubia, :goose, :second, 1000),
    holder(:ennuy, :goose, :first, 1000),
    holder(:pomerell, :moon, :first, 300),
    holder(:bravado, :moon, :second, 1000),
    holder(:vostrania, :navy, :first, 1000),
    holder(:quibbland, :navy, :second, 1000),
  ])

  while not counter.is_settled(:goose) { _ = counter.tick() }
  _ = counter.send_home(1)
  while counter.departures.size < 2 { _ = counter.tick() }
  expect document(counter, summit(7)) == """
    ==================================================================
                         THE CLOAKROOM MEMORANDUM
                               Summit No. 7
    ==================================================================

    We, the delegates, having nothing better to do while we waited for
    our coats, have agreed as follows.

    Article 1. Goose
        Ennuy shall return the goose,
        and Snubia shall stop calling it Ambassador.

    Article 2. Moon (unfinished, and not binding)
        Pomerell renounces its claim to the Moon,
        and Costa Bravado shall sto...

    Article 3. Navy (never discussed)

    Signed, in their coats: Ennuy.

    Stormed off, and refused to sign: Pomerell.

    Still waiting when the shutter came down: Snubia, Costa Bravado,
    Vostrania, Quibbland.

    ==================================================================
               1 of 3 clauses settled, 1 of 14 signatures.
       Fine words, but too few signed them. The pigeons nest in it.
    ==================================================================
    """
}

test "the last list has those who stepped up ahead of somebody, in the order that they did" {
  var counter = Counter.new(Country.all[..6].map(country => Delegate {
    country,
    ticket: :numbered(0),
    patience: 1000,
  }))

  for place, turn in [3, 0, 1] {
    expect counter.call(turn) is none
    while counter.at(place) is none { _ = counter.tick() }
  }

  _ = counter.send_home(0)
  expect document(counter, summit(7))
    .contains("Drizzlemark.\n\nCalled out of turn: Pomerell, Lower Ulk.\n\n=====")
}

// Returns the country at the counter that holds this half.
fn holder_of(counter: Counter, clause: Clause, half: Half) -> Country? {
  waiting = [0, 1, 2].filter_map(place => counter.at(place))
  waiting.first_where(delegate => delegate.concession == Concession { clause, half })?.country
}

// An attendant's own record of the evening, which is kept without looking at the drafts.
data Diary {
  seen: List<Event> = [],
  signed: List<Country> = [],
  articles: Map<Clause, Text> = Map(),
}

fn Diary.watch_tick(edit self, edit counter: Counter) {
  holders = counter.agenda.map(
    clause => (clause, holder_of(counter, clause, :first), holder_of(counter, clause, :second))
  )
  events = counter.tick()
  for (clause, first, second) in holders {
    if not events.has(:settled(clause)) { continue }
    (some(one), some(other)) = (first, second) else panic("it was settled without both halves")
    @articles[clause] =
      "    {one.title} {clause.first},\n    and {other.title} {clause.second}.\n\n"
  }

  @seen.append(events)
}

fn Diary.serve(edit self, edit counter: Counter, place: Place) {
  if counter.at(place) is some(delegate) { @signed.push(delegate.country) }
  _ = counter.send_home(place)
}

test "the treaty agrees with what the attendant saw" (seed: u32, services: List<(u8, Place)>) {
  var counter = Game.new(summit(seed)).counter, diary = Diary {}
  for (delay, place) in services {
    for _ in 0..Int(delay) { diary.watch_tick(edit counter) }
    diary.serve(edit counter, place)
  }

  check_treaty(counter, seed, diary)
}

// Random service settles few clauses, and hardly ever a late one.
test "the treaty of a summit that's won names the two countries in all six articles" (seed: u32) {
  set_time_limit(120s)
  var counter = Game.new(summit(seed)).counter, diary = Diary {}
  while not counter.is_deserted() {
    place = rehearsal.next_to_leave(counter) else {
      diary.watch_tick(edit counter)
      continue
    }

    for _ in 0..100 { diary.watch_tick(edit counter) }
    while rehearsal.is_negotiating(counter, place) { diary.watch_tick(edit counter) }
    if rehearsal.can_be_spared(counter, place) { diary.serve(edit counter, place) }
  }

  expect diary.articles.size == 6
  check_treaty(counter, seed, diary)
}

fn check_treaty(counter: Counter, seed: u32, diary: Diary) {
  Diary { seen, signed, articles } = diary
  text = document(counter, summit(seed))
  expect text.lines().all(line => line.size <= page_width)
  for clause in counter.agenda {
    expect text.contains(". {clause.title}\n") == seen.has(:settled(clause))
    if articles.get(clause) is some(words) { expect text.contains(". {clause.title}\n{words}") }
  }

  paragraphs = text.split_text("\n\n").map(paragraph => paragraph.replace("\n", " "))
  for country in Country.all {
    caption = if signed.has(country) {
      "Signed"
    } else if seen.any(event => is_walkout(event, country)) {
      "Stormed"
    } else {
      "Still"
    }

    lists = paragraphs.filter(
      paragraph => paragraph.starts_with("S") and paragraph.contains(country.title)
    )
    expect lists.size == 1 and lists[0].starts_with(caption)
  }

  handshakes = seen.count(event => event is :settled(_))
  expect text.contains(" {handshakes} of 6 clauses settled, {signed.size} of 14 signatures.")
  check_verdict(text, handshakes, signed.size)
}

// Holds the treaty's last sentence to whatever its words would lead a reader to believe.
fn check_verdict(text: Str, settled: Size, signatures: Size) {
  lines = text.lines()
  sentence = lines[lines.size - 2]
  meanings = [
    ("War", settled == 0),
    ("Fine words", settled > 0),
    ("ceasefire", 0 < settled < 6),
    ("promising start", 0 < settled < 6),
    ("Peace", settled == 6),
    ("too few signed", signatures <= 7),
    ("most", signatures > 7),
    ("a few bad colds", 7 < signatures < 14),
    ("everyone", signatures == 14),
  ]
  expect meanings.any(((words, _)) => sentence.contains(words))
  for (words, is_so) in meanings { expect is_so or not sentence.contains(words) }
}

test title {
  0 => "A NAPKIN FOUND IN THE CLOAKROOM"
  1 => "THE CLOAKROOM MEMORANDUM"
  2 => "THE CLOAKROOM UNDERSTANDING"
  3 => "THE CLOAKROOM UNDERSTANDING"
  4 => "THE TREATY OF THE CLOAKROOM"
  5 => "THE TREATY OF THE CLOAKROOM"
  6 => "THE GREAT PEACE OF THE CLOAKROOM"
}

// Plays a whole evening of six clauses, in which only the first few are given time. Once enough
// have signed, the rest are offended until they go. The third to arrive holds nothing and is served
// late, so that each clause's holders get the other two places.
fn evening(settled: Size, signatures: Size) -> Counter {
  var held = List<Concession?>()
  for clause in Clause.all[..6] {
    for half in Half.all { held.push(Concession { clause, half }) }
  }

  held.insert(2, none)
  held.push(none)
  queue = List.filled_by(14, turn => Delegate {
    country: Country.all[turn],
    ticket: :numbered(turn),
    patience: 10_000,
    concession: held[turn],
  })

  var counter = Counter.new(queue)
  while not counter.is_deserted() {
    _ = counter.tick()
    for place in 0..3 {
      delegate = counter.at(place) else continue
      if place == 2 and not counter.queue.is_empty() { continue }
      if delegate.concession is some(half) and Int(half.clause) < settled { continue }
      if counter.signatures() < signatures {
        _ = counter.send_home(place)
      } else {
        while counter.at(place) is not none { _ = counter.offend(place) }
      }
    }
  }

  counter
}

test "the verdict goes by the clauses that were settled, and whether most countries signed" {
  (settled, signatures, words) = each(
    (0, 7, "chiefly on the cloakroom"),
    (0, 8, "most are warmly dressed"),
    (0, 13, "most are warmly dressed"),
    (0, 14, "everyone is warmly dressed"),
    (1, 8, "until roughly Thursday"),
    (3, 14, "until roughly Thursday"),
    (4, 8, "a promising start"),
    (5, 14, "a promising start"),
    (6, 7, "too few signed"),
    (6, 13, "a few bad colds"),
    (6, 14, "Peace in our time"),
  )
  text = document(evening(settled, signatures), summit(1))
  expect text.contains(" {settled} of 6 clauses settled, {signatures} of 14 signatures.\n")
  expect text.contains(" {title(settled)}\n") and text.contains(words)
}

test "the verdict doesn't call everyone warmly dressed when six have left without a coat" {
  text = document(evening(0, 8), summit(1))
  expect text.contains("Stormed off") and not text.contains("everyone")
}

test "the verdict is true of every evening, however many settled and however many signed" {
  (settled, signatures) = (each(0..=6), each(0..=14))
  text = document(evening(settled, signatures), summit(1))
  expect text.contains(" {settled} of 6 clauses settled, {signatures} of 14 signatures.\n")
  check_verdict(text, settled, signatures)
}
