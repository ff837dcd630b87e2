// Writes up whatever the cloakroom produced.
import extra/tui
import ./clauses { Clause }
import ./counter { Counter, Departure, Mood, place_count }
import ./countries { Country }
import ./summits { ExtraPatience, Summit }

const page_width = 66

pub table title(settled: Size) -> Str {
  0     => "A NAPKIN FOUND IN THE CLOAKROOM"
  1     => "THE CLOAKROOM MEMORANDUM"
  2..=3 => "THE CLOAKROOM UNDERSTANDING"
  4..=5 => "THE TREATY OF THE CLOAKROOM"
  else  => "THE GREAT PEACE OF THE CLOAKROOM"
}

pub fn settled_count(counter: Counter) -> Size {
  counter.agenda.count(clause => counter.is_settled(clause))
}

pub fn tally(counter: Counter) -> Text {
  clause_tally = "{settled_count(counter)} of {counter.agenda.size} clauses settled"
  "{clause_tally}, {counter.signatures()} of {Country.all.size} signatures."
}

pub fn verdict(counter: Counter) -> Str {
  if counter.is_triumph() {
    return "Peace in our time. The ministers take all the credit."
  }

  is_popular = 2 * counter.signatures() > Country.all.size
  is_unanimous = counter.signatures() == Country.all.size
  match (settled_count(counter), is_popular) {
    (0, true) if is_unanimous => "War is declared on Monday, but everyone is warmly dressed."
    (0, true) => "War is declared on Monday, but most are warmly dressed."
    (0, false) => "War is declared on Monday, chiefly on the cloakroom."
    (_, false) => "Fine words, but too few signed them. The pigeons nest in it."
    (1..=3, true) => "The ceasefire holds until roughly Thursday."
    (4 | 5, true) => "Historians will call it a promising start."
    (_, true) => "Peace, at the price of a few bad colds."
  }
}

// What follows a summit's number, to say how its patience was changed.
pub fn patience_note(extra: ExtraPatience) -> Text {
  if extra == 0 { return "" }
  ", patience {if extra > 0 { "+" } else { "" }}{extra} s"
}

pub fn document(counter: Counter, summit: Summit) -> Text {
  kind = if summit.difficulty == :hard { "Hard Summit" } else { "Summit" }
  name = "{kind} No. {summit.number}{patience_note(summit.extra_patience)}"
  rule = "=".repeat(page_width)
  heading = [rule, centered(title(settled_count(counter))), centered(name), rule]
  var parts: List<Text> = [
    heading.join("\n"),
    wrapped(
      "We, the delegates, having nothing better to do while we waited for our coats, have agreed as follows."
    ),
  ]

  for index, clause in counter.agenda {
    parts.push("Article {index + 1}. {article(counter, clause)}")
  }

  for (caption, names) in [
    ("Signed, in their coats", departed(counter, :content)),
    ("Stormed off, and refused to sign", departed(counter, :angry)),
    ("Still waiting when the shutter came down", still_waiting(counter)),
    ("Called out of turn", counter.out_of_turn),
  ] {
    if not names.is_empty() {
      parts.push(wrapped("{caption}: {names.map(country => country.title).join(", ")}."))
    }
  }

  parts.push([rule, centered(tally(counter)), centered(verdict(counter)), rule].join("\n"))
  parts.join("\n\n")
}

fn article(counter: Counter, clause: Clause) -> Text {
  draft = counter.drafts.get(clause) else return "{clause.title} (never discussed)"
  words = draft.wording().trim_end().replace("\n", "\n    ")
  if draft.is_settled() {
    "{clause.title}\n    {words}"
  } else {
    "{clause.title} (unfinished, and not binding)\n    {words}..."
  }
}

fn departed(counter: Counter, mood: Mood) -> List<Country> {
  claim every country: Country {
    result.count_of(country) == counter.departures.count_of(Departure { country, mood })
  }

  counter.departures.filter(departure => departure.mood == mood).map(departure => departure.country)
}

fn still_waiting(counter: Counter) -> List<Country> {
  // With those who have left, that's everybody.
  claim every country: Country {
    result.count_of(country) + counter.departures.count(departure => departure.country == country)
      == counter.appearances(country)
  }

  var waiting = List<Country>()
  for place in 0..place_count {
    if counter.at(place) is some(delegate) { waiting.push(delegate.country) }
  }

  waiting + counter.queue.map(delegate => delegate.country)
}

fn centered(text: Str) -> Text { text.pad_start((page_width + text.size) / 2) }

fn wrapped(paragraph: Str) -> Text {
  var lines = List<Text>()
  for row in tui.wrap([tui.Run { text: paragraph }], page_width) {
    lines.push(row.map(run => run.text).join("").trim_end())
  }

  lines.join("\n")
}
