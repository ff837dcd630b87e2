// Draws the agenda, and a speech bubble over whoever is talking.
import extra/tui { Frame, Style }
import ./clauses { Clause, Draft, ticks_to_settle }
import ./counter { Counter, Pair, ticks_to_swap }
import ./counter_view { face_column }
import ./countries { Country }
import ./stage { bad, brass, faint, good, plain }

const bubble_row = 4
const bubble_width = 62

// Each is a remark and its reply.
const pleasantries = [
  ("Dreadful weather.", "We blame you for it, of course."),
  ("Did you try the salmon?", "I vetoed it."),
  ("How is your president?", "Which one?"),
  ("I admired your walkout.", "Thank you. We rehearsed."),
  ("Is that my pen?", "It has been ours since antiquity."),
  ("Off the record, my feet hurt.", "I can neither confirm nor deny mine."),
  ("My spies speak highly of you.", "Do give them my love."),
  ("Same time next crisis?", "I have it in my diary."),
  ("I never read the draft.", "I never wrote it."),
  ("Do you come here often?", "We occupied it once."),
  ("Your flag was upside down.", "It is a difficult time for us."),
  ("Shall we share a taxi?", "Subject to ratification."),
  ("A full and frank exchange.", "Yes. Sorry about your nose."),
]

pub fn draw(edit frame: Frame, counter: Counter) {
  draw_agenda(edit frame, counter)
  match counter.conversation() {
    some(:negotiation(pair, clause)) => draw_negotiation(edit frame, counter, pair, clause)
    some(:small_talk(pair)) => draw_small_talk(edit frame, counter, pair)
    none => for pair in 0..2 { draw_murmur(edit frame, counter, pair) }
  }
}

fn draw_agenda(edit frame: Frame, counter: Counter) {
  frame.put(1, 0, "Treaty", Style { ..brass, bold: true })
  for index, clause in counter.agenda {
    (mark, style) = if counter.is_settled(clause) {
      ("✓", Style { ..good, bold: true })
    } else if counter.is_lost(clause) {
      ("✗", bad)
    } else {
      ("○", stage.clause_style(counter.agenda, clause))
    }

    frame.put(9 + index * 12, 0, "{mark} {clause.title}", style)
  }
}

fn draw_negotiation(edit frame: Frame, counter: Counter, pair: Pair, clause: Clause) {
  draw_bubble(edit frame, pair, Bubble {
    title: "Settling the {clause.title} clause",
    words: if counter.drafts.get(clause) is some(draft) { "{draft.wording()}▌" } else { "" },
    percent: 100 * counter.progress(clause) / ticks_to_settle,
    style: Style { ..stage.clause_style(counter.agenda, clause), bold: true },
  })
}

fn draw_small_talk(edit frame: Frame, counter: Counter, pair: Pair) {
  left = counter.at(pair) else panic("small talk takes two")
  right = counter.at(pair + 1) else panic("small talk takes two")
  (remark, reply) = pleasantries[(Int(left.country) + 3 * Int(right.country)) % pleasantries.size]
  percent = 100 * counter.small_talk[pair] / ticks_to_swap
  answer = if percent < 30 { "" } else { "\"{reply}\"".pad_start(bubble_width - 4) }
  draw_bubble(edit frame, pair, Bubble {
    title: "Small talk: they will swap what they hold",
    words: "\"{remark}\"\n{answer}",
    percent,
    style: plain,
  })
}

// Neighbors who have nothing left to pass on still talk.
fn draw_murmur(edit frame: Frame, counter: Counter, pair: Pair) {
  if counter.at(pair) is none or counter.at(pair + 1) is none { return }
  middle = (face_column(pair) + face_column(pair + 1)) / 2
  stage.put_centered(edit frame, middle, bubble_row + 2, "( polite murmuring )", faint)
}

data Bubble { title: Text, words: Text, percent: Int, style: Style }

// The bubble's lower edge has a tail for each speaker, and fills in between them.
fn draw_bubble(edit frame: Frame, pair: Pair, bubble: Bubble) {
  left = if pair == 0 { 1 } else { stage.width - 1 - bubble_width }
  stage.put_box(edit frame, left, bubble_row, bubble_width, 4, bubble.style)
  frame.put(left + 2, bubble_row, " {bubble.title} ", bubble.style)
  for row, line in bubble.words.lines() { frame.put(left + 2, bubble_row + 1 + row, line, plain) }

  (from, to) = (face_column(pair), face_column(pair + 1))
  room = to - from - 1
  filled = room * bubble.percent / 100
  bar = "■".repeat(filled) + "·".repeat(room - filled)
  frame.put(from, bubble_row + 3, "┬{bar}┬", bubble.style)
}

test "every clause fits in a bubble, whoever agrees to it" {
  country = Country.all.max_by(country => country.title.size) else panic("there are countries")
  draft = Draft {
    clause: each(Clause.all),
    progress: ticks_to_settle,
    first: country,
    second: country,
  }

  expect draft.wording().lines().all(line => line.size <= bubble_width - 4)
}
