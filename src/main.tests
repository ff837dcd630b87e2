// These tests run the real main on a fake terminal. Time is simulated, so waiting takes no time.
import sockets { FakeSignals }
import system { FakeEnv, FakeLog, FakeStdin, FakeStdout }
import unix { FakeTerminal }
import extra/tui
import ./game { Game }
import ./helpers { dealt, run_to_end, summit }
import ./legibility

with Env = FakeEnv.new(),
  Log = FakeLog.new(),
  Signals = FakeSignals.new(),
  Stdin = FakeStdin { input: [], stays_open: true },
  Stdout, Console = FakeStdout.new(),
  Terminal = FakeTerminal.new()

test "q puts the terminal back, and prints the treaty" {
  // If the q were lost, the program would rightly keep running.
  run_as_written()
  Stdin.after(1s, "\r")
  Stdin.after(2s, "qq")
  expect main() == 0 and Terminal.mode is :normal
  expect Stdout.out.contains(" 01 ") and Stdout.out.contains("0 of 6 clauses settled")
}

test "there's no treaty if the cloakroom never opened" {
  run_as_written()
  Stdin.after(1s, "q")
  expect main() == 0 and not Stdout.out.contains("Article")
}

// The treaty of a cloakroom that's closed as soon as it opens.
fn blank_treaty(chosen: Summit) -> Text { treaty.document(dealt(chosen).counter, chosen) }

test "--seed chooses the summit" {
  run_as_written()
  Env.arguments = ["--seed", "4294967295"]
  Stdin.after(1s, "\rqq")
  expect main() == 0
  expect Stdout.out.contains(blank_treaty(summit(4294967295)))
}

test "--hard deals a hard summit, and so does h on the opening card" {
  run_as_written()
  (options, keys, is_hard) = each(
    ("--hard --seed 1815", "\rqq", true),
    ("--seed 1815", "h\rqq", true),
    ("--seed 1815", "hh\rqq", false),
    ("--seed 1815", "\rphq", false),
    ("--hard --seed 1815", "h\rqq", false),
  )
  choose(options)
  Stdin.after(1s, keys)
  expect main() == 0
  chosen = summit(1815, if is_hard { :hard } else { :ordinary })
  expect Stdout.out.ends_with("{blank_treaty(chosen)}\n")
  expect Stdout.out.contains(
    if is_hard { "  Hard Summit No. 1815\n" } else { "  Summit No. 1815\n" }
  )
}

test "--hard by itself deals a random hard summit, whose number deals it again" {
  run_as_written()
  Env.arguments = ["--hard"]
  Stdin.after(1s, "\rqq")
  expect main() == 0
  number = printed_number()
  expect Stdout.out.contains(blank_treaty(summit(number, :hard)))
}

fn printed_number() -> u32 {
  rest = Stdout.out.cut_bytes("Summit No. ").1 else panic("the treaty has no number")
  u32(rest.cut('\n').0.cut(',').0.trim().to_int() else panic("that isn't a number"))
}

test "the number on a random summit's treaty deals that summit again" {
  run_as_written()
  Stdin.after(1s, "\rqq")
  expect main() == 0
  number = printed_number()
  expect Stdout.out.contains(blank_treaty(summit(number)))
}

test "an evening that runs to its end prints its treaty, after Enter" {
  set_time_limit(120s)
  run_as_written()
  Env.arguments = ["--seed", "1"]
  Stdin.after(1s, "\r")
  Stdin.after(10m, "\r")
  var game = Game.new(summit(1))
  run_to_end(edit game)
  expect main() == 0 and Terminal.mode is :normal
  expect Stdout.out.ends_with("{treaty.document(game.counter, summit(1))}\n")
}

test "one q on the closing card prints the treaty, with an unfinished clause cut short" {
  set_time_limit(120s)
  run_as_written()
  choose("--seed 1815")
  Stdin.after(1s, "\r")
  Stdin.after(270s, "q")
  expect main() == 0
  expect Stdout.out.contains(
    "Article 5. River (unfinished, and not binding)\n    Haggleburg shall have the left ba...\n"
  )
}

// If this has to change, so does the example in README.md.
const first_treaty = """
  ==================================================================
                       THE CLOAKROOM MEMORANDUM
                           Summit No. 1815
  ==================================================================

  We, the delegates, having nothing better to do while we waited for
  our coats, have agreed as follows.

  Article 1. Herring (never discussed)

  Article 2. Clocks
      The Dithers shall give back the missing hour,
      and Drizzlemark shall not ask where it has been.

  Article 3. Border (never discussed)

  Article 4. Goose (never discussed)

  Article 5. River (never discussed)

  Article 6. Apology (never discussed)

  Signed, in their coats: The Dithers.

  Still waiting when the shutter came down: Upper Ulk, Ennuy,
  Drizzlemark, Outer Moot, Quibbland, Grudgistan, Haggleburg,
  Snubia, Lower Ulk, Costa Bravado, Vostrania, San Tedio, Pomerell.

  ==================================================================
             1 of 6 clauses settled, 1 of 14 signatures.
     Fine words, but too few signed them. The pigeons nest in it.
  ==================================================================
  """

test "the first game in README.md prints the treaty that's shown, for a quick or a slow player" {
  run_as_written()
  choose("--seed 1815")
  delay = each(500ms, 15s)
  Stdin.after(1s, "\r ")
  Stdin.after(10s + delay, "2")
  Stdin.after(11s + delay * 2, "qq")
  expect main() == 0 and Stdout.out.ends_with("{first_treaty}\n")
}

test "a seed that's out of range is refused" {
  Env.arguments = ["--seed", each("-1", "4294967296", "goose")]
  expect main() == 2
}

fn choose(options: Str) { Env.arguments = options.words().map(word => "{word}") }

test "the treaty's heading has the patience, unless that's 0" {
  run_as_written()
  (options, keys, heading) = each(
    ("--seed 1815 --patience 20", "", "Summit No. 1815, patience +20 s"),
    ("--seed 1815 --patience +25", "", "Summit No. 1815, patience +25 s"),
    ("--seed 2 --patience -25", "", "Summit No. 2, patience -25 s"),
    ("--hard --seed 1 --patience -10", "", "Hard Summit No. 1, patience -10 s"),
    ("--hard --seed 71 --patience -11", "", "Hard Summit No. 71, patience -11 s"),
    ("--seed 42 --patience -5", "h", "Hard Summit No. 42, patience -5 s"),
    ("--seed 42 --patience -5", "hh", "Summit No. 42, patience -5 s"),
    ("--seed 2 --patience -25", "h", "Summit No. 2, patience -25 s"),
    ("--seed 1815 --patience 0", "", "Summit No. 1815"),
  )
  choose(options)
  Stdin.after(1s, "{keys}\rqq")
  expect main() == 0 and Stdout.out.contains("  {heading}\n")
}

test "a random summit takes any patience, with or without h, and its heading deals it again" {
  set_time_limit(120s)
  run_as_written()
  (extra, is_hard, presses_h) = (each(-25, -15, 25), each(false, true), each(false, true))
  choose("--patience {extra} {if is_hard { "--hard" } else { "" }}")
  Stdin.after(1s, if presses_h { "h\rqq" } else { "\rqq" })
  expect main() == 0
  chosen = summit(printed_number(), if is_hard != presses_h { :hard } else { :ordinary }, extra)
  expect Stdout.out.ends_with("{blank_treaty(chosen)}\n")
}

test "a patience that can't be used is refused in one line, with no game" {
  (options, reason) = each(
    ("--patience 26", "must be -25 to 25"),
    ("--patience -26", "must be -25 to 25"),
    ("--patience 1.5", "has to be an integer"),
    ("--patience lots", "has to be an integer"),
    ("--patience", "needs a value"),
    ("--seed 1815 --patience -25", "no way was found to win summit 1815"),
    ("--hard --seed 2 --patience -25", "no way was found to win hard summit 2"),
  )
  choose(options)
  expect main() == 2 and Stdout.out.is_empty() and Log.lines.size == 1
  expect Log.lines[0].contains("--patience") and Log.lines[0].contains(reason)
}

test "a summit that needs a call in the first half second is refused" {
  run_as_written()
  choose("--hard --seed 71 --patience -12")
  Stdin.after(1s, "q")
  expect main() == 2 and Stdout.out.is_empty() and Log.lines.size == 1
  expect Log.lines[0].contains("no way was found to win hard summit 71")
}

test "Ctrl-C isn't a success" {
  run_as_written()
  Stdin.after(1s, "\r\x03")
  expect main() == 130 and not Stdout.out.contains("Article")
}

test "the terminal is put back after SIGTERM" {
  run_as_written()  // If the signal were lost, the program would rightly keep running.
  Signals.after(1s, :term)
  _ = main()
  expect Terminal.mode is :normal and Signals.exit_signal == :term
}

test "the game says so if there's no terminal" {
  Terminal.attached = false
  expect main() == 1 and Log.lines.any(line => line.contains("can't use the terminal"))
}

const leave_full_screen = "\x1b[?1049l"

// Returns a terminal emulator that has been sent this output.
fn terminal_after(output: [u8]) -> tui.Pane {
  var pane = tui.Pane.new(120, 40, 100)
  _ = pane.push(output)
  pane
}

fn choose_summit_42_in_a_large_window() {
  Env.arguments = ["--seed", "42"]
  Env.vars["TERM"] = "xterm-256color"
  Terminal.columns = 120
  Terminal.rows = 40
}

test "the briefing, the game and a pause are light on dark, across the whole window" {
  run_as_written()
  choose_summit_42_in_a_large_window()
  (keys, words) = each(("", "open the cloakroom"), ("\r", "Goose"), ("\rp", "Paused"))
  if not keys.is_empty() { Stdin.after(1s, keys) }
  Stdin.after(3s, "\x03")
  _ = main()
  screen = terminal_after(Stdout.out.cut_bytes(leave_full_screen).0).frame(0)
  expect screen.text().contains(words)
  expect legibility.first_flaw(screen) == none
}

test "however the game ends, the treaty and the prompt are in the terminal's own colors" {
  run_as_written()
  choose_summit_42_in_a_large_window()
  Stdin.after(1s, "\r")
  match each(0..4) {
    0 => Stdin.after(2s, "qq")
    1 => Stdin.after(2s, "\x03")
    2 => Signals.after(2s, each(:term, :hup, :int, :quit))
    else => Stdin.stays_open = false
  }

  exit_code = main()
  screen = terminal_after(concat([Stdout.out, "prompt>"])).frame(0)
  expect screen.text().contains("prompt>") and screen.text().contains("Article") == (exit_code == 0)
  expect screen.runs().all(row => row.all(run => run.style == tui.Style {}))
}
