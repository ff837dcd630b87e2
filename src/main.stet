// cloakroom [--hard] [--seed N] [--patience N]
//
// Plays one game of Cloakroom Diplomacy on the terminal, and prints the treaty.
import cli
import io
import screen_io { ScreenIo }
import terminal
import extra/term_ui as ui
import ./summits { ExtraPatience, Summit }
import ./treaty
import ./vetting
import ./view { App }

// Fetch coats at a failed summit, and keep the right delegates waiting together.
data Options {
  seed: u32?,                   // play this summit, and not a random one
  hard: Bool,                   // play a summit that can't be won without calling out of turn
  patience: ExtraPatience = 0,  // add N seconds to every delegate's patience
}

Options is cli.Cli { seed as "--seed N", patience as "--patience N" }

// How long the program has to finish after a signal such as SIGTERM.
const time_to_stop = 5s

// Takes over the terminal, runs the view until it ends, and then puts the terminal back.
fn run_on_screen(edit app: App) -> ui.Ending {
  (ending, received) = terminal.full_screen(time_to_stop, screen => with ScreenIo = screen.io() {
    ui.run(edit app, (edit draft, edit provider) => with ui.View = edit provider {
      view.show(edit draft)
    })
  })

  // If a signal stopped the program, it exits by that signal once main has returned.
  if received is some(signal) { Signals.exit_with_signal(signal) }
  ending
}

fn main() -> u8 {
  options = cli.read<Options>("cloakroom") catch e { return cli.report(e) }
  summit = Summit {
    number: options.seed else vetting.random_number(options.patience),
    difficulty: if options.hard { :hard } else { :ordinary },
    extra_patience: options.patience,
  }

  game = vetting.deal_or_refuse(summit) else {
    kind: LogLine = if summit.difficulty == :hard { "hard summit" } else { "summit" }
    return cli.report(
      cli.invalid(
        "cloakroom",
        "no way was found to win {kind} {summit.number} in full with --patience {summit.extra_patience}",
      )
    )
  }

  var app = App { game }
  ending = run_on_screen(edit app) catch e {
    return io.report(1, "cloakroom: can't use the terminal: {e}")
  }

  if ending is :interrupted { return 130 }  // as a shell reports Ctrl-C
  if app.phase is not :briefing {
    Console.print(treaty.document(app.game.counter, app.game.summit))
  }

  0
}
