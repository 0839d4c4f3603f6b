// cryptic [--seed N] [--progress FILE]
//
// A tutor for cryptic crossword wordplay, which fills the terminal until the learner quits.
import cli
import io
import screen_io { ScreenIo }
import terminal
import extra/term_ui as ui
import ./app { App }
import ./saving { Destination, Saver, SaverSlot, Slot }
import ./view

// Teaches cryptic crossword wordplay, a piece at a time.
data Options {
  seed: Int?,           // get the same clues each time, and only save with --progress
  progress: cli.File?,  // keep progress in FILE, and not in ~/.cryptic-progress
}

Options is cli.Cli { seed as "--seed N", progress as "--progress FILE" }

fn Options.destination(self) -> Destination {
  if @progress is some(file) { return :named_file(file.path()) }
  if @seed is none { :home_folder } else { :nowhere }
}

// How long the program has to finish after a signal such as SIGTERM.
const time_to_stop = 5s

// Takes over the terminal, runs the view until it ends, and then puts the terminal back.
fn run_on_screen(edit app: App) -> ui.Ending {
  (ending, received) = terminal.full_screen(time_to_stop, screen => with ScreenIo = screen.io() {
    ui.run(edit app, (edit draft, edit provider) => with ui.View = edit provider {
      view.show(edit draft)
      saving.save_changes(edit draft)
    })
  })

  saving.finish(edit app)

  // If a signal stopped the program, it exits by that signal once main has returned.
  if received is some(signal) { Signals.exit_with_signal(signal) }
  ending
}

pub fn main() -> u8 {
  options = cli.read<Options>("cryptic") catch e { return cli.report(e) }
  seed = options.seed else Random.below(Int.max_value())
  (app, saver) = saving.start(options.destination(), seed) catch refusal {
    return io.report(1, match refusal {
      :in_use(path) => "cryptic: {path} is in use by another tutor"
      :not_progress(path) => "cryptic: {path} is damaged, or isn't this tutor's progress"
      :no_folder(path) => "cryptic: {path} is in a folder that doesn't exist"
      :unreadable(cause) => "cryptic: can't read {cause}"
    })
  }

  play(app, saver)
}

fn play(take app: App, take saver: Saver?) -> u8 {
  ending = with SaverSlot = Slot { saver } { run_on_screen(edit app) } catch e {
    return io.report(1, "cryptic: can't use the terminal: {e}")
  }

  match ending {
    :quit => 0
    :interrupted => 130  // as a shell reports Ctrl-C
  }
}
