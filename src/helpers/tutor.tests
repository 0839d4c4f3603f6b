// Runs the real main on a simulated machine, which can have several tutors at once. Call these
// inside `scenarios.run`.
import unix
import extra/tui
import server/scenarios { HostProcess, becomes_true, start_command }
import ./keys { ctrl_c, escape }

pub const fresh = "--seed 4392 --progress mine"

// Starts a tutor, and waits for its menu.
pub fn launch(arguments: Str) -> HostProcess {
  tutor = start_command(arguments, has_terminal: true)
  expect becomes_true(1s, () => screen(tutor).contains("Second look"))
  tutor
}

// Launches a tutor that has no progress yet, and opens its first clue.
pub fn fresh_game(arguments: Str = fresh) -> HostProcess {
  tutor = launch(arguments)
  expect press(tutor, "1").contains("Left tune den (4)")
  tutor
}

pub fn screen(tutor: HostProcess) -> Text {
  var pane = tui.Pane.new(80, 24, 0)
  _ = pane.push(tutor.terminal_output().bytes)
  pane.frame(0).text()
}

// Types the keys, and returns the screen once the tutor has dealt with them.
pub fn press(tutor: HostProcess, keys: Str) -> Text {
  tutor.type_text(keys)
  scenarios.wait(1s)
  screen(tutor)
}

pub type Exit = quit | ctrl_c | signal(unix.SignalKind)

// The ways of leaving that let the tutor finish.
pub const exits = [Exit.quit, :ctrl_c, :signal(:term), :signal(:hup), :signal(:int), :signal(:quit)]

// Ends a tutor, and checks its exit status. To quit, it has to be on a clue.
pub fn leave(tutor: HostProcess, exit: Exit) {
  match exit {
    :quit => {
      _ = press(tutor, escape)
      _ = press(tutor, "q")
      expect tutor.exit_code() == 0
    }
    :ctrl_c => {
      _ = press(tutor, ctrl_c)
      expect tutor.exit_code() == 130
    }
    :signal(kind) => {
      tutor.signal(kind)
      expect tutor.wait_for_exit(1s) == Int(kind.exit_code())
    }
  }
}
