// Types into the built program, PROGRAM, on a terminal of its own, and checks what it draws.
//
// It plays a few short games, for what only the real program shows: that it takes keys from a
// terminal, keeps a second tutor out of its file, and has saved when it's killed. Test the rules
// and the screens in src/view, where that's quicker.
import exec
import net
import settings
import tasks
import extra/tui

// Plays the program's output on `screen`, which is a terminal emulator, until that shows `text`.
fn wait_for(terminal: net.Conn, edit screen: tui.Pane, text: Str) {
  while not screen.frame(0).text().contains(text) {
    output = tasks.limit_waits(10s, () => terminal.next()) catch _ { none }
    _ = screen.push(output else panic("it didn't show {text}, but {screen.frame(0).text()}"))
  }
}

// Its home is the script's own empty folder, so that nobody's real progress is touched.
fn with_tutor<E>(play: fn(exec.Child, net.Conn, edit tui.Pane) fails E) {
  program = settings.program("PROGRAM") else panic("PROGRAM isn't set")
  options = exec.Start {
    input: :terminal,
    output: :terminal,
    rows: 24,
    columns: 80,
    error: :terminal,
    input_permit: exec.any_input(),
    settings: [exec.EnvVar { name: "HOME", value: "." }],
  }

  :started(child) = exec.start(program, options) else panic("it didn't start")
  terminal = Exec.stream(child, :input) else panic("it has no terminal")
  var screen = tui.Pane.new(80, 24, 0)
  play(child, terminal, edit screen)
}

fn main() {
  if Env.args().has("--no-example") { with_tutor(find_no_example) }
  with_tutor(play_and_quit)
  with_tutor(play_and_be_killed)
  with_tutor((_, terminal, edit screen) => wait_for(terminal, edit screen, "3 waiting, 0 due"))
}

// For a build in which a piece of the first screen's example is barred.
fn find_no_example(child: exec.Child, terminal: net.Conn, edit screen: tui.Pane) {
  wait_for(terminal, edit screen, "q quit")
  for text in ["You type the pieces.", "1 Joining", "7 Three layers", "8 Second look"] {
    wait_for(terminal, edit screen, text)
  }

  if screen.frame(0).text().contains("│") { panic("the first screen has a diagram") }
  quit(child, terminal)
}

fn play_and_quit(child: exec.Child, terminal: net.Conn, edit screen: tui.Pane) {
  wait_for(terminal, edit screen, "Three layers")
  terminal.add("\r".bytes)
  wait_for(terminal, edit screen, "0 of 3 pieces")
  terminal.add("qq\r".bytes)
  wait_for(terminal, edit screen, "QQ isn't a piece")
  terminal.add("?????????".bytes)
  wait_for(terminal, edit screen, " definition ")
  wait_for(terminal, edit screen, "Explained!")
  terminal.add("\x1b".bytes)
  wait_for(terminal, edit screen, "✓ 1")
  quit(child, terminal)
}

fn quit(child: exec.Child, terminal: net.Conn) {
  terminal.add("q".bytes)

  // Read to the end, since it can't end while the terminal's buffer is full.
  while tasks.limit_waits(10s, () => terminal.next()) is not none {}
  if not exec.wait_for_end(child) is :exited(0) { panic("it didn't end cleanly") }
}

fn play_and_be_killed(child: exec.Child, terminal: net.Conn, edit screen: tui.Pane) {
  wait_for(terminal, edit screen, "1 waiting, 0 due")
  with_tutor(be_refused)
  terminal.add("\r\r?????????\r?\x0e\x1b".bytes)
  wait_for(terminal, edit screen, "3 waiting, 0 due")
  if Exec.signal(child, :kill, false) is not :done { panic("it couldn't be killed") }
  _ = exec.wait_for_end(child)
}

fn be_refused(child: exec.Child, terminal: net.Conn, edit screen: tui.Pane) {
  wait_for(terminal, edit screen, ".cryptic-progress is in use")
  if not exec.wait_for_end(child) is :exited(1) { panic("a second tutor wasn't refused") }
}
