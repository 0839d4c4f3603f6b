// Plays the tutor's screens with no terminal and no file, and reads what they show.
import extra/term_ui as ui
import ../app { App }
import ../clue { Clue }
import ../progress
import ../view
import ./keys { boat, crate, escape, tablet }

pub data Play { app: App, session: ui.Session }

// With this seed, the first lesson starts with "Left tune den", for L + AIR.
pub fn Play.new(seed: Int = 4392, size: (Int, Int) = (80, 24)) -> Play {
  Play { app: App.new(seed), session: ui.Session.new(size) }
}

// Types these keys, and returns the text on the screen.
pub fn Play.press(edit self, keys: Str) -> Text {
  @session.send_keys(keys)
  @session.render((edit provider) => with ui.View = edit provider { view.show(edit @app) }).text()
}

pub fn Play.clue(self) -> Clue { @app.attempt().clue }

// Goes to the menu from a clue, and types these keys.
pub fn Play.at_menu(edit self, keys: Str = "") -> Text {
  if @app.screen is not :lessons { _ = @press(escape) }
  @press(keys)
}

// Stops the tutor, and starts another on the bytes that it would have saved. Returns its menu.
pub fn Play.restart(edit self, seed: Int = 1) -> Text {
  saved = progress.decode(progress.encode(@app.progress())) else panic("it's whole")
  self = Play { app: App.restore(saved, seed), session: ui.Session.new((80, 24)) }
  expect @app.progress() == saved
  @press("")
}

// Opens the first lesson, and types these keys.
pub fn screen_after(keys: Str) -> Text {
  var play = Play.new()
  play.press("\r{keys}")
}

// At the menu with Credit 11. "Left tune den" is due, and its AIR and LAIR have earned credit.
pub fn with_lair_due() -> Play {
  var play = Play.new()
  _ = play.press("1air\r??lair\r\r{boat}\r{crate}\r{tablet}")
  _ = play.at_menu()
  play
}

// The words on the screen that are all in capitals, which is how it spells a piece.
pub fn spelled_out(screen: Str) -> List<Text> {
  words = screen.split_in(ascii_set_where(byte => byte is not 'A'..='Z' | 'a'..='z')).list()
  words.filter(word => word != "" and word == word.upper_ascii()).map(word => copy word)
}
