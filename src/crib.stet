// The crib sheet: the signals and the shorthand that a beginner couldn't be expected to know. It's
// the same for every clue, so it doesn't say which of them this one uses.
import extra/term_ui as ui
import extra/tui { Run, Style }
import ./app { App }
import ./bars { header, key_bar }
import ./stock { Device }
import ./working

const heading = Style { color: :cyan, bold: true }

pub fn show(edit app: App) {
  header(app, "Crib sheet")
  ui.scroll("crib", () => {
    for device in stock.devices { signal_row(device) }
    ui.label("")
    ui.label("Shorthand", style: heading)
    ui.with_size(height: :fit, (columns, _) => shorthand_columns(columns))
  })

  key_bar([("↑↓", "scroll"), ("Tab", "back to the clue")])
  if ui.is_pressed(:tab) or ui.is_pressed(:escape) { app.screen = :puzzle }
}

fn signal_row(device: Device) {
  name = match device {
    :join => "side by side"
    :wrap => "one in another"
    :change(change) => working.effect(change)
  }

  signals = stock.signals(device).map(signal => copy signal.words).filter(words => words != "")
  ui.row(() => {
    ui.label(name, style: heading, width: :fixed(26))
    ui.text(signals.join(", "), width: :fill)
  })
}

// A solver starts from the clue's word, so these are in the order of their cues.
const shorthand: List<(Text, Text)> = stock.abbreviations
  .flat_map(entry => entry.cues.map(cue => (cue, entry.letters.utf8_lossy())))
  .sorted_by(((cue, letters)) => (cue.lower_ascii(), letters))

const shorthand_width = 19

fn shorthand_columns(columns: Size) {
  rows = shorthand.size.ceil_div(max(columns / shorthand_width, 1))
  ui.row(
    () => for column in shorthand.chunks(rows) {
      ui.column(
        width: :fixed(shorthand_width),
        () => for (cue, letters) in column {
          ui.styled_text([
            Run { text: "{cue} " },
            Run { text: letters, style: Style { bold: true } },
          ])
        },
      )
    }
  )
}
