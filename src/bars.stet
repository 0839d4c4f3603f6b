// The bars at the top and the bottom of every screen.
import extra/term_ui as ui
import extra/tui { Run, Style }
import ./app { App }

pub const dim = Style { dim: true }

const warning = "Not saved"

pub fn header(app: App, title: Str) {
  claim any ui.label(content: content) returned _ { content == "Credit {app.credit}" }

  ui.row(gap: 2, () => {
    ui.label("Cryptic Clues in Layers", style: Style { bold: true })
    ui.label(title, style: Style { color: :cyan })
    ui.spacer()
    if app.not_saved is not none {
      // Its width is fixed, or a narrow window would cut it short.
      ui.label(warning, style: Style { color: :red, bold: true }, width: :fixed(warning.size))
    }

    ui.label("Credit {app.credit}", style: Style { color: :green, bold: true })
  })

  ui.separator()
}

// `ui.key_help` would leave out the keys that an input or a list handles.
pub fn key_bar(keys: [(Str, Str)]) {
  runs = keys.flat_map(((key, action)) => {
    [Run { text: key, style: Style { bold: true } }, Run { text: " {action}   ", style: dim }]
  })

  ui.separator()
  ui.styled_text(runs, wraps: false)
}
