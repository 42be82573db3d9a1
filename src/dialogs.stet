// The boxes that open over the board. Esc closes any of them.
import extra/term_ui as ui
import extra/tui { Style }
import ./app { App, Dialog }
import ./change { Change }
import ./layout { Name }

pub const warning_style = Style { color: :red, bold: true }

pub fn show(edit app: App, dialog: Dialog) {
  match dialog {
    :new_card(lane, is_urgent) => {
      title = if is_urgent { "New urgent card" } else { "New card" }
      ask_name(edit app, title, name => :add_card(name, lane, is_urgent))
    }
    :reopen(id, to) => {
      question = "Its age will count the days since it was finished."
      confirm(edit app, "Reopen #{id}?", question, :card(id, :move(layout.done, to)))
    }
  }
}

fn frame(edit app: App, title: Str, hint: Str, contents: fn(edit App)) {
  ui.dialog("dialog", title, width: :fixed(60), () => {
    contents(edit app)
    if app.warning is some(warning) { ui.text(warning, style: warning_style) }
    ui.label(hint, style: Style { dim: true }, align: :right)
    if ui.is_pressed(:escape) { app.close() }
  })
}

fn ask_name(edit app: App, title: Str, change_for: fn(Name) -> Change) {
  frame(edit app, title, "Enter saves, Esc cancels", (edit state) => {
    if not ui.text_input("name", edit state.typed) { return }
    if layout.parse_name(state.typed) is some(name) {
      state.submit(change_for(name))
    } else {
      state.warning = "It can't be blank."
    }
  })
}

fn confirm(edit app: App, title: Str, consequence: Str, wanted: Change) {
  frame(edit app, title, "y for yes, n for no", (edit state) => {
    ui.text(consequence)
    if ui.is_pressed(:char('y')) { state.submit(wanted) }
    if ui.is_pressed(:char('n')) { state.close() }
  })
}
