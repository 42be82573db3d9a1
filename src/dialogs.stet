// The boxes that open over a page. Esc closes any of them.
import extra/term_ui as ui
import extra/tui { Style }
import ./app { App, Destination, Dialog }
import ./board { CardId }
import ./change { Change }
import ./direction { step_in_list }
import ./flags { Flag }
import ./layout { Column, ColumnId, Limit, Name }
import ./report
import ./wrong_clock { FarDate }

pub const warning_style = Style { color: :red, bold: true }

pub fn show(edit app: App, dialog: Dialog) {
  match dialog {
    :new_card(lane, is_urgent) => {
      title = if is_urgent { "New urgent card" } else { "New card" }
      ask_name(edit app, title, name => :add_card(name, lane, is_urgent))
    }
    :retitle(id, from) =>
      ask_name(edit app, "Title of #{id}", name => :card(id, :set_title(from, name)))
    :move(id, from, choices) => choose_column(edit app, id, from, choices)
    :reopen(id, to) => {
      question = "Its age will count the days since it was finished."
      confirm(edit app, "Reopen #{id}?", question, :card(id, :move(layout.done, to)))
    }
    :take_back(id, seen, line) => {
      consequence = "{line}\nIt will be gone from the card's history. There's no redo."
      confirm(edit app, "Take back this line of #{id}?", consequence, :card(id, :take_back(seen)))
    }
    :confirm_date(far, wanted) =>
      confirm(edit app, "Is the date right?", explain_dates(far), wanted, far)
    :delete(card) => {
      consequence = "“{card.title}” and its history will be gone."
      confirm(edit app, "Delete #{card.id}?", consequence, :card(card.id, :delete(card)))
    }
    :history(id) => frame(edit app, "History of #{id}", "Esc closes", (edit state) => {
      index = state.board().find(id) else return ui.text("Someone else has deleted this card.")
      report.show_card(state.board().cards[index], state.board().layout, state.seen.today)
    })
    :report => frame(edit app, "Time in each column", "Esc closes", (edit state) => {
      report.show_board(state.board(), state.seen.value)
    })
    :help => frame(edit app, "Keys", "Esc closes", (edit _state) => help())
    :new_column(after) =>
      ask_name(edit app, "New column", name => :layout(:add_column(name, after)))
    :rename_column(id, from) =>
      ask_name(edit app, "Column name", name => :layout(:rename_column(id, from, name)))
    :limit(id, from) => ask_limit(edit app, id, from)
    :remove_column(id, name) => {
      consequence = "The days that cards have spent there will still be reported."
      confirm(edit app, "Remove {name}?", consequence, :layout(:remove_column(id, name)))
    }
    :new_lane(after) => ask_name(edit app, "New lane", name => :layout(:add_lane(name, after)))
    :rename_lane(id, from) =>
      ask_name(edit app, "Lane name", name => :layout(:rename_lane(id, from, name)))
    :remove_lane(id, name) => {
      consequence = "Any cards in it will go to the top lane."
      confirm(edit app, "Remove {name}?", consequence, :layout(:remove_lane(id, name)))
    }
  }
}

fn frame(edit app: App, title: Str, hint: Str, contents: fn(edit App)) {
  ui.dialog("dialog", title, width: :fixed(72), () => {
    contents(edit app)
    if app.warning is some(warning) { ui.text(warning, style: warning_style) }
    ui.label(hint, style: Style { dim: true }, align: :right)
    if ui.is_pressed(:escape) { app.close() }
  })
}

fn ask_name(edit app: App, title: Str, change_for: fn(Name) -> Change) {
  frame(edit app, title, "Enter saves, Esc cancels", (edit state) => {
    if not ui.text_input("name", edit state.typed) { return }
    if layout.parse_name(state.typed) is some(name) {
      state.submit(change_for(name))
    } else {
      state.warning = "It can't be blank."
    }
  })
}

fn ask_limit(edit app: App, id: ColumnId, from: Column) {
  frame(edit app, "Limit for {from.name}", "Enter saves, Esc cancels", (edit state) => {
    if not ui.text_input("limit", edit state.typed, placeholder: "a number of cards, or none") {
      return
    }

    typed = state.typed.trim().lower_ascii()
    if typed == "none" {
      state.submit(:layout(:set_limit(id, from.limit, none)))
    } else if typed.to_int() is some(number) and Limit.of(number) is some(limit) {
      state.submit(:layout(:set_limit(id, from.limit, limit)))
    } else {
      state.warning = "Type a whole number from 1 up, or the word none."
    }
  })
}

fn explain_dates(far: FarDate) -> Text {
  var text = "Today is {far.today} by this clock.\n"
  if far.nearest is some(date) { text += "The nearest date on the board is {date}.\n" }
  if far.ahead is some(date) {
    text += "This would be dated {date}, as the card's latest line is.\n"
  }

  text + "Once it's saved, a date can be removed with z or x, but not edited."
}

fn confirm(edit app: App, title: Str, consequence: Str, wanted: Change, far: FarDate? = none) {
  frame(edit app, title, "y for yes, n for no", (edit state) => {
    ui.text(consequence)
    if ui.is_pressed(:char('y')) { state.submit(wanted, far) }
    if ui.is_pressed(:char('n')) { state.close() }
  })
}

// This is how a card gets past a full column.
fn choose_column(edit app: App, id: CardId, from: ColumnId, choices: [Destination]) {
  frame(edit app, "Move #{id} to", "Enter moves it, Esc cancels", (edit state) => {
    state.choice = ui.list("columns", choices.size, state.choice, height: :at_most(12), row => {
      ui.label(choices[row].name)
    })

    state.choice = step_in_list(state.choice, choices.size)
    if ui.is_pressed(:enter) { state.carry(id, from, choices[state.choice].id) }
  })
}

const key_list: List<(Text, Text)> = [
  ("Arrows, h j k l", "move the cursor"),
  ("Shift-arrows, H J K L", "carry the card along"),
  ("m", "move the card to any column"),
  ("p", "pull the suggested card, marked →"),
  ("d", "mark it ready to pull, or take the mark off"),
  ("z", "take back its latest move or ready mark"),
  ("n, N", "add a card, or an urgent one"),
  ("b, u", "mark it blocked or urgent, or not"),
  ("e", "edit its title"),
  ("x", "delete it"),
  ("Enter", "see its moves, marks, days and ready days"),
  ("r", "report each column's days and ready days"),
  ("s", "set up columns, limits and lanes"),
  ("w, in setup", "make a column a work column, or not"),
  ("q", "quit; every change is already saved"),
]

fn help() {
  for (keys, meaning) in key_list { ui.label("{keys.pad_end(23)}{meaning}") }
  ui.separator()
  ui.label("From a work column, only a ready card is suggested. Once a card has")
  ui.label("been in one, it shows its days in progress, and can become old.")
  ui.label("Short marks: " + Flag.all.map(flag => "{flag.mark} {flag.name}").join("   "))
}
