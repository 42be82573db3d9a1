// Someone at the keyboard. A Session runs the view for them, with no terminal.
import io
import json
import tasks
import zone
import extra/term_ui as ui
import ./app { App }
import ./board { Board }
import ./board_file { BoardFile }
import ./helpers { day, sample_board }
import ./view

pub const escape = "\x1b"
pub const clear_field = "\x15"  // Ctrl-U

// What the screen says when a teammate has overtaken a change.
pub const outdated = "Someone else has just changed that."

pub data User { app: App, session: ui.Session }

// Opens whatever board is in board.json.
pub fn User.new(time_zone: Str = "UTC0") -> User { User.at("board.json", time_zone) }

pub fn User.at(path: Path, time_zone: Str = "UTC0") -> User {
  app = App.new(BoardFile.open(path), zone.local(time_zone))
  var user = User { app, session: ui.Session.new((80, 24)) }
  _ = user.screen()
  user
}

pub fn with_sample() -> User { with_board(sample_board()) }

// Opens the board at noon on day 20.
pub fn with_board(board: Board) -> User {
  _ = tasks.sleep(day(20).start_of_day() + 12h - Clock.now())
  io.save("board.json", json.encode(board))
  User.new()
}

pub fn User.screen(edit self) -> Text {
  @session.render((edit provider) => with ui.View = edit provider { view.show(edit @app) }).text()
}

// Types the keys, and returns the screen.
pub fn User.press(edit self, keys: Str) -> Text {
  @session.send_keys(keys, uses_alt: false)
  @screen()
}

// Lets time pass, and returns the screen.
pub fn User.wait(edit self, time: Duration) -> Text {
  _ = tasks.sleep(time)
  @session.advance(time)
  @screen()
}

pub fn User.selected_id(self) -> Int? { @app.selected()?.id }

pub fn saved() -> Board { json.decode_saved<Board>(io.read("board.json")) }

// The words on each line of the open dialog, without its bars and rules.
pub fn dialog_lines(screen: Str) -> List<Text> {
  rows = screen.lines()
  top = rows.find_where(row => row.contains("╭")) else panic("no dialog is open")
  bottom = rows.find_where(row => row.contains("╰")) else panic("the dialog has no end")
  lines = rows[top + 1..bottom].map(row => {
    inside = row.char_list()[5..75].filter(char => char is not '█' | '░' | '─')
    inside.map(char => "{char}").join("").words().list().join(" ")
  })

  lines.filter(line => not line.is_empty())
}
