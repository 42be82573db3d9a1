// taskboard [FILE]
//
// Shows a task board on the terminal until the user quits.
import cli
import io
import screen_io { ScreenIo }
import system
import terminal
import zone
import extra/term_ui as ui
import ./access { Access }
import ./app { App }
import ./board_file { BoardFile }
import ./change
import ./view
import ./wrong_clock

// Nothing writes a file but the updates, which take turns with teammates and sync what they save,
// and `access.save_new`, which replaces nothing.
claim never uses files except [
  files.read,
  io.sync_parent,
  io.update,
  io.update_private,
  access.save_new,
  Access.restore,
]

claim never uses io.update_private except [BoardFile.keep_mine]
claim never uses Access.restore except [BoardFile.keep_mine]
claim never uses io.update except [BoardFile.apply, BoardFile.keep_mine]
claim never uses access.save_new except [BoardFile.apply, board_file.save_beside]

claim never uses board_file.save_beside except [
  BoardFile.keep_mine,
  BoardFile.take_rival,
  BoardFile.leave,
]

// Those methods save only at the path that was opened, or beside it, and that's the user's choice.
claim before BoardFile.open(path) {
  any cli.read<Options>(_) returned options { identical(path, options.board_path()) }
}

// No change gets past the questions about its date.
claim never uses change.apply except [wrong_clock.apply_or_ask]

// Nothing is read without a look at what it is, since a pipe might never end. Both readers claim
// that they take one.
claim never uses io.read
claim never uses io.File.read_all except [board_file.read_ordinary, Access.restore]

// A task board that limits work in progress.
data Options {
  file: cli.File?,  // where the board is kept, by default board.json
}

Options is cli.Cli { file as "FILE" }

fn Options.board_path(self) -> Path { @file?.path() else "board.json" }

// How long the program has to finish after a signal such as SIGTERM.
const time_to_stop = 5s

// Takes over the terminal, runs the view until it ends, and then puts the terminal back.
fn run_on_screen(edit app: App) -> ui.Ending {
  (ending, received) = terminal.full_screen(time_to_stop, screen => with ScreenIo = screen.io() {
    ui.run(edit app, (edit draft, edit provider) => with ui.View = edit provider {
      view.show(edit draft)
    })
  })

  // If a signal stopped the program, it exits by that signal once main has returned.
  if received is some(signal) { Signals.exit_with_signal(signal) }
  ending
}

pub fn main() -> u8 {
  options = cli.read<Options>("taskboard") catch e { return cli.report(e) }
  local_zone = zone.local(system.time_zone()) catch e { return io.report(1, "taskboard: {e}") }
  file = BoardFile.open(options.board_path()) catch e {
    return io.report(1, "taskboard: can't read the board: {e}")
  }

  var app = App.new(file, local_zone)
  ending = run_on_screen(edit app) catch e {
    return io.report(1, "taskboard: can't use the terminal: {e}")
  }

  // Ctrl-C, a signal or a closed terminal mustn't lose a board that q would have set aside.
  if ending is :interrupted and not as_cleanup(() => app.leave()) and app.warning is some(why) {
    io.print_error("taskboard: {why}")
  }

  if app.left_in is some(path) { Console.print("Your board is set aside as {path}") }
  match ending {
    :quit => 0
    :interrupted => 130  // as a shell reports Ctrl-C
  }
}
