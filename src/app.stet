// The state of the interface, and what the user can do to it.
import time { Date }
import zone { Zone }
import ./board { Board }
import ./board_file { BoardFile }
import ./grid { Cursor }
import ./overview { Overview }

pub type App {
  file: BoardFile,
  zone: Frozen<Zone>,
  pub readonly seen: Frozen<Overview>,
  pub readonly cursor: Cursor = Cursor {},
}

pub fn App.new(take file: BoardFile, take zone: Zone) -> App {
  seen = Frozen.of(Overview.new(file.board.value, today_in(zone)))
  App { file, zone: Frozen.of(zone), seen }
}

fn today_in(zone: Zone) -> Date { zone.to_local(Clock.now()).date }

pub fn App.board(self) -> read Board { @file.board.value }
