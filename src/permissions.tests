// Who can read a board that's set aside, or written again after its file was deleted.
import file_details
import io
import json
import sim
import system { FakeDisk, FakeLog }
import tasks
import ./board { Board }
import ./board_file { BoardFile }
import ./helpers { day }
import ./layout { Name }
import ./user { User, saved }

// Its umask is 022.
with Fs, Disk, FileInfo, FileControl = FakeDisk.new(), Log = FakeLog.new()

const file: Path = "board.json"
const aside: Path = "board.json.aside-1"
const team = 50

// The mode, in octal, and the group.
fn permissions(path: Path) -> Text {
  found = file_details.metadata(path, true) else return "missing"
  "{found.mode.to_radix(8, 3)} {found.group}"
}

fn set_permissions(mode: Int, group: Int = 0) {
  file_details.chown(file, none, group)
  file_details.chmod(file, mode)
}

// Someone who has opened a board of two cards. older.json is a copy with one, and has mode 644.
fn with_file(mode: Int, group: Int = 0) -> User {
  var maker = User.new()
  _ = maker.press("nA\r")
  io.save("older.json", io.read(file))
  _ = maker.press("nB\r")
  set_permissions(mode, group)
  User.new()
}

fn restore_older(edit user: User) {
  io.rename("older.json", file)
  expect user.wait(1s).contains("Which board")
}

test "a new board's first save has the usual mode, and an ordinary save keeps the file's" {
  var x = User.new()
  _ = x.press("nA\r")
  expect permissions(file) == "644 0"
  set_permissions(0o660, team)
  _ = x.press("b")
  expect permissions(file) == "660 50"
}

test "q sets a private board aside as private, if its file is cut short" {
  var x = with_file(0o600)
  io.open_to_write(file).resize(10)
  _ = x.press("q")
  expect permissions(aside) == "600 0"
}

test "each board is set aside with the mode that it had, and not the other's" {
  (own, older) = each((0o600, 0o644), (0o644, 0o600))
  var x = with_file(own)
  file_details.chmod("older.json", older)
  restore_older(edit x)
  (key, mode) = each(("2", own), ("1", older))
  _ = x.press(key)
  expect permissions(aside) == "{mode.to_radix(8, 3)} 0"
}

test "a deleted file comes back with its mode and group" {
  (mode, group) = each((0o600, 0), (0o660, team))
  var x = with_file(mode, group)
  before = permissions(file)
  io.remove(file)
  _ = x.press("b")
  expect permissions(file) == before and saved().cards[0].is_blocked
}

test "so does one that a link leads to, and the link stays" {
  io.make_folders("team")
  file_details.make_symlink("team/board.json", file)
  var x = User.new()
  _ = x.press("nA\r")
  file_details.chmod("team/board.json", 0o600)
  _ = x.wait(1s)
  io.remove("team/board.json")
  _ = x.press("b")
  expect permissions("team/board.json") == "600 0" and saved().cards[0].is_blocked
}

test "if its folder is deleted, nothing is saved until that's made again" {
  path: Path = "team/board.json"
  io.make_folders("team")
  var x = User.at(path)
  _ = x.press("nA\r")
  file_details.chmod(path, 0o600)
  _ = x.wait(1s)
  io.remove_tree("team")
  expect x.press("b").contains("Not saved")
  expect x.press("q").contains("can't set the board aside") and not x.session.has_quit()
  io.make_folders("team")
  _ = x.press("b")
  expect permissions(path) == "600 0" and BoardFile.open(path).board().cards[0].is_blocked
}

test "a board that was taken with 2 has its own permissions from then on" {
  var x = with_file(0o644)
  file_details.chmod("older.json", 0o600)
  restore_older(edit x)
  _ = x.press("2")
  io.remove(file)
  _ = x.press("b")
  expect permissions(file) == "600 0"
}

test "1 doesn't leave a board in a file that more people can read than could read its own" {
  (own, older, wanted) = each(
    (0o600, 0o644, "600 50"),
    (0o660, 0o644, "660 50"),
    (0o660, 0o660, "660 50"),  // The older copy is another group's.
    (0o644, 0o600, "600 0"),
    (0o644, 0o664, "664 0"),
  )
  var x = with_file(own, team)
  file_details.chmod("older.json", older)
  restore_older(edit x)
  _ = x.press("1")
  expect permissions(file) == wanted and saved().cards.size == 2
  io.remove(file)
  _ = x.press("b")
  expect permissions(file) == wanted
}

test "nor if its file was deleted, and a teammate has started a new board there" {
  var x = with_file(0o600)
  io.remove(file)
  var y = User.new()
  _ = (y.press("nC\r"), x.wait(1s))
  _ = x.press("1")
  expect permissions(file) == "600 0" and permissions(aside) == "644 0"
}

test "if the group or the mode can't be set, it's saved for its owner alone" {
  var x = with_file(0o664, team)
  io.remove(file)
  if each(true, false) {
    FileControl.chown_in.answer_next(:failed(:denied))
  } else {
    FileControl.chmod_in.answer_next(:failed(:denied))
  }

  (key, path) = each(("b", file), ("q", aside))
  _ = x.press(key)
  expect permissions(path).starts_with("600")
  expect json.decode_saved<Board>(io.read(path)) == x.app.board()
}

test "two people who write a deleted file again at once keep its permissions, and both changes" {
  _ = with_file(0o660, team)
  first = BoardFile.open(file)
  io.remove(file)
  titles: List<Name> = ["Ann's", "Bo's"]
  var is_saved = List<Bool>()
  simulate(only: [:slow], () => {
    is_saved = tasks.map(titles, title => {
      var own = copy first
      own.apply(:add_card(title, 0, false), day(1)) catch e {
        expect e is io.Error { reason: :busy, .. }
        return false
      }

      true
    })
  })

  expect permissions(file) == "660 50"
  expect titles.map(title => saved().cards.any(card => card.title == title)) == is_saved
}

test "whatever fails as a deleted file is written again, it's no more open, and the screen is true" {
  var x = with_file(0o660, team), screen = ""
  io.remove(file)
  simulate(() => screen = x.press("b"))
  if screen.contains("Not saved") { expect not io.exists(file) }
  Disk.restart(Sim.below(9))
  expect permissions(file) is "missing" | "660 50" | "600 50" | "600 0"
  if x.app.warning is none { expect saved().cards[0].is_blocked }
}

// ## Any permissions, and any way to lose the file

type Loss = deleted | damaged | replaced

// Whatever takes the board's place is open to everyone. Returns the keys that then save the board,
// each with where it's saved.
fn lose_file(edit user: User, loss: Loss) -> List<(Text, Path)> {
  match loss {
    :deleted => {
      io.remove(file)
      return [("b", file), ("q", aside)]
    }
    :damaged => io.open_to_write(file).resize(10)
    :replaced => io.save(file, io.read("older.json"))
  }

  set_permissions(0o666)
  _ = user.wait(1s)
  if loss is :damaged { [("q", aside)] } else { [("q", aside), ("2", aside)] }
}

// Presses the key, and looks at the disk as it was after any one of the steps that this took. No
// new file may let in anyone that this mode and group don't. That includes hidden files, and empty
// ones, which someone could open and read later.
fn press_without_exposing(edit user: User, key: Str, mode: Int, group: Int) {
  before = io.list(".").map(entry => entry.stat.inode)
  (began, most_steps) = (Disk.changes_tried, 12)
  Disk.snapshot_at = each(0..=most_steps)
  _ = user.press(key)
  expect Disk.changes_tried - began <= most_steps

  with Fs, Disk, FileInfo, FileControl = Disk.at_snapshot() {
    for entry in io.list(".").filter(entry => not before.has(entry.stat.inode)) {
      found = file_details.metadata("./{entry.name}", false) else panic("it was listed")
      allowed = if found.group == group { mode } else { mode & 0o700 }
      expect (entry.name, found.mode & ~allowed) == (entry.name, 0)
    }
  }
}

type Bits = Int where 0 <= it <= 0o77
type Sighting = at_start | by_looking | by_saving | by_teammates_save

test "a board gets the permissions that it was last seen with, and never more" (
  earlier: Bits,
  latest: Bits,
  is_teams: Bool,
  sighting: Sighting,
  loss: Loss,
) {
  set_time_limit(120s)
  var x = with_file(0o600 | earlier)
  (mode, group) = (0o600 | latest, if is_teams { team } else { 0 })
  set_permissions(mode, group)
  wanted = permissions(file)
  match sighting {
    :at_start => x = User.new()
    :by_looking => _ = x.wait(1s)
    :by_saving => _ = x.press("u")
    :by_teammates_save => {
      var y = User.new()
      _ = (y.press("u"), x.wait(1s))
    }
  }

  (key, path) = sim.one_of(lose_file(edit x, loss))
  own = copy x.app.board()
  press_without_exposing(edit x, key, mode, group)
  expect permissions(path) == wanted
  expect json.decode_saved<Board>(io.read(path)) == if key == "b" { x.app.board() } else { own }
}
