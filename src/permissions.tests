// Who can read a board that's set aside, or written again after its file was deleted.
import file_details
import io
import system { FakeDisk, FakeLog }
import ./user { User, saved }

// Its umask is 022.
with Fs, Disk, FileInfo, FileControl = FakeDisk.new(), Log = FakeLog.new()

const file: Path = "board.json"
const aside: Path = "board.json.aside-1"
const team = 50

// The mode, in octal, and the group.
fn permissions(path: Path) -> Text {
  found = file_details.metadata(path, true) else return "missing"
  "{found.mode.to_radix(8, 3)} {found.group}"
}

fn set_permissions(mode: Int, group: Int = 0) {
  file_details.chown(file, none, group)
  file_details.chmod(file, mode)
}

// Someone who has opened a board of two cards. older.json is a copy with one, and has mode 644.
fn with_file(mode: Int, group: Int = 0) -> User {
  var maker = User.new()
  _ = maker.press("nA\r")
  io.save("older.json", io.read(file))
  _ = maker.press("nB\r")
  set_permissions(mode, group)
  User.new()
}

fn restore_older(edit user: User) {
  io.rename("older.json", file)
  expect user.wait(1s).contains("Which board")
}

test "a new board's first save has the usual mode, and an ordinary save keeps the file's" {
  var x = User.new()
  _ = x.press("nA\r")
  expect permissions(file) == "644 0"
  set_permissions(0o660, team)
  _ = x.press("b")
  expect permissions(file) == "660 50"
}

test "q sets a private board aside as private, if its file is cut short" {
  var x = with_file(0o600)
  io.open_to_write(file).resize(10)
  _ = x.press("q")
  expect permissions(aside) == "600 0"
}

test "each board is set aside with the mode that it had, and not the other's" {
  (own, older) = each((0o600, 0o644), (0o644, 0o600))
  var x = with_file(own)
  file_details.chmod("older.json", older)
  restore_older(edit x)
  (key, mode) = each(("2", own), ("1", older))
  _ = x.press(key)
  expect permissions(aside) == "{mode.to_radix(8, 3)} 0"
}

test "a deleted file comes back with its mode and group" {
  (mode, group) = each((0o600, 0), (0o660, team))
  var x = with_file(mode, group)
  before = permissions(file)
  io.remove(file)
  _ = x.press("b")
  expect permissions(file) == before and saved().cards[0].is_blocked
}
