// What happens to an open board when its file is deleted, or another is put in its place.
import io
import system { FakeDisk, FakeLog }
import ./board { Board }
import ./user { User, saved }

with Fs, Disk, FileInfo, FileControl = FakeDisk.new(), Log = FakeLog.new()

fn titles(board: Board) -> Text { board.cards.map(card => card.title).join(" ") }

// Starts a copy of the program, and adds a card for each word.
fn after_adding(words: Str) -> User {
  var user = User.new()
  for title in words.words() { _ = user.press("n{title}\r") }
  user
}

test "a newly started copy's board doesn't wipe one whose file was deleted" {
  var x = after_adding("A B C")
  io.remove("board.json")
  _ = after_adding("D")
  _ = x.wait(1s)
  expect titles(x.app.board()) == "A B C"
}

test "a waiting question doesn't delete another board's card of the same number" {
  var x = after_adding("A")
  backup = io.read("board.json")
  expect x.press("nB\rx").contains("Delete #2?")
  io.save("board.json", backup)
  _ = after_adding("P Q R")
  screen = x.press("y")
  expect titles(saved()) == "A P Q R"
  expect screen.contains("Not saved")
}
