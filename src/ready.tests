// The ready mark, as people use it.
import io
import system { FakeDisk, FakeLog }
import ./helpers { doing, review }
import ./user { User, dialog_lines, escape, saved }

with Fs, Disk, FileInfo, FileControl = FakeDisk.new(), Log = FakeLog.new()

const outdated = "Someone else has just changed that."

// Each saved card's column, and whether it's ready there.
fn places() -> List<(Size, Bool)> {
  saved().cards.map(card => (card.column(), card.history.is_ready()))
}

test "d puts the mark on and takes it off, and the history lists both" {
  var ann = User.new()
  expect ann.press("nA\rLd").contains("#1 0d ready")
  _ = ann.wait(24h)
  expect not ann.press("d").contains("1d ready")
  expect dialog_lines(ann.press("\r")).last_items(3)
    == ["2027-03-01 marked ready in Doing", "2027-03-02 no longer ready in Doing", "Esc closes"]
}

test "a tile with no room for the word has a tick" {
  var ann = User.new()
  expect ann.press("NA\rLdb").contains("#1 0d ✓!✗")
}

test "d is refused outside a work column" {
  var ann = User.new()
  (keys, column) = each(("", "To do"), ("LLL", "Done"))
  _ = ann.press("nA\r" + keys)
  before = io.read("board.json")
  expect ann.press("d").contains("{column} isn't a work column")
  expect io.read("board.json") == before
}

test "a move to another column takes the mark off, and no other edit does" {
  var ann = User.new()
  _ = ann.press("nA\rLdJe!\rub")
  expect places() == [(doing, true)]
  _ = ann.press(each("L", "H", "HL", "LH", "mjj\r"))
  expect not saved().cards[0].history.is_ready()
}

test "a column stays a work column while it holds a ready card, even one that hasn't appeared" {
  var ann = User.new(), bo = User.new()
  _ = bo.press("nA\rLd")
  expect ann.press("sjw").contains("Doing holds a ready card")
  expect saved().layout.is_work(doing)
  _ = ann.press(escape + "ldsw")
  expect not saved().layout.is_work(doing)
}

test "d is refused if a teammate has just moved the card" {
  var x = User.new()
  _ = x.press("nA\rL")
  var y = User.new()
  _ = y.press("lL")
  expect x.press("d").contains(outdated) and places() == [(review, false)]
}

test "two people who both mark a card leave it with one mark" {
  var x = User.new()
  _ = x.press("nA\rL")
  var y = User.new()
  _ = y.press("ld")
  expect x.press("d").contains("#1 0d ready") and saved().cards[0].history.moves.size == 3
}
