// The ready mark, as people use it.
import io
import system { FakeDisk, FakeLog }
import ./helpers { doing, review, to_do }
import ./user { User, dialog_lines, escape, outdated, saved }

with Fs, Disk, FileInfo, FileControl = FakeDisk.new(), Log = FakeLog.new()

const hint = "Nothing to pull until a card is ready. Press d"

// Each saved card's column, and whether it's ready there.
fn places() -> List<(Size, Bool)> {
  saved().cards.map(card => (card.column(), card.history.is_ready()))
}

test "d puts the mark on and takes it off, and the history lists both" {
  var ann = User.new()
  expect ann.press("nA\rLd").contains("#1 0d ready")
  _ = ann.wait(24h)
  expect not ann.press("d").contains("1d ready")
  expect dialog_lines(ann.press("\r")).last_items(3)
    == ["2027-03-01 marked ready in Doing", "2027-03-02 no longer ready in Doing", "Esc closes"]
}

test "a tile with no room for the word has a tick" {
  var ann = User.new()
  expect ann.press("NA\rLdb").contains("#1 0d ✓!✗")
}

test "d is refused outside a work column" {
  var ann = User.new()
  (keys, column) = each(("", "To do"), ("LLL", "Done"))
  _ = ann.press("nA\r" + keys)
  before = io.read("board.json")
  expect ann.press("d").contains("{column} isn't a work column")
  expect io.read("board.json") == before
}

test "a move to another column takes the mark off, and no other edit does" {
  var ann = User.new()
  _ = ann.press("nA\rLdJe!\rub")
  expect places() == [(doing, true)]
  _ = ann.press(each("L", "H", "HL", "LH", "mjj\r"))
  expect not saved().cards[0].history.is_ready()
}

test "a column stays a work column while it holds a ready card, even one that hasn't appeared" {
  var ann = User.new(), bo = User.new()
  _ = bo.press("nA\rLd")
  expect ann.press("sjw").contains("Doing holds a ready card")
  expect saved().layout.is_work(doing)
  _ = ann.press(escape + "ldsw")
  expect not saved().layout.is_work(doing)
}

test "p is refused if a teammate has just taken the mark off, and d if they've moved the card" {
  var x = User.new()
  _ = x.press("nA\rLd")
  var y = User.new()
  expect not y.press("ld").contains("0d ready")
  screen = x.press("p")
  expect screen.contains(outdated) and not screen.contains("0d ready")
  expect places() == [(doing, false)]
  _ = y.press("L")
  expect x.press("d").contains(outdated) and places() == [(review, false)]
}

test "two people who both mark a card leave it with one mark" {
  var x = User.new()
  _ = x.press("nA\rL")
  var y = User.new()
  _ = y.press("ld")
  expect x.press("d").contains("#1 0d ready") and saved().cards[0].history.moves.size == 3
}

test "a card is pulled from a work column only once it's ready, and counts there until then" {
  var ann = User.new()
  _ = ann.press("nA\rnB\rnC\rnD\rppp")
  expect places() == [(doing, false), (doing, false), (doing, false), (to_do, false)]
  before = saved()
  expect ann.press("p").contains(hint) and saved() == before
  expect ann.press("kd").contains("Doing 3/3")
  expect ann.press("hL").contains("Doing is full")
  expect ann.press("v").contains("Pull next, into Review: #2 B")
  expect ann.press("p").contains("Pull next, into Doing: #4 D")
  expect places()[1] == (review, false)
}

test "a ready card is suggested before an urgent one that isn't, unless it's blocked" {
  var ann = User.new()
  suggestion = "Pull next, into Review: #2 V"
  expect ann.press("NU\rLnV\rLd").contains(suggestion)
  expect ann.press("b").contains(hint) and places()[1] == (doing, true)
  expect ann.press("bJ").contains(suggestion)
  expect ann.press("HL").contains(hint)
  _ = ann.press("kL")
  expect places() == [(review, false), (doing, false)]
}

test "d is named only if a mark would let something be pulled" {
  var ann = User.new()
  stuck = "Nothing to pull: every card is blocked, or waits for a full column."
  expect ann.press("nA\rLLbnB\rLLbnC\rL").contains(stuck)
  expect ann.press("u").contains(hint)
  expect ann.press("b").contains(stuck)
}

test "p is refused if a teammate has just made the card's column a work column" {
  var x = User.new(), y = User.new()
  _ = x.press("nA\r")
  _ = y.press("sw")
  expect x.press("p").contains(outdated) and places() == [(to_do, false)]
}
