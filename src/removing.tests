// Someone answers a question about deleting or removing, which a teammate may have overtaken.
import io
import system { FakeDisk, FakeLog }
import ./helpers { doing, review }
import ./user { User, clear_field, dialog_lines, outdated, saved, with_sample }

with Fs, Disk, FileInfo, FileControl = FakeDisk.new(), Log = FakeLog.new()

// Two copies, of which the first is asking whether to delete the only card.
fn asked_to_delete() -> (User, User) {
  var x = User.new()
  expect x.press("nDuplicate\rx").contains("“Duplicate”")
  (x, User.new())
}

// Presses y, whether or not the screen has caught up. The question has to close, and say why.
fn expect_refusal(edit user: User) {
  before = io.read("board.json")
  if each(true, false) { _ = user.wait(1s) }
  screen = user.press("y")
  expect io.read("board.json") == before
  expect screen.contains(outdated) and not screen.contains("y for yes")
}

test "y doesn't delete a card that a teammate has made into real work, until x asks again" {
  var (x, y) = asked_to_delete()
  _ = y.press("e{clear_field}Real work\rLd")
  expect_refusal(edit x)
  for screen in [x.screen(), y.screen()] {
    expect screen.contains("Real work") and screen.contains("#1 0d ready")
  }

  card = copy x.app.board().cards[0]
  expect card.column() == doing and card.history.moves.size == 3
  expect dialog_lines(x.press("x"))[0].starts_with("“Real work”")
  _ = x.press("y")
  expect saved().cards.is_empty()
}

test "nor after any one change to the card, even a move that was taken back" {
  var (x, y) = asked_to_delete()
  _ = y.press(each("b", "J", "u", "e!\r", "L", "Lzy"))
  expect_refusal(edit x)
}

test "it does if the card is as it was, whatever else has changed" {
  var (x, y) = asked_to_delete()
  _ = y.press(each("nAnother\r", "se!\r", "s\te!\r", "bb"))
  expect not x.press("y").contains("y for yes") and saved().find(1) is none
}

test "y is refused if a teammate has deleted the card first, and doesn't take the next one instead" {
  var ann = with_sample(), bo = User.new()
  expect ann.press("ljx").contains("“Crash at login” and its history will be gone.")
  _ = bo.press("ljxy")
  _ = ann.wait(1s)
  expect ann.press("y").contains(outdated)
  expect saved().cards.map(card => card.id) == [1, 2, 3, 4, 5, 7]
}

test "y doesn't remove a lane or a column that a teammate has renamed" {
  var x = User.new(), y = User.new()
  (select, name) = each(("s\tj", "Support"), ("sjj", "Sign-off"), ("sjjj", "Shipped"))
  _ = x.press(select + "x")
  _ = y.press("{select}e{clear_field}{name}\r")
  expect_refusal(edit x)
  expect x.screen().contains(name)
}

test "it does if they've only renamed another" {
  var x = User.new(), y = User.new()
  _ = (x.press("s\tjx"), y.press("s\te!\r"))
  _ = x.press("y")
  expect saved().layout.lane_order == [0]
  _ = (x.press("\tjjx"), y.press("\te!\r"))
  _ = x.press("y")
  expect not saved().layout.column_order.has(review)
}

test "the question stays if the column still has cards, and y works once they've gone" {
  var x = User.new()
  _ = x.press("nA\rLL")
  var y = User.new()
  lines = dialog_lines(x.press("sjjxy"))
  expect lines.has("Review still has cards. Move them out first.")
  _ = y.press("llL")
  expect not x.press("y").contains("y for yes") and not saved().layout.column_order.has(review)
}

test "it stays if the change can't be saved" {
  var x = with_sample()
  Fs.free_bytes = 0
  screen = x.press(each("xy", "s\txy"))
  expect screen.contains("Not saved") and screen.contains("y for yes")
}
