// What happens when the user's clock is far from every date on the board.
import clock { FakeClock }
import io
import system { FakeDisk, FakeLog }
import time { Date }
import ./helpers { doing, review }
import ./user { User, escape, saved }

with Fs, Disk, FileInfo, FileControl = FakeDisk.new(), Log = FakeLog.new(), Clock = FakeClock.new()

const question = "Is the date right?"

fn set_clock(date: Str) {
  Clock.ms = (Date.parse(date) else panic("no such day")).start_of_day().ms()
}

fn with_one_card() -> User {
  set_clock("2027-01-06")
  var ann = User.new()
  _ = ann.press("nA\r")
  ann
}

test "30 days from the board's only date, p pulls at once" {
  var ann = with_one_card()
  set_clock(each("2027-02-05", "2026-12-07"))
  expect not ann.press("p").contains(question)
  expect saved().cards[0].column() == doing
}

test "31 days from it, p asks and shows both dates, and no leaves the file as it was" {
  var ann = with_one_card()
  before = io.read("board.json")
  today = each("2027-02-06", "2026-12-06")
  set_clock(today)
  screen = ann.press("p")
  expect screen.contains(question) and screen.contains(today) and screen.contains("2027-01-06")
  expect not ann.press(each("n", escape)).contains(question)
  expect io.read("board.json") == before
}

test "after y, the next move that day doesn't ask" {
  var ann = with_one_card()
  set_clock("2027-02-06")
  expect not ann.press("pyL").contains(question)
  expect saved().cards[0].column() == review
}

test "ten years on, adding a card asks, but blocking, retitling or changing lane doesn't" {
  var ann = with_one_card()
  set_clock("2037-01-03")
  _ = ann.press("be!\rJ")
  expect ann.press("nB\r").contains(question)
  expect saved().cards.map(card => (card.title, card.is_blocked, card.lane)) == [("A!", true, 1)]
}

test "the first card on an empty board never asks" {
  var ann = with_one_card()
  set_clock("2037-01-03")
  _ = ann.press("xynB\r")
  expect saved().cards.map(card => card.title) == ["B"]
}
