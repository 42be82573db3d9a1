// What happens when the user's clock is far from every date on the board, or far behind a card's.
import clock { FakeClock }
import io
import sim
import system { FakeDisk, FakeLog }
import time { Date }
import ./board { Board }
import ./fake_clock { set_clock }
import ./helpers { day, doing, put, review, to_do }
import ./layout { done }
import ./user { User, dialog_lines, escape, saved, with_board, with_sample }

with Fs, Disk, FileInfo, FileControl = FakeDisk.new(), Log = FakeLog.new(), Clock = FakeClock.new()

const question = "Is the date right?"

fn with_one_card() -> User {
  set_clock("2027-01-06")
  var ann = User.new()
  _ = ann.press("nA\r")
  ann
}

test "30 days from the board's only date, p pulls at once" {
  var ann = with_one_card()
  set_clock(each("2027-02-05", "2026-12-07"))
  expect not ann.press("p").contains(question)
  expect saved().cards[0].column() == doing
}

test "31 days from it, p asks and shows both dates, and no leaves the file as it was" {
  var ann = with_one_card()
  before = io.read("board.json")
  today = each("2027-02-06", "2026-12-06")
  set_clock(today)
  screen = ann.press("p")
  expect screen.contains(question) and screen.contains(today) and screen.contains("2027-01-06")
  expect not ann.press(each("n", escape)).contains(question)
  expect io.read("board.json") == before
}

test "after y, the next move that day doesn't ask" {
  var ann = with_one_card()
  set_clock("2027-02-06")
  expect not ann.press("pyL").contains(question)
  expect saved().cards[0].column() == review
}

test "ten years on, adding a card asks, but blocking, retitling or changing lane doesn't" {
  var ann = with_one_card()
  set_clock("2037-01-03")
  _ = ann.press("be!\rJ")
  expect ann.press("nB\r").contains(question)
  expect saved().cards.map(card => (card.title, card.is_blocked, card.lane)) == [("A!", true, 1)]
}

test "the first card on an empty board never asks" {
  var ann = with_one_card()
  set_clock("2037-01-03")
  _ = ann.press("xynB\r")
  expect saved().cards.map(card => card.title) == ["B"]
}

// In steps of five days, so that ties and gaps of just 30 days are common.
type Step = Int where -25 <= it <= 25

test "a key asks just when it would save a far date, and y then does as it would have done" (
  steps: [Step; 5],
  now: Step,
) {
  var board = Board.new()
  _ = put(edit board, doing, added: steps[0] * 5, moved: steps[1] * 5)
  _ = put(edit board, done, added: steps[2] * 5, moved: steps[3] * 5)
  board.set_ready(0, true, day(steps[4] * 5))
  var ann = with_board(board)
  today = now * 5
  set_clock("{day(today)}")

  // Look outward from today, the earlier side first.
  dates = saved_dates()
  var gap = 0
  while not dates.has(day(today - gap)) and not dates.has(day(today + gap)) { gap += 1 }
  nearest = if dates.has(day(today - gap)) { day(today - gap) } else { day(today + gap) }

  dating: List<Text> = ["nB\r", "NB\r", "p", "lL", "lH", "ld", "lm\r", "lllHy", "lllm\ry"]
  others: List<Text> = [
    "lb", "lu", "lJ", "le!\r", "lxy", "lzy", "lllzy", "saX\r", "sJ", "sjl5\r", "s\txy",
  ]
  keys = sim.one_of(dating + others)
  screen = ann.press(keys)
  is_asked = screen.contains(question)
  if is_asked {
    expect saved() == board and screen.contains("Today is {day(today)}")
    _ = ann.press("y")
  }

  expect saved() != board and ann.app.dialog is none
  expect (saved_dates().size == dates.size + 1) == dating.has(keys)
  if dating.has(keys) {
    changed = saved().cards.first_where(card => not board.cards.has(card)) else panic("one is")
    date = changed.history.latest().on
    is_ahead = date.day_number() > day(today + 30).day_number()
    expect is_asked == (gap > 30 or is_ahead)
    expect screen.contains("on the board is {nearest}") == (gap > 30)
    expect screen.contains("would be dated {date}") == is_ahead
  } else {
    expect not is_asked
  }
}

fn saved_dates() -> List<Date> {
  saved().cards.flat_map(card => card.history.moves.map(move => move.on))
}

test "of two dates that are as near, the earlier is shown" {
  var board = Board.new()
  first = each(-20, 60)
  _ = put(edit board, to_do, added: first)
  _ = put(edit board, to_do, added: 40 - first)
  var ann = with_board(board)
  expect ann.press("p").contains("on the board is {day(-20)}")
}

test "y doesn't get a card into a full column" {
  var ann = with_sample()
  set_clock("2037-01-03")
  expect ann.press("L").contains(question)
  expect ann.press("y").contains("Doing is full")
  expect saved().count_in(doing) == 3
}

test "y agrees only to the date that was shown" {
  var ann = with_one_card()
  set_clock("2027-03-01")
  _ = ann.press("p")
  set_clock("2037-01-03")
  expect ann.press("y").contains("Today is 2037-01-03")

  // Ann puts the clock right before she answers.
  set_clock("2027-01-09")
  _ = ann.press("y")
  expect saved_dates().map(date => "{date}") == ["2027-01-06", "2027-01-09"]
}

test "a teammate's date counts before it has appeared" {
  var ann = with_one_card(), bo = User.new()
  set_clock("2027-03-01")
  _ = bo.press("nB\ry")
  expect not ann.press("p").contains(question)
}

test "d asks about a far date, unless it's refused there anyway" {
  var ann = with_one_card()
  _ = ann.press("LnB\r")
  before = io.read("board.json")
  set_clock("2027-02-06")
  expect ann.press("d").contains("To do isn't a work column")
  expect ann.press("ld").contains(question)
  expect not ann.press("n").contains(question) and io.read("board.json") == before
}

test "a mark's date counts as one of the board's, whether it was put on or taken off" {
  var ann = with_one_card()
  _ = ann.press(each("L", "Ld"))
  set_clock("2027-02-05")
  _ = ann.press("d")
  set_clock("2027-03-08")
  expect ann.press("d").contains("on the board is 2027-02-05")
  set_clock("2027-03-07")
  _ = ann.press("nL")
  expect saved().cards[0].column() == review
}

test "no mark or move is dated before the card's last one of either kind" {
  var ann = with_one_card()
  _ = ann.press("L")
  set_clock("2027-01-10")
  _ = ann.press("d")
  set_clock("2027-01-08")
  _ = ann.press("p")
  expect saved().cards[0].column() == review
  expect dialog_lines(ann.press("\r")).has("Doing 4d 0d ready")
  _ = ann.press(escape + "d")
  expect saved_dates()[2..].map(date => "{date}") == ["2027-01-10", "2027-01-10", "2027-01-10"]
}

// ## A card whose latest line is dated far ahead

// It's 2027-01-07, and the selected card is the only one. It's in Doing.
fn with_card_moved(moved: Str, added: Str = "2027-01-03") -> User {
  set_clock(added)
  var ann = User.new()
  _ = ann.press("nA\r")
  set_clock(moved)
  _ = ann.press("Ly")
  set_clock("2027-01-07")
  _ = ann.wait(1s)
  ann
}

fn latest_date() -> Text { "{saved().cards[0].history.latest().on}" }

fn asks_about(screen: Str, dates: [Str]) -> Bool {
  screen.contains(question) and dates.all(date => screen.contains(date))
}

test "d and L ask before they save a date ten years ahead, and no leaves the file as it was" {
  var ann = with_card_moved("2037-01-04")
  before = io.read("board.json")
  screen = ann.press(each("d", "L"))
  expect asks_about(screen, ["2027-01-07", "2037-01-04", "z or x"])
  expect not ann.press(each("n", escape)).contains(question) and io.read("board.json") == before
}

test "a change of lane doesn't ask, and nor does a move once the wrong date is taken back" {
  var ann = with_card_moved("2037-01-04")
  expect not ann.press("J").contains(question) and saved().cards[0].lane == 1
  _ = ann.press("zy")
  expect saved().cards[0].column() == to_do
  expect not ann.press("p").contains(question)
  expect saved().cards[0].column() == doing and latest_date() == "2027-01-07"
}

test "a mark 30 days ahead is saved at once" {
  var ann = with_card_moved("2027-02-06")
  expect not ann.press("d").contains(question)
  expect saved().cards[0].history.is_ready() and latest_date() == "2027-02-06"
}

test "one 31 days ahead asks, and so does the pull after it" {
  var ann = with_card_moved("2027-02-07")
  expect ann.press("d").contains(question) and not ann.press("y").contains(question)
  expect saved().cards[0].history.is_ready() and latest_date() == "2027-02-07"
  expect ann.press("p").contains(question)
}

test "if today is far from the board's dates too, one question shows all three" {
  var ann = with_card_moved("2037-01-04", added: "2026-10-01")
  expect asks_about(ann.press("d"), ["2027-01-07", "2026-10-01", "2037-01-04"])
  expect not ann.press("y").contains(question)
  expect saved().cards[0].history.is_ready() and latest_date() == "2037-01-04"
}

test "y asks again if a teammate has made it another far date" {
  var ann = with_card_moved("2037-01-04", added: each("2027-01-03", "2026-10-01")), bo = User.new()
  _ = ann.press("L")
  set_clock("2047-01-04")
  _ = bo.press("ldy")
  set_clock("2027-01-07")
  expect asks_about(ann.press("y"), ["2047-01-04"]) and saved().cards[0].column() == doing
  _ = ann.press("y")
  expect saved().cards[0].column() == review and latest_date() == "2047-01-04"
}

test "a y for today's date doesn't cover a far one that a teammate has since given the card" {
  var ann = with_card_moved("2026-10-02", added: "2026-10-01"), bo = User.new()
  expect ann.press("L").contains(question)
  set_clock("2037-01-04")
  _ = bo.press("ldy")
  set_clock("2027-01-07")
  expect asks_about(ann.press("y"), ["2037-01-04"]) and saved().cards[0].column() == doing
}

test "there's no question about a line that a teammate has just made" {
  var ann = with_card_moved("2037-01-04"), bo = User.new()
  key = each("d", "L")
  _ = bo.press("l{key}y")
  expect not ann.press(key).contains(question) and saved().cards[0].history.moves.size == 3
}

test "y goes ahead, dated today, if a teammate has taken the far line back" {
  var x = with_card_moved("2027-01-05")
  set_clock("2037-01-04")
  _ = x.press("dy")
  set_clock("2027-01-07")
  var y = User.new()
  expect asks_about(x.press("L"), ["2037-01-04"])
  _ = y.press("lzy")
  expect not x.press("y").contains(question)
  expect saved().cards[0].column() == review and latest_date() == "2027-01-07"
}

test "a y that a full column refuses leaves the question open, and the far date goes no further" {
  set_clock("2027-01-03")
  var ann = User.new()
  _ = ann.press("nA\rnB\rLLnC\rLLhh")
  set_clock("2037-01-04")
  _ = ann.press("mjj\ry")
  set_clock("2027-01-07")
  expect ann.press("H").contains("Reopen #1?")
  expect asks_about(ann.press("y"), ["2037-01-04"])
  expect asks_about(ann.press("y"), ["2037-01-04", "Review is full. Finish something there first."])
  expect saved().cards[0].column() == done
  expect not ann.press("nnD\r").contains(question)
  expect "{saved().cards[3].history.latest().on}" == "2027-01-07"
}
