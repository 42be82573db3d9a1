// Taking back a line of a card's history, as people do it.
import clock { FakeClock }
import io
import system { FakeDisk, FakeLog }
import tasks
import ./fake_clock { set_clock }
import ./helpers { doing, review, to_do }
import ./layout { done }
import ./user { User, dialog_lines, escape, outdated, saved }

with Fs, Disk, FileInfo, FileControl = FakeDisk.new(), Log = FakeLog.new(), Clock = FakeClock.new()

// Someone who has pressed these keys on these dates, starting from a new board.
fn after_pressing(days: [(Str, Str)]) -> User {
  var user = User.new()
  for (date, keys) in days {
    set_clock(date)
    _ = user.press(keys)
  }

  user
}

// Presses z and y, which has to be the only question, and returns the screen.
fn take_back(edit user: User) -> Text {
  expect user.press("z").contains("Take back this line of #1?")
  screen = user.press("y")
  expect user.app.dialog is none and user.app.warning is none and user.selected_id() == 1
  screen
}

// Opens the history or the report, and closes it again.
fn look_at(edit user: User, key: Str) -> List<Text> {
  lines = dialog_lines(user.press(key))
  _ = user.press(escape)
  lines
}

fn column() -> Size { saved().cards[0].column() }

test "a card that was reopened by mistake goes back to having taken 3 days" {
  var ann = after_pressing([
    ("2027-01-01", "nA\r"),
    ("2027-01-02", "L"),
    ("2027-01-04", "mjj\r"),
    ("2027-04-01", "HyyL"),
  ])
  expect look_at(edit ann, "\r").has("Age 90d")
  _ = take_back(edit ann)
  expect column() == review
  _ = take_back(edit ann)
  expect column() == done
  expect look_at(edit ann, "\r")[3..] == [
    "Age 3d",
    "In progress 2d",
    "2027-01-01 added to To do",
    "2027-01-02 moved to Doing",
    "2027-01-04 moved to Done",
    "Esc closes",
  ]
  expect not look_at(edit ann, "r").any(line => line.starts_with("Done"))
}

fn with_pulled_card() -> User {
  after_pressing([
    ("2027-01-01", "nA\r"),
    ("2027-01-02", "L"),
    ("2027-01-05", "d"),
    ("2027-01-07", "p"),
    ("2027-01-10", ""),
  ])
}

test "z shows the latest line with its date, and no leaves the file as it was" {
  var ann = with_pulled_card()
  before = io.read("board.json")
  expect dialog_lines(ann.press("z"))[0] == "2027-01-07 moved to Review"
  _ = ann.press(each("n", escape))
  expect ann.app.dialog is none and io.read("board.json") == before
}

test "a card whose pull is taken back has been ready all along" {
  var ann = with_pulled_card()
  screen = take_back(edit ann)
  expect column() == doing and ann.app.cursor.column == 1
  expect screen.contains("#1 8d ready") and screen.contains("Pull next, into Review: #1")
  expect look_at(edit ann, "\r")[1..4] == ["To do 1d 0d ready", "Doing 8d 5d ready", "Age 9d"]
  expect look_at(edit ann, "r").has("Review 0 0 0 -")
}

test "each z takes back the line before, but not the one that added the card" {
  var ann = with_pulled_card()
  _ = take_back(edit ann)
  expect look_at(edit ann, "z")[0] == "2027-01-05 marked ready in Doing"
  expect take_back(edit ann).contains("Nothing to pull")
  expect look_at(edit ann, "\r").has("Doing 8d 0d ready")

  screen = take_back(edit ann)
  expect column() == to_do
  expect screen.contains("#1 9d") and screen.contains("Pull next, into Doing: #1")
  expect not look_at(edit ann, "\r").any(line => line.starts_with("In progress"))

  before = io.read("board.json")
  expect ann.press("z").contains("Adding a card can't be taken back.")
  expect ann.app.dialog is none and io.read("board.json") == before
}

test "the title, lane, urgency and block stay as they are now, and it's all saved" {
  var ann = User.new()
  _ = ann.press("nA\rLJe!\rub")
  screen = take_back(edit ann)
  card = saved().cards[0]
  expect (card.column(), card.lane, card.title) == (to_do, 1, "A!")
  expect card.is_urgent and card.is_blocked and screen.contains("Nothing to pull")
  _ = ann.press("q")
  var again = User.new()
  expect again.press("j") == screen
}

test "a move that was dated by a wrong clock leaves no trace in later dates" {
  var ann = after_pressing([("2027-01-03", "nA\r"), ("2037-01-03", "Ly"), ("2027-01-06", "")])
  expect take_back(edit ann).contains("#1 3d") and column() == to_do
  _ = ann.press("p")
  expect ann.app.dialog is none and column() == doing
  expect "{saved().cards[0].history.latest().on}" == "2027-01-06"
}

// Two copies, which both have a card selected that has come from To do to Doing.
fn two_copies() -> (User, User) {
  var x = User.new()
  _ = x.press("nA\rL")
  var y = User.new()
  _ = y.press("l")
  (x, y)
}

test "y is refused if a teammate has moved the card, or has taken the line back first" {
  var (x, y) = two_copies()
  _ = x.press("z")
  _ = y.press("L")
  expect x.press("y").contains(outdated) and column() == review

  _ = (x.press("z"), y.press("z"))
  screens = [x.press("y"), y.press("y")]
  expect screens.map(screen => screen.contains(outdated)) == [false, true] and column() == doing
  for screen in screens {
    expect screen.contains("Doing 1/3") and not screen.contains("Which board")
  }
}

test "so it is after any other change to the history, whether or not that has appeared" {
  var (x, y) = two_copies()
  _ = x.press("z")
  _ = y.press(each("d", "dd", "LH", "zy", "zymj\r", "xy"))
  before = io.read("board.json")
  if each(true, false) {
    expect dialog_lines(x.wait(1s))[0].ends_with("moved to Doing")
  }

  expect x.press("y").contains(outdated) and io.read("board.json") == before
}

test "and even if the teammate has left the history reading just as it did" {
  var (x, y) = two_copies()
  _ = x.press("z")
  _ = y.press(each("zyL", "Lzy", "dzy"))
  expect saved().cards[0].history.moves == x.app.board().cards[0].history.moves
  expect x.press("y").contains(outdated) and column() == doing
  _ = take_back(edit x)
  expect column() == to_do
}

test "the count of lines taken back is saved only once there is one, and has an end" {
  var ann = User.new()
  _ = ann.press("nA\rLL")
  expect not io.read_text("board.json").contains("taken_back")
  _ = take_back(edit ann)
  field = `"taken_back": `
  io.save("board.json", io.read_text("board.json").replace("{field}1", "{field}{Size.largest()}"))
  var bo = User.new()
  expect bo.press("lzy").contains("as can be counted") and column() == doing
}

test "a teammate's other edits don't stop it" {
  var (x, y) = two_copies()
  _ = x.press("z")
  _ = y.press(each("e!\r", "J", "u", "b", "nB\rL", "nB\rLzy", "sJ", "se!\r"))
  expect not x.press("y").contains(outdated) and column() == to_do and x.selected_id() == 1
}

test "of three people who answer y at the same time, just one takes a line back" {
  var ann = User.new()
  _ = ann.press("nA\rLLL")
  var team = List.filled_by(3, _ => User.new()), screens = List<Text>()
  for edit user in team { _ = user.press("lllz") }
  simulate(only: [:slow], () => {
    screens = tasks.map(team, each_user => {
      var user = copy each_user
      user.press("y")
    })
  })

  refused = screens.count(screen => screen.contains(outdated) or screen.contains("Not saved"))
  expect refused == 2 and column() == review
}

test "if the card can't be as it was, the screen says why, and nothing changes" {
  var (x, y) = two_copies()
  _ = x.press("dpz")
  (keys, why) = each(
    ("nB\rLnC\rLnD\rL", "Doing is full."),
    ("sjxy", "Doing has been removed"),
    ("sjw", "Doing isn't a work column"),
  )
  _ = y.press(keys)
  before = io.read("board.json")
  expect x.press("y").contains(why) and x.press("zy").contains(why)
  expect io.read("board.json") == before
}

test "a line stays if its removal can't be saved" {
  var ann = with_pulled_card()
  Fs.free_bytes = 0
  screen = ann.press("zy")
  expect screen.contains("Not saved") and screen.contains("Review 1/2") and column() == review
  expect ann.app.dialog is none
}
