import file_details
import io
import json
import system { FakeDisk, FakeLog }
import tasks
import ./board { Board }
import ./helpers { day, doing, put, rearranged_board, review, to_do, working_board }
import ./layout { done }
import ./user { User, clear_field, dialog_lines, escape, outdated, saved, with_board, with_sample }

with Fs, Disk, FileInfo, FileControl = FakeDisk.new(), Log = FakeLog.new()

const readme: [u8] = embed "../README.md"

test "README.md's keys take a first card to Done, and give the screen that it shows" {
  var ann = User.new()
  ann.session.resize((80, 12))
  lines = ann.press("nWrite the docs\rpdpdp").lines().map(line => "    {line.trim_end()}\n")
  expect lines.size == 12 and readme.contains("\n\n{lines.join("")}\n")
}

test "the cursor goes through cells and lanes, and stops at the edges" {
  var ann = with_sample()
  steps: List<(Text, Int?)> = [
    ("hk", 7),
    ("l", 4),
    ("j", 6),
    ("\x1b[B", 5),
    ("j", 5),
    ("kk", 4),
    ("lll", 1),
    ("jh", none),
  ]
  for (keys, id) in steps {
    _ = ann.press(keys)
    expect ann.selected_id() == id
  }
}

test "the columns scroll with the cursor, and arrows point to those that are off the screen" {
  var ann = User.new()
  _ = ann.press("sjjaQA\raUAT\raLive\r" + escape)
  (keys, headings) = each(
    ("", " To do 0       │ Doing 0/3     │ Review 0/2    │ QA 0          │ UAT 0         ›"),
    ("lll", "‹Doing 0/3     │ Review 0/2    │ QA 0          │ UAT 0         │ Live 0        ›"),
    ("llllll", "‹Review 0/2    │ QA 0          │ UAT 0         │ Live 0        │ Done 0"),
  )
  expect ann.press(keys).lines()[0].trim_end() == headings
}

test "work in progress gets its rows first, and the first column has the rest" {
  var board = Board.new()
  for _ in 0..12 { _ = put(edit board, to_do, added: 20) }
  for _ in 0..3 { board.set_lane(put(edit board, doing, added: 20), 1) }
  var ann = with_board(board)
  (rows, tile_rows, last_shown) = each((24, 2, 5), (14, 1, 4))
  ann.session.resize((80, rows))
  lines = ann.screen().lines().map(line => "{line}")
  expect lines[1].starts_with(" Features") and lines[1].contains(" +{12 - last_shown} ")
  for id in 1..=last_shown {
    expect lines[2 + (id - 1) * tile_rows].starts_with(" Card {id} ")
  }

  fixes = 2 + last_shown * tile_rows
  expect lines[fixes].starts_with(" Fixes") and not lines[fixes].contains("+")
  for i in 0..3 {
    expect lines[fixes + 1 + i * tile_rows].contains("Card {13 + i}")
  }
}

test "a new card goes to the first column of the cursor's lane, and is carried from there" {
  var ann = User.new()
  expect ann.press("ljn  quit hanging \r").contains("To do 1")
  expect saved().cards.map(card => (card.title, card.lane)) == [("quit hanging", 1)]
  expect ann.press("HL\x1b[1;2CK").contains("Review 1/2")
  expect saved().cards[0].history.moves.map(move => move.to) == [to_do, doing, review]
  expect saved().cards[0].lane == 0
}

test "keys follow the team's order of columns and lanes" {
  var ann = with_board(rearranged_board())
  expect ann.screen().contains("Pull next, into Done: #6")
  expect ann.press("pp").contains("Pull next, into Doing: #3")
  expect saved().cards.filter(card => card.column() == done).map(card => card.id) == [1, 2, 4, 6]
  _ = ann.press("hhhhkkknA fix\r")
  expect saved().cards[7].lane == 1
  _ = ann.press("LLJ")
  expect saved().cards[7].history.moves.map(move => move.to) == [to_do, 4, review]
  expect saved().cards[7].lane == 0
}

test "a blank title is refused, and Esc adds nothing" {
  var ann = User.new()
  expect ann.press("n \r").contains("It can't be blank.")
  expect not ann.press("x" + escape).contains("New card")
  expect not io.exists("board.json")
}

test "a title of only a zero-width space is blank, though a title may contain one" {
  var ann = User.new()
  expect ann.press("n\u{200b}\r").contains("It can't be blank.")
  _ = ann.press(escape + "na\u{200b}b\r")
  expect saved().cards.map(card => card.title) == ["a\u{200b}b"]
}

// Spaces, joiners, marks of direction, a soft hyphen, a filler and an accent with no letter.
const unseen: List<Text> = [
  " ",
  "\u{a0}",
  "\u{3000}",
  "\u{200b}",
  "\u{200c}\u{200d}",
  "\u{2060}",
  "\u{feff}",
  "\u{200e}",
  "\u{fe0f}",
  "\u{ad}",
  "\u{3164}",
  "\u{301}",
]

test "every title and name needs a character that can be seen, and one is enough" {
  var ann = with_sample()
  before = saved()
  _ = ann.press(each("n", "N", "e", "sa", "se", "s\ta", "s\te") + clear_field)
  nothing = each(unseen)
  expect ann.press(each(nothing, "{nothing} {nothing}") + "\r").contains("It can't be blank.")
  expect saved() == before
  _ = ann.press("é\r")
  expect saved() != before
}

test "a full column says why it refuses a card, until the next key" {
  var ann = with_sample()
  expect ann.press("L").contains("Doing is full. Finish something there first.")
  expect not ann.press("v").contains("Doing is full")
  expect ann.press("NOutage\rL").contains("takes just one urgent card at a time")
  expect ann.press("ljLkhhL").contains("Doing 3/3 full")
}

test "reopening a finished card asks first" {
  var ann = with_sample()
  expect ann.press("lllH").contains("Reopen #1?")
  expect ann.press("nm\r").contains("Reopen #1?")
  _ = ann.press("n")
  expect saved().cards[0].column() == done
  expect ann.press("Hy").contains("#1 19d old")
}

test "cards age overnight" {
  var ann = with_sample()
  expect ann.wait(11h).contains("#7 2d")
  expect ann.wait(2h).contains("#7 3d")
}

test "the day on which the clocks go forward is one day, though it has 23 hours" {
  // It's 00:30 on 14 March in New York.
  _ = tasks.sleep(day(14).start_of_day() + 5h + 30m - Clock.now())
  var ann = User.new("EST5EDT,M3.2.0,M11.1.0")
  _ = ann.press("nA card\r")
  expect ann.wait(22h).contains("#1 0d")
  expect ann.wait(1h).contains("#1 1d")
}

test "the user's date is used from the first screen, and from the stroke of midnight" {
  io.save("board.json", json.encode(helpers.sample_board()))

  // It's 23:00 on day 19 for Ann, though day 20 has begun in UTC.
  _ = tasks.sleep(day(20).start_of_day() + 9h - Clock.now())
  var ann = User.new("WEST+10")
  expect ann.screen().contains("#7 1d")

  // The screen hasn't been refreshed when the key comes.
  _ = tasks.sleep(1h)
  _ = ann.press("llL")
  expect saved().cards[2].history.latest().on == day(20)
}

test "a card that was moved tomorrow, by a teammate in the east, isn't dated backward" {
  // It's 23:00 on 1 March for Ann, and on 28 February for Bo.
  var ann = User.new("EAST-14"), bo = User.new("WEST+10")
  _ = ann.press("nA card\r")
  expect bo.wait(1s).contains("#1 0d")
  expect bo.press("L").contains("#1 0d")
  expect saved().cards[0].history.moves.map(move => move.on) == [day(1), day(1)]
}

test "a teammate's change appears within a second, and the cursor stays with its card" {
  var ann = with_sample(), bo = User.new()
  _ = ann.press("l")
  _ = bo.press("lL")
  expect ann.wait(1s).contains("Review 2/2 full") and ann.app.cursor.column == 2
}

test "a teammate's change counts against a limit before it has appeared" {
  var ann = with_sample(), bo = User.new()
  _ = bo.press("lL")
  screen = ann.press("ljjL")
  expect screen.contains("Review is full") and screen.contains("Review 2/2 full")
}

test "a full disk is reported, and what was typed is kept" {
  var ann = with_sample()
  Fs.free_bytes = 0
  screen = ann.press("nBuy a disk\r")
  expect screen.contains("Not saved") and screen.contains("To do 1")
  Fs.free_bytes = 1_000_000
  expect ann.press("\r").contains("To do 2")
}

test "a change that reached the file isn't called unsaved, which would have it made twice" {
  var ann = with_sample(), screen = ""
  _ = ann.press("nOnly once")
  simulate(replay: "error(Disk.sync_yielding, 2, failed(other))", () => screen = ann.press("\r"))
  expect screen.contains("May not be saved") and screen.contains("To do 2")
}

test "a damaged file is reported until it's mended" {
  var ann = with_sample()
  good = io.read("board.json")
  io.save("board.json", "<<<<<<< HEAD")
  expect ann.wait(1s).contains("Can't read the board")
  expect ann.press("J").contains("the file is damaged")
  io.save("board.json", good)
  _ = ann.press("v")
  expect not ann.wait(1s).contains("Can't read")
}

test "a pipe that takes the file's place is reported, and doesn't freeze the board" {
  var ann = with_sample()
  io.remove("board.json")
  file_details.make_pipe("board.json", 0o600)
  expect ann.wait(1s).contains("Can't read the board")
  expect ann.press("b").contains("Not saved")
}

test "a file that has gone is reported until a change saves it again" {
  var ann = with_sample()
  io.remove("board.json")
  expect ann.wait(1s).contains("file has gone")
  expect not ann.press("b").contains("file has gone")
  expect saved().cards.size == 7
}

test "p pulls the suggested card, and the suggestion works its way from the right" {
  var ann = with_sample()
  expect ann.screen().contains("Pull next, into Done: #3 Export to CSV")
  expect ann.press("p").contains("Pull next, into Review: #6 Crash at login")
  expect saved().cards[2].column() == done and ann.selected_id() == 3
  expect ann.press("pppppppppp").contains("Nothing to pull: every card is blocked")
  expect saved().cards.filter(card => card.column() != done).map(card => card.id) == [5]
  expect ann.press("hhjjjjbpp").contains("Nothing to pull. Press n")
}

test "blocking the suggested card moves the suggestion on" {
  var ann = with_sample()
  expect ann.press("llb").contains("Pull next, into Review: #6")
  expect ann.press("b").contains("Pull next, into Done: #3")
}

test "p doesn't pull a card that a teammate has just blocked" {
  var ann = with_sample(), bo = User.new()
  _ = bo.press("llb")
  expect ann.press("p").contains(outdated)
  expect saved().cards[2].column() == review
}

test "the selected card's line has its whole title, and says why it's old" {
  var ann = with_sample()
  expect ann.screen().contains("#7 Invite a teammate by email")
  expect ann.press("ll").contains("old: most took 6d or less")
}

test "marking a card urgent gets it into a full column, where it has to stay urgent" {
  var ann = with_sample()
  expect ann.press("ljukk").contains("#4 Dark mode")
  expect ann.press("huL").contains("Doing 4/3 over")
  expect ann.press("u").contains("Doing is over its limit")
  expect saved().cards[6].is_urgent
}

test "m takes a card past a full column, but not into it" {
  var ann = with_sample()
  expect ann.press("llm\x1b[B\r").contains("Doing is full")
  expect ann.press("\x1b[A\r").contains("To do 2")
  expect saved().cards[2].column() == to_do
}

test "j and k go through m's list, as the arrows do" {
  var ann = with_sample()
  _ = ann.press("lm" + each("j", "jjk", "kj", "jjjjk") + "\r")
  expect saved().cards[3].column() == review
}

test "m moves a card to the column that was chosen, though a teammate adds one before it" {
  var ann = with_sample(), bo = User.new()
  _ = ann.press("lm\x1b[B")
  _ = bo.press("saReady\r")
  _ = ann.wait(1s)
  _ = ann.press("\r")
  expect saved().cards[3].column() == review
}

test "m refuses a column that a teammate has removed, and doesn't take the next one instead" {
  var ann = with_board(rearranged_board()), bo = User.new()
  _ = ann.press("jm")
  _ = bo.press("sjxy")
  _ = ann.wait(1s)
  expect ann.press("\r").contains(outdated)
  expect saved().cards[6].column() == to_do
}

test "a title is edited from what it was" {
  var ann = with_sample()
  _ = ann.press("le, at last\r")
  expect saved().cards[3].title == "Dark mode, at last"
}

test "a title that a teammate changes while it's being edited isn't overwritten" {
  var ann = with_sample(), bo = User.new()
  _ = ann.press("le")
  _ = bo.press("le for iOS\r")
  _ = ann.wait(1s)
  screen = ann.press("!\r")
  expect saved().cards[3].title == "Dark mode for iOS"
  expect screen.contains(outdated)
}

test "a blocked card stays blocked and unsuggested, whatever else is done to it" {
  var ann = with_sample()
  _ = ann.press("llb")
  keys = each("e!\r", "u", "J", "m\r")
  expect ann.press(keys).contains("Pull next, into Review: #6")
  expect saved().cards[2].is_blocked
}

test "a question that's answered no, or escaped, changes nothing" {
  var ann = with_sample()
  before = saved()
  _ = ann.press(each("x", "lllH", "s\tx"))
  expect not ann.press(each("n", escape)).contains("y for yes")
  expect saved() == before
}

test "? lists the keys, with nothing cut off" {
  var ann = User.new()
  screen = ann.press("?")
  for text in ["carry the card along", "mark it ready", "w, in setup", "✓ ready", "Esc closes"] {
    expect screen.contains(text)
  }

  lines = dialog_lines(screen)
  expect lines[0].starts_with("Arrows") and lines.has("z take back its latest move or ready mark")
  expect not screen.contains("…")
}

const any_keys: List<Text> = [
  "h",
  "j",
  "k",
  "l",
  "H",
  "J",
  "K",
  "L",
  "n",
  "N",
  "p",
  "m",
  "b",
  "u",
  "d",
  "z",
  "w",
  "e",
  "x",
  "y",
  "r",
  "s",
  "a",
  "?",
  "1",
  "\r",
  "\t",
  "\x1b[B",
  escape,
  "xy",
  "zy",
  "aName\r",
  "nTitle\r",
  "l1\r",
]

type Extent = Int where 0 <= it <= 120
type Action = ann_presses(u8) | bo_presses(u8) | resize(Extent, Extent) | wait

test "whatever two people press, each ends up seeing the saved board" (
  actions: List<Action>,
  has_work: Bool,
) {
  var ann = if has_work { with_board(working_board()) } else { with_sample() }, bo = User.new()
  for action in actions {
    match action {
      :ann_presses(key) => _ = ann.press(any_keys[key % any_keys.size])
      :bo_presses(key) => _ = bo.press(any_keys[key % any_keys.size])
      :resize(columns, rows) => ann.session.resize((columns, rows))
      :wait => _ = ann.wait(7h)
    }

    // Neither is ever asked which board to keep.
    expect ann.app.rival_cards() is none and bo.app.rival_cards() is none
  }

  _ = (ann.wait(1s), bo.wait(1s))
  expect ann.app.board() == saved() and bo.app.board() == saved()
}
