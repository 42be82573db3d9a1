// Days in progress, as the screen shows them.
import io
import system { FakeDisk, FakeLog }
import ./board { Board }
import ./helpers { day, doing, put, review, to_do }
import ./layout { ColumnId, Name, done }
import ./user { User, dialog_lines, escape, saved, with_board }

with Fs, Disk, FileInfo, FileControl = FakeDisk.new(), Log = FakeLog.new()

// Each card's title and moves, with how many days before day 20 each was made.
const backlog: List<(Name, List<(ColumnId, Int)>)> = [
  ("A", [(to_do, 40), (doing, 10), (done, 8)]),
  ("B", [(to_do, 40), (doing, 10), (done, 6)]),
  ("C", [(to_do, 40), (doing, 10), (done, 1)]),
  ("D", [(to_do, 3), (done, 3)]),
  ("E", [(to_do, 3), (done, 3)]),
  ("P", [(to_do, 60), (doing, 4)]),
  ("Q", [(to_do, 5), (doing, 5)]),
  ("R", [(to_do, 100)]),
  ("S", [(to_do, 10), (doing, 6), (to_do, 5)]),
]

fn with_backlog() -> User {
  var board = Board.new()
  for index, (title, moves) in backlog {
    board.add_card(title, 0, false, day(20 - moves[0].1))
    for (column, ago) in moves[1..] { board.move_card(index, column, day(20 - ago)) }
  }

  with_board(board)
}

fn is_above(screen: Str, upper: Str, lower: Str) -> Bool {
  screen.cut_text(upper).1 is some(rest) and rest.contains(lower)
}

test "a started card shows its days in progress, and goes before one that has only waited" {
  var ann = with_backlog()
  screen = ann.screen()
  expect is_above(screen, "#7 5d", "#6 4d") and is_above(screen, "#9 6d", "#8 100d")
  expect screen.contains("#3 9d") and screen.contains("Pull next, into Doing: #9 S")
  expect dialog_lines(ann.press("\r"))[3..5] == ["Age 10d", "In progress 6d"]
  expect not ann.press(escape + "j\r").contains("In progress")
}

test "w applies to the past, and a card that's added to a work column has started" {
  var ann = with_backlog()
  screen = ann.press("sw" + escape)
  expect is_above(screen, "#6 60d", "#7 5d") and is_above(screen, "#8 100d", "#9 10d")
}

test "days in progress stop when a card is finished, and resume when it's reopened" {
  var board = Board.new()
  board.move_card(put(edit board, doing, moved: 5), done, day(8))
  var ann = with_board(board)
  expect ann.screen().contains("#1 3d") and ann.press("lllHy").contains("#1 15d")
}

test "a removed work column still starts a card, but tiles go by age once there's no other" {
  var board = Board.new()
  board.move_card(put(edit board, review, moved: 5), to_do, day(8))
  var ann = with_board(board)
  expect ann.press("sjjxy" + escape).contains("#1 15d")
  expect ann.press("skw" + escape).contains("#1 19d")
  expect dialog_lines(ann.press("\r")).has("In progress 15d")
}

test "the report then judges by age, and still gives the days in progress" {
  var board = Board.new()
  board.move_card(put(edit board, doing, added: 10, moved: 14), done, day(16))
  _ = put(edit board, to_do, added: 13)
  var ann = with_board(board)
  screen = ann.press("sjxyw" + escape)
  expect screen.contains("#1 6d") and screen.contains("#2 7d old")
  lines = dialog_lines(ann.press("r"))
  expect lines.has("Doing (removed) 1 2 0 2.0")
  expect lines.last_items(5) == [
    "All 2 13 0",
    "Finished: 1, most of them in 6 days or less.",
    "Unfinished and older than that: 1.",
    "Started and finished: 1, most with 2 days or less in progress.",
    "Esc closes",
  ]
}

// The titles of the cards whose tiles say that they're old.
fn flagged(screen: Str) -> Text {
  tiles =
    screen.lines().flat_map(line => line.split_text("│").filter(tile => tile.contains("d old")))
  cards = saved().cards.filter(card => tiles.any(tile => tile.contains("#{card.id} ")))
  cards.map(card => card.title).join(" ")
}

test "only a started card is old, by the finished ones that were started" {
  var ann = with_backlog()
  expect flagged(ann.screen()) == "Q S" and ann.screen().contains("old: most took 4d or less")
  expect dialog_lines(ann.press("r"))[5..8] == [
    "Finished: 5, most of them in 32 days or less.",
    "Started and finished: 3, most with 4 days or less in progress.",
    "Unfinished and in progress for longer, so old: 2.",
  ]
}

test "nothing is old while every finished card skipped the work columns" {
  var board = Board.new()
  for column in [done, doing] { _ = put(edit board, column) }
  var ann = with_board(board)
  expect flagged(ann.screen()) == ""
  expect ann.press("r").contains("No started card is finished yet, so none counts as old.")
}

// The backlog, as the program saved it before there were work columns.
fn earlier_file() -> Text {
  cards = List.filled_by(backlog.size, index => {
    (title, path) = backlog[index]
    moves = path.map(((to, ago)) => `{"to": ` + "{to}" + `, "on": "` + "{day(20 - ago)}" + `"}`)
    """
      \{"id": {index + 1}, "title": "{title}", "lane": 0, "is_urgent": false, "is_blocked": false,
       "history": \{"moves": [{moves.join(", ")}]}}
      """
  })

  """
    \{"layout": \{"columns": [\{"name": "Done"}, \{"name": "To do"},
      \{"name": "Doing", "limit": 3}, \{"name": "Review", "limit": 2}],
      "column_order": [1, 2, 3, 0], "lanes": ["Features", "Fixes"], "lane_order": [0, 1]},
     "cards": [{cards.join(", ")}], "next_card_id": 10, "stamps": [7]}
    """
}

test "an earlier version's board goes by age until it's given work columns" {
  var ann = with_backlog()
  (screen, report) = (ann.screen(), ann.press("r"))
  io.save("board.json", earlier_file())
  var bo = User.new()
  expect flagged(bo.screen()) == "P R" and bo.screen().contains("Pull next, into Review: #6 P")
  expect bo.press("sjwjw" + escape + "k") == screen and bo.press("r") == report
  expect bo.press(escape + "sjw").contains("can't be a work column")
  expect bo.press(escape + "ljdskkw").contains("Doing holds a ready card")
}
