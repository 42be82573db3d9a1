import system { FakeDisk, FakeLog }
import ./helpers { rearranged_board }
import ./user { User, dialog_lines, escape, with_board, with_sample }

with Fs, Disk, FileInfo, FileControl = FakeDisk.new(), Log = FakeLog.new()

test "the report has each column's cards, days and average" {
  var ann = with_sample()
  expect dialog_lines(ann.press("r")) == [
    "Column Cards Days Ready Average Share",
    "To do 7 10 0 1.4",
    "Doing 6 20 0 3.3",
    "Review 2 7 0 3.5",
    "All 7 37 0",
    "Finished: 2, most of them in 6 days or less.",
    "Unfinished and older than that: 1.",
    "Esc closes",
  ]
}

test "the report follows the team's order of columns, and counts the finished cards in the last" {
  var ann = with_board(rearranged_board())
  expect dialog_lines(ann.press("r"))[1..7] == [
    "To do 7 10 0 1.4",
    "Test 0 0 0 -",
    "Review 2 7 0 3.5",
    "Doing 6 20 0 3.3",
    "All 7 37 0",
    "Finished: 2, most of them in 6 days or less.",
  ]
}

test "an empty board has no averages" {
  var ann = User.new()
  lines = dialog_lines(ann.press("r"))
  expect lines.has("Doing 0 0 0 -") and lines.has("No card is finished yet, so none counts as old.")
}

test "a card that went backward shows days that add up to its age" {
  var ann = with_sample()
  expect dialog_lines(ann.press("ll\r")) == [
    "Export to CSV",
    "To do 2d 0d ready",
    "Doing 10d 0d ready",
    "Review 5d 0d ready",
    "Age 17d",
    "2027-03-03 added to To do",
    "2027-03-05 moved to Doing",
    "2027-03-09 moved to Review",
    "2027-03-10 moved to Doing",
    "2027-03-16 moved to Review",
    "Esc closes",
  ]
}

test "the days that a reopened card lay finished are reported" {
  var ann = with_sample()
  expect dialog_lines(ann.press("lllHy\r"))[1..6] == [
    "To do 1d 0d ready", "Doing 3d 0d ready", "Review 2d 0d ready", "Done 13d 0d ready", "Age 19d",
  ]
  expect dialog_lines(ann.press(escape + "r"))[4..6] == ["Done 2 13 0 6.5", "All 7 50 0"]
}

test "a day is a ready day if the card was ready when it ended" {
  var ann = User.new()
  steps: List<(Text, Int)> = [
    ("nA\r", 10),
    ("L", 2),
    ("d", 1),
    ("d", 2),
    ("d", 3),
    ("L", 1),
    ("H", 1),
    ("d", 2),
  ]
  for (keys, days) in steps {
    _ = ann.press(keys)
    _ = ann.wait(24h * days)
  }

  expect ann.screen().contains("#1 12d ready")
  expect dialog_lines(ann.press("\r")) == [
    "A",
    "To do 10d 0d ready",
    "Doing 11d 6d ready",
    "Review 1d 0d ready",
    "Age 22d",
    "In progress 12d",
    "2027-03-01 added to To do",
    "2027-03-11 moved to Doing",
    "2027-03-13 marked ready in Doing",
    "2027-03-14 no longer ready in Doing",
    "2027-03-16 marked ready in Doing",
    "2027-03-19 moved to Review",
    "2027-03-20 moved to Doing",
    "2027-03-21 marked ready in Doing",
    "Esc closes",
  ]

  // They stay, even if the card goes back and Doing stops being a work column.
  _ = ann.press(escape + each("", "Hsjw" + escape))
  expect dialog_lines(ann.press("r"))[1..5]
    == ["To do 1 10 0 10.0", "Doing 1 11 6 11.0", "Review 1 1 0 1.0", "All 1 22 6"]
}

test "the report adds up the ready days of every card, finished or not" {
  var ann = User.new()
  _ = ann.press("nA\rLdnB\rLd")
  for _ in 0..2 {
    _ = ann.wait(48h)
    _ = ann.press("Ld")
  }

  expect dialog_lines(ann.press("r"))[2..5] == ["Doing 2 6 6 3.0", "Review 1 2 2 2.0", "All 2 8 8"]
}

test "an open history says so if a teammate deletes its card" {
  var x = User.new()
  expect x.press("nA\r\r").contains("History of #1")
  var y = User.new()
  _ = y.press("xy")
  expect dialog_lines(x.wait(1s)) == ["Someone else has deleted this card.", "Esc closes"]
}
