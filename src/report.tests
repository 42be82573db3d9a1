import system { FakeDisk, FakeLog }
import ./helpers { rearranged_board }
import ./user { User, dialog_lines, escape, with_board, with_sample }

with Fs, Disk, FileInfo, FileControl = FakeDisk.new(), Log = FakeLog.new()

test "the report has each column's cards, days and average" {
  var ann = with_sample()
  expect dialog_lines(ann.press("r")) == [
    "Column Cards Days Average Share",
    "To do 7 10 1.4",
    "Doing 6 20 3.3",
    "Review 2 7 3.5",
    "All 7 37",
    "Finished: 2, most of them in 6 days or less.",
    "Unfinished and older than that: 1.",
    "Esc closes",
  ]
}

test "the report follows the team's order of columns, and counts the finished cards in the last" {
  var ann = with_board(rearranged_board())
  expect dialog_lines(ann.press("r"))[1..7] == [
    "To do 7 10 1.4",
    "Test 0 0 -",
    "Review 2 7 3.5",
    "Doing 6 20 3.3",
    "All 7 37",
    "Finished: 2, most of them in 6 days or less.",
  ]
}

test "an empty board has no averages" {
  var ann = User.new()
  lines = dialog_lines(ann.press("r"))
  expect lines.has("Doing 0 0 -") and lines.has("No card is finished yet, so none counts as old.")
}

test "a card that went backward shows days that add up to its age" {
  var ann = with_sample()
  expect dialog_lines(ann.press("ll\r")) == [
    "Export to CSV",
    "To do 2d",
    "Doing 10d",
    "Review 5d",
    "Age 17d",
    "2027-03-03 added to To do",
    "2027-03-05 moved to Doing",
    "2027-03-09 moved to Review",
    "2027-03-10 moved to Doing",
    "2027-03-16 moved to Review",
    "Esc closes",
  ]
}

test "the days that a reopened card lay finished are reported" {
  var ann = with_sample()
  expect dialog_lines(ann.press("lllHy\r"))[1..6]
    == ["To do 1d", "Doing 3d", "Review 2d", "Done 13d", "Age 19d"]
  expect dialog_lines(ann.press(escape + "r"))[4..6] == ["Done 2 13 6.5", "All 7 50"]
}
