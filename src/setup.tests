import system { FakeDisk, FakeLog }
import ./helpers { doing }
import ./user { User, clear_field, dialog_lines, escape, outdated, saved, with_sample }

with Fs, Disk, FileInfo, FileControl = FakeDisk.new(), Log = FakeLog.new()

fn saved_columns() -> List<(Text, Int?)> {
  shown = saved().layout
  shown.column_order.map(id => (shown.columns[id].name, shown.columns[id].limit))
}

fn saved_lanes() -> List<Text> {
  shown = saved().layout
  shown.lane_order.map(id => shown.lanes[id])
}

test "a column is added, limited, renamed and put in its place" {
  var ann = User.new()
  _ = ann.press("sjaTset\rl4\re" + clear_field + "Test\rJ")
  expect saved_columns()
    == [("To do", none), ("Doing", 3), ("Review", 2), ("Test", 4), ("Done", none)]
  expect ann.press("J").contains("Done is for finished cards")
  expect ann.press(escape).contains("Test 0/4")
}

test "a limit is a number from 1 up, or none" {
  var ann = with_sample()
  typed = each("", "0", "-1", "2.5", "many", "99999999999999999999")
  expect ann.press("sjl{typed}\r").contains("Type a whole number from 1 up")
  expect ann.press(clear_field + "1\r").contains("Doing holds more cards than that")
  _ = ann.press(clear_field + "None\r")
  expect saved().layout.columns[doing].limit is none
}

test "lanes are added, renamed, reordered and removed" {
  var ann = with_sample()
  _ = ann.press("s\taChores\rK\x1b[Be!\r")
  expect saved_lanes() == ["Chores", "Features!", "Fixes"]
  _ = ann.press("jxy")
  expect saved_lanes() == ["Chores", "Features!"]
  expect ann.press(escape).contains("Crash at login")
}

test "a removed column keeps its days in the report" {
  var ann = with_sample()
  expect ann.press("sjjxy").contains("Review still has cards")
  _ = ann.press(escape + escape + "psxy" + escape)
  expect saved_columns().size == 3
  expect dialog_lines(ann.press("r"))[3..5] == ["Review (removed) 2 7 0 3.5", "All 7 37 0"]
  _ = ann.press(escape)
  expect dialog_lines(ann.press("\r"))[1..5]
    == ["To do 2d 0d ready", "Doing 10d 0d ready", "Review (removed) 5d 0d ready", "Age 17d"]
}

test "a teammate removes the selected lane" {
  var ann = with_sample(), bo = User.new()
  _ = ann.press("js\tje")
  _ = bo.press("s\tjxy")
  _ = ann.wait(1s)
  expect ann.press("\r").contains(outdated)
  expect ann.press(escape + escape).contains("Pull next")
}

test "two people who both put Doing after Review don't cancel each other out" {
  var ann = with_sample(), bo = User.new()
  _ = bo.press("sjJ")
  _ = ann.press("sjJ")
  expect saved_columns().map(column => column.0) == ["To do", "Review", "Doing", "Done"]
}

// The columns that the page says are work columns.
fn listed_as_work(screen: Str) -> List<Text> {
  names = saved_columns().map(column => column.0)
  names.filter(name => screen.lines().any(line => line.contains(name) and line.contains(" work  ")))
}

test "Doing and Review are work columns, an added column isn't, and w changes that" {
  var ann = User.new()
  expect listed_as_work(ann.press("sjjaTest\r")) == ["Doing", "Review"]
  expect listed_as_work(ann.press("w")) == ["Doing", "Review", "Test"]
  expect listed_as_work(ann.press("kw")) == ["Doing", "Test"]

  // In the list of lanes, it does nothing.
  expect listed_as_work(ann.press("\tw")) == ["Doing", "Test"]
}

test "the last column can't be a work column" {
  var ann = with_sample()
  before = saved()
  expect ann.press("sjjjw").contains("Done is for finished cards, so it can't be a work column.")
  expect saved() == before
}
