// Two people work on the same card, column or lane at once, in every way that the keys allow.
import system { FakeDisk, FakeLog }
import ./board { Board }
import ./helpers { day, review, working_board }
import ./user { User, escape, saved, with_board }

with Fs, Disk, FileInfo, FileControl = FakeDisk.new(), Log = FakeLog.new()

// The keys that lead up to an edit, and the one that makes it. Each person types their own digit.
fn edits(digit: Int) -> List<(Text, Text)> {
  of_card: List<(Text, Text)> = [
    ("lj", "H"),
    ("lj", "L"),
    ("lj", "J"),
    ("lj", "K"),
    ("lj", "b"),
    ("lj", "u"),
    ("lj", "d"),
    ("ljz", "y"),
    ("ljm", "\r"),
    ("lje{digit}", "\r"),
    ("ljx", "y"),
    ("", "p"),
    ("jn{digit}", "\r"),
  ]
  of_columns: List<(Text, Text)> = [
    ("sj", "J"),
    ("sj", "K"),
    ("sjj", "K"),
    ("sj", "w"),
    ("sje{digit}", "\r"),
    ("sjl{digit}", "\r"),
    ("sja{digit}", "\r"),
    ("sjjje{digit}", "\r"),
    ("sjjjx", "y"),
  ]
  of_lanes: List<(Text, Text)> = [
    ("s\tj", "J"),
    ("s\tj", "K"),
    ("s\tje{digit}", "\r"),
    ("s\tja{digit}", "\r"),
    ("s\tjx", "y"),
  ]
  of_card + of_columns + of_lanes
}

// All that a person can see of the board, such as "title of 4" and "Dark mode".
fn facts(board: Board) -> Map<Text, Text> {
  var known = Map<Text, Text>()
  for card in board.cards {
    known["title of {card.id}"] = card.title
    known["column of {card.id}"] = "{card.column()}"
    known["lane of {card.id}"] = "{card.lane}"
    known["{card.id} is urgent"] = "{card.is_urgent}"
    known["{card.id} is blocked"] = "{card.is_blocked}"
    known["{card.id} is ready in {card.column()}"] = "{card.history.is_ready()}"
  }

  shown = board.layout
  for at, id in shown.column_order {
    known["name of column {id}"] = shown.columns[id].name
    known["limit of column {id}"] = "{shown.columns[id].limit else 0}"
    known["{id} is for work"] = "{shown.columns[id].is_work}"
    for other_at, other in shown.column_order {
      known["{id} is left of {other}"] = "{at < other_at}"
    }
  }

  for at, id in shown.lane_order {
    known["name of lane {id}"] = shown.lanes[id]
    for other_at, other in shown.lane_order { known["{id} is above {other}"] = "{at < other_at}" }
  }

  known
}

// Its columns are To do, Doing, Review, Test and Done, and its lanes Features, Fixes and Chores.
fn roomy_board() -> Board {
  var board = working_board()
  board.set_ready(2, true, day(20))
  board.arrange(:add_lane("Chores", 1))
  board.arrange(:add_column("Test", review))
  board
}

test "an edit never undoes one that a teammate has made since it was begun" {
  set_time_limit(120s)
  board = roomy_board()
  var ann = with_board(board), bo = User.new()
  (anns_start, anns_end) = each(edits(5))
  (bos_start, bos_end) = each(edits(6))

  _ = ann.press(anns_start)
  _ = bo.press(bos_start + bos_end)
  bos_board = saved()
  (before, after_bo) = (facts(board), facts(bos_board))
  expect after_bo != before

  // A dialog may stay open for long enough that the board behind it catches up.
  if ann.app.dialog is not none { _ = ann.wait(1s) }
  _ = ann.press(anns_end)

  // What Bo removed stays removed, and what he set stays so, unless Ann has removed it altogether.
  at_last = facts(saved())
  for subject, _ in before { expect after_bo.has(subject) or not at_last.has(subject) }
  for subject, value in after_bo {
    // A removed lane's cards go to the top lane, even one that has only just arrived.
    if subject.starts_with("lane of") and not at_last.has("name of lane {value}") { continue }
    if before.get(subject) != value and at_last.get(subject) is some(last) {
      expect (subject, last) == (subject, value)
    }
  }

  // She can't remove a card that he has changed in any way, or a column or lane that he has named.
  for card in bos_board.cards {
    expect board.cards.has(card) or saved().find(card.id) is not none
  }

  for subject, name in after_bo {
    if subject.starts_with("name of") and before.get(subject) != name {
      expect (subject, at_last.has(subject)) == (subject, true)
    }
  }
}

test "whatever is selected stays selected, however a teammate rearranges the board" {
  var ann = with_board(roomy_board()), bo = User.new()
  (select, act, subject, value) = each(
    ("lj", "b", "6 is blocked", "true"),
    ("jj", "nNew\r", "lane of 8", "2"),
    ("ljm\x1b[B", "\r", "column of 6", "{review}"),
    ("sjj", "e!\r", "name of column {review}", "Review!"),
    ("sjj" + escape, "se!\r", "name of column {review}", "Review!"),
    ("s\tjj", "e!\r", "name of lane 2", "Chores!"),
  )
  _ = ann.press(select)
  _ = bo.press(each("saX\r", "sjJ", "sjjJ", "sjjjxy", "s\taX\r", "s\tjJ", "s\txy"))
  _ = ann.wait(1s)
  _ = ann.press(act)
  expect facts(saved())[subject] == value
}
