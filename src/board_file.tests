import file_details
import sim
import system { FakeDisk, FakeLog }
import tasks
import ./helpers { day, doing, review, to_do }
import ./layout { Name }
import ./refusal { Refusal }

with Fs, Disk, FileInfo, FileControl = FakeDisk.new(), Log = FakeLog.new()

fn open() -> BoardFile { BoardFile.open("board.json") }

fn with_cards(count: Int) -> BoardFile {
  var file = open()
  for number in 1..=count { file.apply(:add_card("Card {number}", 0, false), day(1)) }
  file
}

fn delete_first(file: BoardFile) -> Change { :card(1, :delete(file.board().cards[0])) }

fn saved_text() -> Text { io.read_text("board.json") }

test "a board reads back as it was saved" {
  var file = with_cards(2)
  file.apply(:card(2, :move(to_do, doing)), day(5))
  file.apply(:card(2, :set_blocked(true)), day(5))
  expect open().board() == file.board()
  expect saved_text().contains(`"on": "2027-03-05"`)
}

test "a file that already has an invisible title still opens" {
  _ = with_cards(1)
  io.save("board.json", saved_text().replace("Card 1", "\u{200b}"))
  expect open().board().cards[0].title == "\u{200b}"
}

test "a change that was meant for an older board is refused" {
  var mine = with_cards(2), theirs = open()
  theirs.apply(:card(1, :move(to_do, review)), day(2))
  theirs.apply(:card(2, :delete(theirs.board().cards[1])), day(2))
  expect mine.apply(:card(1, :move(to_do, doing)), day(2)) fails Refusal.outdated
  expect mine.apply(:card(2, :set_urgent(true)), day(2)) fails Refusal.outdated
  mine.refresh()
  expect mine.board() == theirs.board()
}

test "of three people who reach for two places at once, two get them" {
  _ = with_cards(3)
  got_in = tasks.map([1, 2, 3], id => {
    var file = open()
    file.apply(:card(id, :move(to_do, review)), day(2)) catch Refusal(_) { return false }
    true
  })

  expect got_in.count(did => did) == 2
  expect open().board().cards.map(card => card.column() == review) == got_in
}

test "two people who take back the same line at once don't take back two" {
  var first = with_cards(1)
  first.apply(:card(1, :move(to_do, doing)), day(2))
  first.apply(:card(1, :move(doing, review)), day(3))
  seen = first.board().cards[0].history
  var took_it = List<Bool>()
  simulate(only: [:slow], () => {
    took_it = tasks.map([1, 2], _ => {
      var file = copy first
      file.apply(:card(1, :take_back(seen)), day(4)) catch _ { return false }
      true
    })
  })

  expect took_it.count(did => did) == 1 and open().board().cards[0].column() == doing
}

test "a change gives up after 3 s if a teammate's copy is stuck in a save, through a link or not" {
  link_to_team_folder(1)
  _ = with_cards(1)
  their_path: Path = each("board.json", "team/board.json")
  _ = tasks.map([true, false], is_teammate => {
    if is_teammate {
      return io.update(their_path, found => {
        _ = tasks.sleep(1m)
        found else panic("it was saved")
      })
    }

    _ = tasks.sleep(1s)
    var file = open()
    began = Clock.monotonic()
    expect file.apply(delete_first(file), day(2)) fails io.Error { reason: :busy, .. }
    expect 3s <= Clock.monotonic() - began < 4s
  })

  expect open().board().cards.size == 1
}

test "a change that can't be saved isn't shown" {
  var file = with_cards(1)
  Fs.free_bytes = 0
  expect file.apply(delete_first(file), day(2)) fails io.Error { reason: :full, .. }
  expect file.board().cards.size == 1 and open().board() == file.board()
}

test "a new board that can't be saved leaves no file" {
  var file = open()
  Fs.free_bytes = 0
  expect file.apply(:add_card("A card", 0, false), day(1)) fails io.Error { reason: :full, .. }
  expect file.board().cards.is_empty() and not io.exists("board.json")
}

test "if the file goes missing, the next change saves the whole board" {
  var file = with_cards(2)
  io.remove("board.json")
  expect file.refresh() fails io.Error { reason: :missing, .. }
  file.apply(:card(1, :set_urgent(true)), day(2))
  expect open().board().cards.size == 2
}

test "a file that was edited to break a rule is refused, and left alone" {
  var file = with_cards(3)
  for id in 1..=3 { file.apply(:card(id, :move(to_do, doing)), day(2)) }
  file.apply(:card(1, :set_ready(doing, true)), day(2))
  (right, wrong) = each(
    (`"limit": 3`, `"limit": 2`),
    (`"limit": 3`, `"limit": 0`),
    (`"to": 1`, `"to": 9`),
    (`"lane": 0`, `"lane": 9`),
    (`"id": 2`, `"id": 1`),
    (`2027-03-02`, `2026-03-02`),
    (`"Card 1"`, `""`),
    (`"is_blocked"`, `"is_stuck"`),
    (`"is_work": true`, `"is_work": false`),
    (`"is_work": false`, `"is_work": true`),
    (`"to": 1`, `"is_ready": true, "to": 1`),
    ("]", ""),
  )
  damaged = saved_text().replace(right, wrong)
  io.save("board.json", damaged)
  expect open() fails json.Error { .. }
  expect file.apply(delete_first(file), day(3)) fails json.Error { .. }
  expect saved_text() == damaged
}

// The log has the number of cards on each board that was shown.
fn expect_no_loss_in_power_cut() {
  Disk.restart(Sim.below(9))
  most_shown = Log.lines.filter_map(line => line.to_int()).max() else 0
  expect open().board().cards.size >= most_shown
}

test "no card that was shown is lost, whatever fails" {
  simulate(() => sim.with_crashes(() => {
    var file = open() catch _ { return }
    for _ in 0..3 {
      file.apply(:add_card("A card", 0, false), day(1)) catch _ { continue }
      Log.line("{file.board().cards.size}")
    }
  }))

  expect_no_loss_in_power_cut()
}

// Adds a card, and then looks at the file as the interface does, even if that failed.
fn add_and_look() {
  var file = open() catch _ { return }
  Log.line("{file.board().cards.size}")
  if not file.board().cards.is_empty() { return }
  file.apply(:add_card("A card", 0, false), day(1)) catch _ {
    file.refresh() catch _ {}
  }

  Log.line("{file.board().cards.size}")
}

test "nor is a card that was seen in the file, after a save that stopped halfway" {
  simulate(() => sim.with_crashes(() => add_and_look()))
  expect_no_loss_in_power_cut()
}

test "nor one whose save failed at its very last step" {
  simulate(replay: "error(Disk.sync_yielding, 2, failed(other))", () => add_and_look())
  expect Log.lines == ["0", "1"]
  expect_no_loss_in_power_cut()
}

// Makes board.json lead to a file in another folder, through this many links.
fn link_to_team_folder(links: Int) {
  io.make_folders("team")
  io.make_folders("between")
  if links == 2 {
    file_details.make_symlink("../team/board.json", "between/board.json")
  }

  file_details.make_symlink(
    if links == 2 { "between/board.json" } else { "team/board.json" },
    "board.json",
  )
  io.sync("between")
  io.sync(".")
}

test "nor one in a file that's reached through a link" {
  link_to_team_folder(each(1, 2))
  simulate(() => sim.with_crashes(() => add_and_look()))
  expect_no_loss_in_power_cut()
}

test "of several changes at once, those said to be saved are, and those said not to be aren't" {
  _ = with_cards(each(0, 1))
  titles: List<Name> = ["Ann's", "Bo's", "Cy's"]
  var verdicts = List<Bool?>()
  simulate(() => {
    verdicts = tasks.map(titles, title => {
      var file = open() catch _ { return false }
      file.apply(:add_card(title, 0, false), day(1)) catch e {
        return if e is Unconfirmed(_) { none } else { false }
      }

      true
    })
  })

  cards = open().board().cards
  for index, title in titles {
    count = cards.count(card => card.title == title)
    expect match verdicts[index] {
      some(is_saved) => count == if is_saved { 1 } else { 0 }
      none => count <= 1
    }
  }
}
