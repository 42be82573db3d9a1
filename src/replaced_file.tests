// What happens to an open board when its file is deleted, or another is put in its place.
import clock { FakeRandom }
import file_details
import io
import json
import sim
import system { FakeDisk, FakeLog }
import tasks
import ./board { Board }
import ./helpers { doing, to_do }
import ./user { User, escape, outdated, saved }

with Fs, Disk, FileInfo, FileControl = FakeDisk.new(), Log = FakeLog.new()

// A test with parameters would otherwise be given the same "random" stamp, 0, again and again.
with Random = FakeRandom.new()

fn titles(board: Board) -> Text { board.cards.map(card => card.title).join(" ") }

const question = "Which board do you want to keep?"

fn asks(screen: Str, mine: Int, files: Int) -> Bool {
  screen.contains("mine, with {mine} card") and screen.contains("file's, with {files} card")
}

fn aside(number: Int) -> Board {
  json.decode_saved<Board>(io.read("./board.json.aside-{number}"))
}

// Starts a copy of the program, and adds a card for each word.
fn after_adding(words: Str) -> User {
  var user = User.new()
  for title in words.words() { _ = user.press("n{title}\r") }
  user
}

test "a newly started copy's board doesn't wipe one whose file was deleted" {
  var x = after_adding("A B C")
  io.remove("board.json")
  var y = after_adding("D")
  screen = x.wait(1s)
  expect titles(x.app.board()) == "A B C"
  expect asks(screen, 3, 1) and ["#1 0d", "#2 0d", "#3 0d"].all(card => screen.contains(card))
  expect x.press("1").contains("board.json.aside-1")
  expect titles(saved()) == "A B C" and titles(aside(1)) == "D"
  expect asks(y.wait(1s), 1, 3)
  expect y.press("2").contains("board.json.aside-2")
  expect titles(y.app.board()) == "A B C" and titles(aside(1)) == "D"
}

test "an older copy is asked about, though it has as many cards" {
  var x = after_adding("A")
  backup = io.read("board.json")
  _ = x.press("L")
  io.save("board.json", backup)
  expect asks(x.wait(1s), 1, 1)
  expect not x.press("2").contains(question)
  expect x.app.board().cards[0].column() == to_do and aside(1).cards[0].column() == doing
}

test "a waiting question doesn't delete another board's card of the same number" {
  var x = after_adding("A")
  backup = io.read("board.json")
  expect x.press("nB\rx").contains("Delete #2?")
  io.save("board.json", backup)
  _ = after_adding("P Q R")
  screen = x.press("y")
  expect titles(saved()) == "A P Q R"
  expect screen.contains("Not saved") and not screen.contains(question)
  expect x.press("12").contains("Delete #2?")
  expect asks(x.press("n"), 2, 4)
  _ = x.press("q")
  expect x.session.has_quit() and titles(saved()) == "A P Q R" and titles(aside(1)) == "A B"
}

test "one person's answer ends another's question about the same board" {
  var x = after_adding("A")
  backup = io.read("board.json")
  _ = x.press("nB\r")
  var y = User.new()
  io.save("board.json", backup)
  expect asks(x.wait(1s), 2, 1) and asks(y.wait(1s), 2, 1)
  _ = x.press("1" + each("", "nC\r"))
  expect not y.wait(1s).contains(question) and y.app.board() == saved()
}

// Someone who has A and B on screen, and is being asked about a file that holds D.
fn asked() -> User {
  var x = after_adding("A B")
  io.remove(file_details.resolve_link("board.json"))
  _ = after_adding("D")
  expect asks(x.wait(1s), 2, 1)
  x
}

test "an answer about a file that has changed again isn't taken" {
  var x = asked()
  _ = after_adding("E F")
  expect asks(if each(true, false) { x.wait(1s) } else { x.press(each("1", "2")) }, 2, 3)
  expect titles(saved()) == "D E F" and io.list_names(".") == ["board.json"]
}

test "if a board can't be set aside, it says so and keeps asking" {
  var x = asked()
  Fs.free_bytes = 0
  screen = x.press(each("1", "2", "q"))
  expect not x.session.has_quit()
  expect screen.contains("can't set the board aside") and asks(screen, 2, 1)
  expect titles(saved()) == "D" and titles(x.app.board()) == "A B"
}

test "the setup page asks too" {
  var x = asked()
  screen = x.press("sJ")
  expect screen.contains("Not saved") and asks(screen, 2, 1)
  expect not x.press(each("1", "2")).contains(question)
}

test "q sets the board aside if the file has lost it, even before the screen says so" {
  var x = after_adding("A B")
  io.remove("board.json")
  match each("missing", "damaged", "replaced") {
    "damaged" => io.save("board.json", "shopping list")
    "replaced" => _ = after_adding("D")
    else => {}
  }

  before = copy Fs.files.get("board.json")
  _ = x.press("q")
  expect x.session.has_quit() and titles(aside(1)) == "A B" and Fs.files.get("board.json") == before
}

test "q sets nothing aside from a new board, or one that the file has or has grown from" {
  var x = after_adding(each("", "A"))
  _ = after_adding(each("", "B"))
  _ = x.press("q")
  expect x.session.has_quit() and io.list_names(".").all(name => name == "board.json")
}

test "q at the question quits from the setup page too" {
  var x = asked()
  _ = x.press("sq")
  expect x.session.has_quit() and titles(aside(1)) == "A B"
}

test "a linked board is set aside beside the file that the link leads to" {
  io.make_folders("team")
  file_details.make_symlink("team/board.json", "board.json")
  var x = asked()
  expect x.press(each("1", "2")).contains("team/board.json.aside-1")
  expect io.list_names("team") == ["board.json", "board.json.aside-1"]
}

// The titles on each board that can be opened, whether it's the file or was set aside.
fn boards_on_disk() -> List<Text> {
  names = io.list_names(".").filter(name => name.starts_with("board.json"))
  names.map(name => titles(json.decode_saved<Board>(io.read("./{name}"))))
}

test "whatever fails during an answer, neither board is lost" {
  var x = asked(), screen = ""
  key = each("1", "2", "q")
  simulate(() => screen = x.press(key))
  Disk.restart(Sim.below(9))
  expect boards_on_disk().has("D")
  expect boards_on_disk().has("A B")
    or (titles(x.app.board()) == "A B" and x.app.warning is not none)
  expect titles(saved()) == "D" or screen.contains("board.json.aside-1")
}

test "two answers and a teammate's new card at the same time lose nothing" {
  var y = after_adding("C")
  io.remove("board.json")
  x = asked()
  _ = y.wait(1s)
  turns = [(x, "1"), (y, each("1", "2")), (User.new(), "nE\r")]
  var shown = List<Text>()
  simulate(only: [:slow], () => {
    shown = tasks.map(turns, turn => {
      var user = copy turn.0
      _ = user.press(turn.1)
      titles(user.app.board())
    })
  })

  // An answer that came too late leaves its board on the screen.
  for board in ["A B", "C"] { expect shown.has(board) or boards_on_disk().has(board) }
  expect boards_on_disk().has(shown[2])
}

test "a copy that was suspended follows 501 changes, though none of its cards is left" {
  var x = after_adding("A"), y = User.new()
  _ = y.press("xynB\r" + "b".repeat(499))
  expect saved().stamps.size == 502
  _ = x.wait(1s)
  expect x.app.board() == saved() and x.app.file_problem is none
  expect io.list_names(".") == ["board.json"]
}

// As the program saved a board before there were stamps.
const old_file = """
  \{"layout": \{"columns": [\{"name": "Done"}, \{"name": "To do"}], "column_order": [1, 0],
    "lanes": ["Features"], "lane_order": [0]},
   "cards": [\{"id": 1, "title": "A", "lane": 0, "is_urgent": false, "is_blocked": false,
    "history": \{"moves": [\{"to": 1, "on": "2027-03-01"}]}}], "next_card_id": 2}
  """

test "an old file opens, and is protected from its first new save" {
  io.save("board.json", old_file)
  var x = User.new()
  _ = after_adding("B")
  expect x.wait(1s).contains("To do 2")
  expect saved().layout.columns.all(column => not column.is_work)
  io.save("board.json", old_file)
  screen = x.wait(1s)
  expect screen.contains("To do 2") and screen.contains("didn't grow from this one")
}

// ## Any run of events

type Who = Int where 0 <= it <= 2
type Edit = add | block | delete | rename_lane

type Event =
  | edits(Who, Edit)
  | looks(Who)
  | answers(Who, keeps_own: Bool)
  | restarts(Who)
  | backs_up
  | restores(u8)
  | removes

// The model of a board is the set of edits that made it, each known by when it was made.
data Teammate { user: User, edits: Set<Int> = Set() }
data Backup { contents: List<u8>, edits: Set<Int> }

fn keys_for(wanted: Edit, user: User) -> Text {
  match wanted {
    :block if user.selected_id() is not none => "b"
    :delete if user.selected_id() is not none => "xy"
    :rename_lane => "s\te!\r"
    else => "nSame title\r"
  }
}

test "whatever happens to the file, a board follows it just when no shown edit would be lost" (
  events: List<Event>,
) {
  compare_with_model(events)
}

test "two boards that each grew from one backup by one edit are told apart" {
  compare_with_model([
    :edits(0, :add),
    :backs_up,
    :edits(1, :block),
    :restores(0),
    :edits(0, :block),
    :edits(1, :rename_lane),
    :looks(1),
  ])
}

fn compare_with_model(events: [Event]) {
  var team = List.filled_by(3, _ => Teammate { user: User.new() })
  var in_file: Set<Int>? = none, backups = List<Backup>(), set_aside = 0
  for now, event in events {
    match event {
      :edits(who, wanted) => {
        edit mate = team[who]
        (shown, contents) = (copy mate.user.app.board(), copy Fs.files.get("board.json"))
        base = in_file else mate.edits
        screen = mate.user.press(keys_for(wanted, mate.user))
        _ = mate.user.press(escape + escape)
        expect screen.contains("Not saved") == not base.has_all(mate.edits)
        if screen.contains(outdated) {
          expect base != mate.edits and Fs.files.get("board.json") == contents
          mate.edits = base
        } else if base.has_all(mate.edits) {
          expect mate.user.app.board() == saved() and Fs.files.get("board.json") != contents
          mate.edits = base.union(Set.of([Int(now)]))
          in_file = mate.edits
        } else {
          expect mate.user.app.board() == shown and Fs.files.get("board.json") == contents
        }
      }
      :looks(who) => {
        edit mate = team[who]
        shown = copy mate.user.app.board()
        expect mate.user.wait(1s).contains(question)
          == not (in_file else mate.edits).has_all(mate.edits)
        if in_file is some(edits) and edits.has_all(mate.edits) {
          expect mate.user.app.board() == saved()
          mate.edits = edits
        } else {
          expect mate.user.app.board() == shown
        }
      }
      :answers(who, keeps_own) => {
        edit mate = team[who]
        edits = in_file else continue
        if edits.has_all(mate.edits) { continue }
        (own, files) = (copy mate.user.app.board(), saved())
        expect asks(mate.user.wait(1s), own.cards.size, files.cards.size)
        _ = mate.user.press(if keeps_own { "1" } else { "2" })
        set_aside += 1
        expect (saved(), aside(set_aside)) == if keeps_own { (own, files) } else { (files, own) }
        expect mate.user.app.board() == saved()
        if keeps_own { in_file = mate.edits } else { mate.edits = edits }
      }
      :restarts(who) => team[who] = Teammate { user: User.new(), edits: in_file else Set() }
      :backs_up => if in_file is some(edits) {
        backups.push(Backup { contents: io.read("board.json"), edits })
      }
      :restores(which) => if not backups.is_empty() {
        backup = backups[which % backups.size]
        io.save("board.json", backup.contents)
        in_file = backup.edits
      }
      :removes => {
        io.remove("board.json")
        in_file = none
      }
    }
  }
}
