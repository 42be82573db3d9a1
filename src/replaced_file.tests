// What happens to an open board when its file is deleted, or another is put in its place.
import io
import system { FakeDisk, FakeLog }
import ./board { Board }
import ./user { User, escape, saved }

with Fs, Disk, FileInfo, FileControl = FakeDisk.new(), Log = FakeLog.new()

fn titles(board: Board) -> Text { board.cards.map(card => card.title).join(" ") }

// Starts a copy of the program, and adds a card for each word.
fn after_adding(words: Str) -> User {
  var user = User.new()
  for title in words.words() { _ = user.press("n{title}\r") }
  user
}

test "a newly started copy's board doesn't wipe one whose file was deleted" {
  var x = after_adding("A B C")
  io.remove("board.json")
  _ = after_adding("D")
  _ = x.wait(1s)
  expect titles(x.app.board()) == "A B C"
}

test "a waiting question doesn't delete another board's card of the same number" {
  var x = after_adding("A")
  backup = io.read("board.json")
  expect x.press("nB\rx").contains("Delete #2?")
  io.save("board.json", backup)
  _ = after_adding("P Q R")
  screen = x.press("y")
  expect titles(saved()) == "A P Q R"
  expect screen.contains("Not saved")
}

test "a copy that was suspended follows 501 changes, though none of its cards is left" {
  var x = after_adding("A"), y = User.new()
  _ = y.press("xynB\r" + "b".repeat(499))
  expect saved().stamps.size == 502
  _ = x.wait(1s)
  expect x.app.board() == saved() and x.app.file_problem is none
  expect io.list_names(".") == ["board.json"]
}

// As the program saved a board before there were stamps.
const old_file = """
  \{"layout": \{"columns": [\{"name": "Done"}, \{"name": "To do"}], "column_order": [1, 0],
    "lanes": ["Features"], "lane_order": [0]},
   "cards": [\{"id": 1, "title": "A", "lane": 0, "is_urgent": false, "is_blocked": false,
    "history": \{"moves": [\{"to": 1, "on": "2027-03-01"}]}}], "next_card_id": 2}
  """

test "an old file opens, and is protected from its first new save" {
  io.save("board.json", old_file)
  var x = User.new()
  _ = after_adding("B")
  expect x.wait(1s).contains("To do 2")
  io.save("board.json", old_file)
  screen = x.wait(1s)
  expect screen.contains("To do 2") and screen.contains("didn't grow from this one")
}

// ## Any run of events

type Who = Int where 0 <= it <= 2
type Edit = add | block | delete | rename_lane
type Event = edits(Who, Edit) | looks(Who) | restarts(Who) | backs_up | restores(u8) | removes

// The model of a board is the set of edits that made it, each known by when it was made.
data Teammate { user: User, edits: Set<Int> = Set() }
data Backup { contents: List<u8>, edits: Set<Int> }

fn keys_for(wanted: Edit, user: User) -> Text {
  match wanted {
    :block if user.selected_id() is not none => "b"
    :delete if user.selected_id() is not none => "xy"
    :rename_lane => "s\te!\r"
    else => "nSame title\r"
  }
}

test "whatever happens to the file, a board follows it just when no shown edit would be lost" (
  events: List<Event>,
) {
  var team = List.filled_by(3, _ => Teammate { user: User.new() })
  var in_file: Set<Int>? = none, backups = List<Backup>()
  for now, event in events {
    match event {
      :edits(who, wanted) => {
        edit mate = team[who]
        (shown, contents) = (copy mate.user.app.board(), copy Fs.files.get("board.json"))
        base = in_file else mate.edits
        screen = mate.user.press(keys_for(wanted, mate.user))
        _ = mate.user.press(escape + escape)
        expect screen.contains("Not saved") == not base.has_all(mate.edits)
        if screen.contains("Someone else has just changed that") {
          expect base != mate.edits and Fs.files.get("board.json") == contents
          mate.edits = base
        } else if base.has_all(mate.edits) {
          expect mate.user.app.board() == saved() and Fs.files.get("board.json") != contents
          mate.edits = base.union(Set.of([Int(now)]))
          in_file = mate.edits
        } else {
          expect mate.user.app.board() == shown and Fs.files.get("board.json") == contents
        }
      }
      :looks(who) => {
        edit mate = team[who]
        shown = copy mate.user.app.board()
        _ = mate.user.wait(1s)
        if in_file is some(edits) and edits.has_all(mate.edits) {
          expect mate.user.app.board() == saved()
          mate.edits = edits
        } else {
          expect mate.user.app.board() == shown
        }
      }
      :restarts(who) => team[who] = Teammate { user: User.new(), edits: in_file else Set() }
      :backs_up => if in_file is some(edits) {
        backups.push(Backup { contents: io.read("board.json"), edits })
      }
      :restores(which) => if not backups.is_empty() {
        backup = backups[which % backups.size]
        io.save("board.json", backup.contents)
        in_file = backup.edits
      }
      :removes => {
        io.remove("board.json")
        in_file = none
      }
    }
  }
}
