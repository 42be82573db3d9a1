// A board that's kept in a JSON file, which several people may have open at once.
import file_details
import io
import json
import time { Date }
import ./board { Board }
import ./change { Change }
import ./wrong_clock { FarDate, must_confirm }

// How long a change waits for a teammate's to be saved. The screen is frozen meanwhile.
const max_wait = 3s

// Stamps are below this, so that other tools that read JSON don't round them.
const stamp_range = 1 << 53

// A board in the file that didn't grow from the one that's open.
pub data Rival { board: Board, contents: List<u8> }

// The interface copies its state for each key, so the large parts are frozen.
pub type BoardFile {
  path: Path,
  // The board as it was last read or saved.
  pub readonly board: Frozen<Board>,
  // What the file held then, so that it's only parsed again if it has changed.
  contents: Frozen<List<u8>>?,
  // What the last refresh found in its place.
  pub readonly rival: Frozen<Rival>? = none,
}
  // It's always the file that was opened.
  claim every method { identical(@path, old @path) }

// The file holds a rival.
pub data Replaced {}

// The file no longer holds the rival that the user was asked about.
pub data ChangedAgain {}

// The rival was set aside, but the open board may not have taken its place.
pub data HalfKept { aside: Path, problem: io.Error }

// A save failed at a step that may have come after the new file took the old one's place.
pub data Unconfirmed { problem: io.Error }

// A missing file is a new board, which is saved with its first change.
pub fn BoardFile.open(path: Path) -> BoardFile {
  claim if succeeds { identical(result.path, path) }

  var file = BoardFile { path, board: Frozen.of(Board.new()), contents: none }
  file.refresh()
  file
}

// Catches up with what teammates have saved. If the file has gone or been replaced, this fails and
// the board stays as it is.
pub fn BoardFile.refresh(edit self) {
  claim @board.grew_from((old @board).value)
  claim identical(self, BoardFile { ..old self, rival: @rival })
    or (succeeds and io.sync_parent returned _)
  claim if succeeds and @contents is some(known) {
    any io.read(_, _) returned found { known.value == found }
  }

  claim before io.sync_parent(synced) { io.read(synced, _) returned _ }

  last_rival = @rival.take()

  // If the user named a link, a save replaces the file that it leads to, in that file's folder.
  real_path = file_details.resolve_link(@path)
  contents = read_ordinary(real_path) catch e {
    if e.reason is :missing and @contents is none { return }
    fail e
  }

  if @is_known(contents) { return }
  if last_rival is some(rival) and rival.contents == contents {
    @rival = rival
    fail Replaced {}
  }

  board = json.decode_saved<Board>(contents)

  // Whoever saved it may have died, or may still be busy, between renaming the file and syncing its
  // name. A power cut would then take back a change that this copy had shown.
  io.sync_parent(real_path)
  if not board.grew_from(@board.value) {
    @rival = Frozen.of(Rival { board, contents })
    fail Replaced {}
  }

  @board = Frozen.of(board)
  @contents = Frozen.of(contents)
}

// Makes the change to the board in the file, while other copies of the program wait. So the limits
// are checked against the newest board, and `board` never shows a change that wasn't saved.
// If this fails with anything but `Unconfirmed`, the change wasn't made. It fails with `FarDate` if
// a date may be wrong, unless `confirmed` says that the user has agreed to this very date.
pub fn BoardFile.apply(edit self, wanted: Change, today: Date, confirmed: FarDate? = none) {
  claim before io.update(target) { identical(target, old @path) }
  claim if succeeds { io.update returned _ } else { identical(self, old self) }
  claim @board.grew_from((old @board).value)
  claim if succeeds { @board.stamps.size > (old @board).stamps.size }
  claim before change.apply(changed, made, date) {
    confirmed?.today == date or not must_confirm(changed, made, date)
  }

  stamp = Random.below(stamp_range)
  var saved: (Board, List<u8>)? = none, before: List<u8>? = none
  io.update(@path, wait: max_wait, found => {
    var board = if found is some(contents) and not @is_known(contents) {
      json.decode_saved<Board>(contents)
    } else {
      copy @board.value
    }

    if not board.grew_from(@board.value) { fail Replaced {} }
    wrong_clock.apply_or_ask(edit board, wanted, today, confirmed)
    board.stamp(stamp)
    contents = encode(board)
    saved = (board, contents)
    before = found
    contents
  }) catch io.Error(problem) {
    if saved is none or @still_holds(before) { fail problem }
    fail Unconfirmed { problem }
  }

  (board, contents) = take saved else panic("an update that succeeds has made the change")
  @board = Frozen.of(board)
  @contents = Frozen.of(contents)
}

// Saves the open board in the rival's place, and returns where the rival was set aside.
pub fn BoardFile.keep_mine(edit self) -> Path {
  claim before io.update(target) { identical(target, old @path) }
  claim before io.save_new(target) { is_beside(target, old @path) }
  claim identical(@board, old @board)
  claim before io.update(_) {
    any io.save_new(_, kept) returned _ { old @rival is some(asked) and kept == asked.contents }
  }

  rival = @unchanged_rival()
  aside = save_beside(@path, rival.contents)
  contents = encode(@board.value)
  io.update(@path, wait: max_wait, found => {
    if found != rival.contents[..] { fail io.error(@path, :changed) }
    contents
  }) catch problem {
    fail HalfKept { aside, problem }
  }

  @contents = Frozen.of(contents)
  @rival = none
  aside
}

// Opens the rival, and returns where the board that was open was set aside.
pub fn BoardFile.take_rival(edit self) -> Path {
  claim before io.save_new(target) { is_beside(target, old @path) }
  claim if fails { identical(self, old self) }
  claim if succeeds {
    any io.save_new(_, kept) returned _ { kept == encode((old @board).value) }
  }

  rival = @unchanged_rival()
  aside = save_beside(@path, encode(@board.value))
  @board = Frozen.of(rival.board)
  @contents = Frozen.of(rival.contents)
  @rival = none
  aside
}

// Sets the open board aside and returns where, unless the file is seen to have all of it.
pub fn BoardFile.leave(edit self) -> Path? {
  claim before io.save_new(target) { is_beside(target, old @path) }
  claim if succeeds and (old @contents) is not none {
    BoardFile.refresh returned _
      or any io.save_new(_, kept) returned _ { kept == encode((old @board).value) }
  }

  // A new board that was never changed has nothing to lose.
  if @contents is none { return none }
  @refresh() catch _ { return save_beside(@path, encode(@board.value)) }
  none
}

// An answer is about the rival that the user saw, so this fails if the file holds anything else.
fn BoardFile.unchanged_rival(self) -> Frozen<Rival> {
  rival = @rival else fail ChangedAgain {}
  if not @still_holds(rival.contents) { fail ChangedAgain {} }
  rival
}

fn aside_path(file: Path, number: Int) -> Path { "{file}.aside-{number}" }

// Whether `aside` is FILE.aside-N, where FILE is `path`, or the file that a link there leads to.
spec fn is_beside(aside: Path, path: Path) -> Bool {
  any file_details.resolve_link(link) returned real_path {
    identical(link, path) and any number: Int { identical(aside, aside_path(real_path, number)) }
  }
}

// Saves a new file beside the board's, under the first unused name, and returns that.
pub fn save_beside(path: Path, contents: [u8]) -> Path {
  claim before io.save_new(target) { is_beside(target, path) }

  // The user can write in the folder that a link leads to, but perhaps not in its own.
  real_path = file_details.resolve_link(path)
  var number = 0
  loop {
    number += 1
    aside = aside_path(real_path, number)
    io.save_new(aside, contents, wait: max_wait) catch io.Error { reason: :exists, .. } { continue }
    return aside
  }
}

fn encode(board: Board) -> List<u8> { (json.pretty(json.encode(board)) + "\n").into_bytes() }

fn BoardFile.is_known(self, contents: [u8]) -> Bool {
  @contents is some(known) and known.value == contents
}

// Whether the file is known to have these contents, or for none, to be missing.
fn BoardFile.still_holds(self, contents: [u8]?) -> Bool {
  found = read_ordinary(@path) catch e { return e.reason is :missing and contents is none }
  contents == found[..]
}

pub fn read_ordinary(path: Path) -> List<u8> {
  claim before io.read(source, _) {
    last io.stat(source) returned seen and (seen is none or seen?.kind == :file)
  }

  if io.stat(path) is some(found) and found.kind != :file {
    fail io.error(path, if found.kind is :folder { :is_folder } else { :not_file })
  }

  io.read(path)
}
