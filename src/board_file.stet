// A board that's kept in a JSON file, which several people may have open at once.
import file_details
import io
import json
import time { Date }
import ./access { Access }
import ./board { Board, Stamp }
import ./change { Change }
import ./wrong_clock { FarDate }

// How long a change waits for a teammate's to be saved. The screen is frozen meanwhile.
const max_wait = 3s

// Stamps are below this, so that other tools that read JSON don't round them.
const stamp_range = 1 << 53

// A board in the file that didn't grow from the one that's open.
pub data Rival { board: Board, contents: List<u8> }

// A board and the file that held it. The interface copies its state for each key, so the large
// parts are frozen.
data Version {
  board: Frozen<Board>,
  // The file's bytes, so that it's only parsed again if it has changed. A new board has none.
  contents: Frozen<List<u8>>? = none,
  // Who could use the file when it was last seen to hold this board. It's none until a new board's
  // file has been seen, which was made as any new file is.
  access: Access? = none,
}

fn Version.new(take board: Board, take contents: List<u8>, take access: Access?) -> Version {
  Version { board: Frozen.of(board), contents: Frozen.of(contents), access }
}

fn Version.was_saved_as(self, contents: [u8]) -> Bool {
  @contents is some(known) and known.value == contents
}

pub type BoardFile {
  path: Path,
  // The open board, as it was last read or saved.
  current: Version,
  // What the last refresh found in its place.
  pub readonly rival: Frozen<Rival>? = none,
}
  // It's always the file that was opened.
  claim every method { identical(@path, old @path) }

// The file holds a rival.
pub data Replaced {}

// The file no longer holds the rival that the user was asked about.
pub data ChangedAgain {}

// The rival was set aside, but the open board may not have taken its place.
pub data HalfKept { aside: Path, problem: io.Error }

// A save failed at a step that may have come after the new file took the old one's place.
pub data Unconfirmed { problem: io.Error }

// A missing file is a new board, which is saved with its first change.
pub fn BoardFile.open(path: Path) -> BoardFile {
  claim if succeeds { identical(result.path, path) }

  var file = BoardFile { path, current: Version { board: Frozen.of(Board.new()) } }
  file.refresh()
  file
}

pub fn BoardFile.board(self) -> read Board { @current.board.value }

// Catches up with what teammates have saved. If the file has gone or been replaced, this fails and
// the board stays as it is.
pub fn BoardFile.refresh(edit self) {
  claim @board().grew_from((old self).board())
  claim identical(@current, Version { ..old @current, access: @current.access })
    or (succeeds and io.sync_parent returned _)
  claim if succeeds and @current.contents is some(known) {
    any io.File.read_all(_, _) returned found { known.value == found }
  }

  claim before io.sync_parent(synced) { read_ordinary(synced) returned _ }

  last_rival = @rival.take()

  // If the user named a link, a save replaces the file that it leads to, in that file's folder.
  real_path = file_details.resolve_link(@path)
  (contents, its_access) = read_ordinary(real_path) catch e {
    if e.reason is :missing and @current.contents is none { return }
    fail e
  }

  if @current.was_saved_as(contents) {
    @current.access = its_access
    return
  }

  if last_rival is some(rival) and rival.contents == contents {
    @rival = rival
    fail Replaced {}
  }

  board = json.decode_saved<Board>(contents)

  // Whoever saved it may have died, or may still be busy, between renaming the file and syncing its
  // name. A power cut would then take back a change that this copy had shown.
  io.sync_parent(real_path)
  if not board.grew_from(@board()) {
    @rival = Frozen.of(Rival { board, contents })
    fail Replaced {}
  }

  @current = Version.new(board, contents, its_access)
}

// Makes the change to the board in the file, while other copies of the program wait. So the limits
// are checked against the newest board, and `board` never shows a change that wasn't saved.
// If this fails with anything but `Unconfirmed`, the change wasn't made. It fails with `FarDate` if
// a date may be wrong, unless `confirmed` says that the user has agreed to this very date.
pub fn BoardFile.apply(edit self, wanted: Change, today: Date, confirmed: FarDate? = none) {
  claim before io.update(target) { identical(target, old @path) }
  claim before access.save_new(target) { is_real_path(target, old @path) }
  claim if succeeds {
    io.update returned _ or access.save_new returned _
  } else {
    identical(self, old self)
  }

  claim @board().grew_from((old self).board())
  claim if succeeds { @board().stamps.size > (old self).board().stamps.size }
  claim before wrong_clock.apply_or_ask(_, made, date, agreed) {
    made == wanted and date == today and agreed == confirmed
  }

  request = Request { wanted, today, confirmed, stamp: Random.below(stamp_range) }
  @current = @write_again(request) else @update(request)
}

// What `apply` was asked for, and the stamp that its save will have.
data Request { wanted: Change, today: Date, confirmed: FarDate?, stamp: Stamp }

// If the file has gone, this makes the change in a new one that has the same access, which `update`
// couldn't give it. Returns none if the file is there, even if a teammate has only just written it.
fn BoardFile.write_again(self, request: Request) -> Version? {
  if @current.access is none or io.stat(@path) is not none { return none }
  (board, contents) = @with_change(none, request)
  {
    real_path = file_details.resolve_link(@path)
    access.save_new(real_path, contents, @current.access, max_wait)
  } catch problem {
    if problem.reason is :exists { return none }
    if @still_holds(none) { fail problem }
    fail Unconfirmed { problem }
  }

  Version.new(board, contents, @current.access)
}

// How far an update has got. Once it's replacing what it found, a failure may come too late to stop
// the change.
type Progress = reading | replacing(found: List<u8>?)

// The ordinary save, which is also a new board's first.
fn BoardFile.update(self, request: Request) -> Version {
  var progress = Progress.reading, made: (Board, List<u8>, Access?)? = none
  io.update(@path, wait: max_wait, found => {
    // The file has gone since `write_again` looked.
    if found is none and @current.access is not none { fail io.error(@path, :changed) }
    its_access = if found is none { none } else { Access.of(file_details.open_regular_file(@path)) }
    (board, contents) = @with_change(found, request)
    made = (board, contents, its_access)
    progress = :replacing(found)
    contents
  }) catch io.Error(problem) {
    if progress is :replacing(found) and not @still_holds(found) { fail Unconfirmed { problem } }
    fail problem
  }

  (board, contents, its_access) = take made else panic("a save that succeeds has made the change")
  Version.new(board, contents, its_access)
}

// Returns the board to save, and its bytes, given what's in the file.
fn BoardFile.with_change(self, found: [u8]?, request: Request) -> (Board, List<u8>) {
  var board = if found is some(contents) and not @current.was_saved_as(contents) {
    json.decode_saved<Board>(contents)
  } else {
    copy @board()
  }

  if not board.grew_from(@board()) { fail Replaced {} }
  wrong_clock.apply_or_ask(edit board, request.wanted, request.today, request.confirmed)
  board.stamp(request.stamp)
  contents = encode(board)
  (board, contents)
}

spec fn has_set_aside(rival: Frozen<Rival>?) -> Bool {
  any access.save_new(_, bytes) returned _ { rival is some(asked) and bytes == asked.contents }
}

// Saves the open board in the rival's place, and returns where the rival was set aside.
pub fn BoardFile.keep_mine(edit self) -> Path {
  claim before io.update(target) { identical(target, old @path) and has_set_aside(old @rival) }
  claim before io.update_private(target) {
    identical(target, old @path) and has_set_aside(old @rival)
  }

  claim before Access.restore(_, target) { io.update_private(target) returned _ }
  claim before access.save_new(target) { is_beside(target, old @path) }
  claim identical(@current.board, old @current.board)

  (rival, its_access) = @unchanged_rival()
  aside = save_beside(@path, rival.contents, its_access)
  contents = encode(@board())
  new_access = @replace_rival(rival.value, its_access, contents) catch problem {
    fail HalfKept { aside, problem }
  }

  @current = Version { ..@current, contents: Frozen.of(contents), access: new_access }
  @rival = none
  aside
}

// Puts these contents in the rival's place, and returns the access that they should have there. An
// update keeps the file's access, which is the rival's, so that won't do if it would expose them.
fn BoardFile.replace_rival(self, rival: Rival, its_access: Access, contents: [u8]) -> Access {
  if @current.access is some(own) and its_access.exposes_more_than(own) {
    io.update_private(@path, wait: max_wait, found => @in_place_of(rival, found, contents))
    own.restore(@path, contents)
    return own
  }

  io.update(@path, wait: max_wait, found => @in_place_of(rival, found, contents))
  its_access
}

fn BoardFile.in_place_of(self, rival: Rival, found: [u8]?, contents: [u8]) -> List<u8> {
  if found != rival.contents[..] { fail io.error(@path, :changed) }
  contents
}

// Opens the rival, and returns where the board that was open was set aside.
pub fn BoardFile.take_rival(edit self) -> Path {
  claim before access.save_new(target) { is_beside(target, old @path) }
  claim if fails { identical(self, old self) }
  claim if succeeds {
    any access.save_new(_, bytes) returned _ { bytes == encode((old self).board()) }
  }

  (rival, its_access) = @unchanged_rival()
  aside = save_beside(@path, encode(@board()), @current.access)
  @current = Version.new(rival.board, rival.contents, its_access)
  @rival = none
  aside
}

// Sets the open board aside and returns where, unless the file is seen to have all of it.
pub fn BoardFile.leave(edit self) -> Path? {
  claim before access.save_new(target) { is_beside(target, old @path) }
  claim if succeeds and (old @current.contents) is not none {
    BoardFile.refresh returned _
      or any access.save_new(_, bytes) returned _ { bytes == encode((old self).board()) }
  }

  // A new board that was never changed has nothing to lose.
  if @current.contents is none { return none }
  @refresh() catch _ { return save_beside(@path, encode(@board()), @current.access) }
  none
}

// An answer is about the rival that the user saw, so this fails if the file holds anything else.
fn BoardFile.unchanged_rival(self) -> (Frozen<Rival>, Access) {
  rival = @rival else fail ChangedAgain {}
  (contents, its_access) = read_ordinary(@path) catch _ { fail ChangedAgain {} }
  if contents != rival.contents { fail ChangedAgain {} }
  (rival, its_access)
}

fn aside_path(file: Path, number: Int) -> Path { "{file}.aside-{number}" }

// Whether `target` is `path`, or the file that a link there leads to.
spec fn is_real_path(target: Path, path: Path) -> Bool {
  any file_details.resolve_link(link) returned real_path {
    identical(link, path) and identical(target, real_path)
  }
}

// Whether `aside` is FILE.aside-N, where FILE is `path`, or the file that a link there leads to.
spec fn is_beside(aside: Path, path: Path) -> Bool {
  any file_details.resolve_link(link) returned real_path {
    identical(link, path) and any number: Int { identical(aside, aside_path(real_path, number)) }
  }
}

// Saves a new file beside the board's, under the first unused name, and returns that.
pub fn save_beside(path: Path, contents: [u8], wanted: Access?) -> Path {
  claim before access.save_new(target) { is_beside(target, path) }

  // The user can write in the folder that a link leads to, but perhaps not in its own.
  real_path = file_details.resolve_link(path)
  var number = 0
  loop {
    number += 1
    aside = aside_path(real_path, number)
    access.save_new(aside, contents, wanted, max_wait) catch io.Error { reason: :exists, .. } {
      continue
    }

    return aside
  }
}

fn encode(board: Board) -> List<u8> { (json.pretty(json.encode(board)) + "\n").into_bytes() }

// Whether the file is known to have these contents, or for none, to be missing.
fn BoardFile.still_holds(self, contents: [u8]?) -> Bool {
  (found, _) = read_ordinary(@path) catch e { return e.reason is :missing and contents is none }
  contents == found[..]
}

// Both results are of one file, even if another is taking its place.
pub fn read_ordinary(path: Path) -> (List<u8>, Access) {
  claim before io.File.read_all(source, _) {
    any file_details.open_regular_file(_) returned opened { opened.name == source.name }
  }

  file = file_details.open_regular_file(path)
  (file.read_all(), Access.of(file))
}
