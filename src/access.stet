// Who may use a file, and saving a new one that lets in the same people.
import file_changes { PendingFile, SaveOptions }
import file_details
import io
import system { FileId, OpenFile }
import tasks
import unix { FileControl, FileInfo }

// Where a file has an access control list, its mode overstates what its group may do. So the mode
// is only safe to copy along with that list, which is empty if there's none.
pub type Access { mode: Mode, group: Int, acl: List<u8> }

type Mode = Int where 0 <= it <= 0o777

const acl_attribute = "system.posix_acl_access"
const retry_interval = 10ms

pub fn Access.of(file: io.File) -> Access {
  found = file_details.metadata_of(file)
  acl = acl_of(file.handle.id())
    else return Access { mode: found.mode & 0o700, group: found.group, acl: [] }
  Access { mode: found.mode & 0o777, group: found.group, acl }
}

// Returns none if the list can't be read.
fn acl_of(file: FileId) -> List<u8>? {
  match FileInfo.get_attribute(file, acl_attribute) {
    :ok(acl) => acl
    :failed(:missing | :unsupported) => List<u8>()
    :failed(_) => none
  }
}

// Whether someone may be able to read a file with this access who couldn't with the other.
pub fn Access.exposes_more_than(self, other: Access) -> Bool {
  (readers, others_readers) = (@mode & 0o044, other.mode & 0o044)
  if readers == 0 or (others_readers == 0o044 and other.acl.is_empty()) { return false }
  readers != others_readers or @group != other.group or @acl != other.acl
}

// Opens up a private file that was just saved, unless it no longer holds what was saved.
pub fn Access.restore(self, path: Path, contents: [u8]) {
  claim before io.open_to_write(target, create) { identical(target, path) and not create }
  claim never uses files except [files.read, io.open_to_write, Access.give_to]
  claim before io.File.read_all(source, _) {
    any io.File.stat(opened) returned seen { opened.name == source.name and seen.kind is :file }
  }

  // A file that's opened only to read can't be given another access.
  file = io.open_to_write(path, create: false) catch _ { return }
  seen = file.stat() catch _ { return }
  if seen.kind is not :file { return }
  found = file.read_all() catch _ { return }
  if found == contents { @give_to(file.handle.id()) }
}

// The file has to be for its owner alone, and it stays so if any step fails. The mode comes last,
// since it would let in the wrong group, or whoever is on a list that the file got from its folder.
fn Access.give_to(self, file: FileId) {
  claim never uses files except [
    files.read,
    FileControl.chown_in,
    FileControl.set_attribute,
    FileControl.chmod_in,
  ]

  if FileControl.chown_in(file, [], none, @group) is not :done { return }
  if acl_of(file) != @acl[..]
      and FileControl.set_attribute(file, acl_attribute, @acl) is not :done {
    return
  }

  _ = FileControl.chmod_in(file, [], @mode)
}

// Like `io.save_new`. The file gets its access before it gets its name, since a teammate who saved
// in between would keep it private. With no access given, it's like any new file.
pub fn save_new(path: Path, contents: [u8], access: Access?, wait: Duration) {
  claim never uses files except [
    io.save_new,
    file_details.with_parent,
    file_changes.with_uncommitted_file_in,
    fill,
  ]
  claim before io.save_new(target, bytes) {
    identical(target, path) and bytes == contents and access is none
  }

  claim before file_details.with_parent(target) { identical(target, path) }
  claim before file_changes.with_uncommitted_file_in(_, _, how) {
    how.overwrite is :nothing and (how.mode & 0o077) == 0
  }

  claim before fill(_, bytes) { bytes == contents }
  claim if succeeds { io.save_new returned _ or PendingFile.commit returned _ }

  wanted = access else return io.save_new(path, contents, wait: wait)
  options = SaveOptions { mode: 0o400 | (wanted.mode & 0o200), overwrite: :nothing }
  deadline = Clock.monotonic() + wait
  loop {
    file_details.with_parent(path, (folder, name) => {
      file_changes.with_uncommitted_file_in(folder, name, options, draft => {
        fill(draft, contents, wanted)
      })
    }) catch problem {
      // A teammate is saving under the same name.
      if problem.reason is :busy
          and Clock.monotonic() < deadline
          and tasks.sleep(retry_interval) is :woke {
        continue
      }

      fail problem
    }

    return
  }
}

fn fill(draft: PendingFile, contents: [u8], wanted: Access) {
  // The draft gets just these bytes, and all of them before it gets its name.
  claim never uses files except [Access.give_to, OpenFile.write_at, PendingFile.commit]
  claim before OpenFile.write_at(_, at, bytes) { at == 0 and bytes == contents }
  claim before PendingFile.commit(_) { OpenFile.write_at returned _ }

  wanted.give_to(draft.file)
  draft.file.write_at(0, contents)
  draft.commit()
}
