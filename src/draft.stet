// The next version of a file, which is written beside it and takes its place in one step.
//
// These are the steps of `io.update`, which can't be used itself since it holds the whole file in
// memory and starts no cores. A draft holds the file's turn in the same way.
import file_details
import io
import system { Disk, FsError, OpenFile }
import ./input { Stamp }

pub type Draft {
  path: Path,
  file: OpenFile,
  folder: OpenFile,  // has to stay open for as long as the file is
}

// Waits for the file's turn. Returns none if the path is a link, or another run gets there first.
pub fn Draft.begin(path: Path) -> Draft? {
  if begin_at_once(path) is some(draft) { return draft }

  // An update that reads and changes nothing does the waiting, or says why the file can't be saved.
  io.update(
    path,
    max_bytes: 0,
    found => copy (found else fail io.error(path, :missing)),
  ) catch io.Error { reason: :too_large, .. } {}
  begin_at_once(path)
}

fn begin_at_once(path: Path) -> Draft? {
  if Disk.save_target(path) is not :same { return none }
  name = try path.name()
  :ok(folder) = Disk.open_to_change(:path(path)) else return none
  :ok(file) = Disk.draft_in_turn(folder, name.bytes, :writable, none) else return none
  Draft { path, file, folder }
}

pub fn Draft.write_at(self, at: Size, bytes: [u8]) {
  @file.write_at(at, bytes) catch reason { fail io.error(@path, reason) }
}

// Other tasks run meanwhile.
pub fn Draft.sync(self) {
  claim if succeeds {
    any Disk.sync_yielding(synced, _) returned :done { identical(synced, @file) }
  }

  match Disk.sync_yielding(@file, true) {
    :done => {}
    :failed(reason) => fail io.error(@path, reason)
    else => fail io.error(@path, :other)
  }
}

// Replaces the file, unless something else has changed it since it was `original`, and returns
// whether it did. The draft has to have been synced.
pub fn Draft.publish_if_still(self, original: Stamp) -> Bool {
  claim before Disk.publish(_, _, _) {
    last file_details.metadata(@path, true) returned some(now) and Stamp.of(now) == original
  }

  today = file_details.metadata(@path, follow: true) catch _ { return false }
  if today.map(Stamp.of) != original { return false }
  outcome = Disk.publish(@file, false, false)
  if outcome is not :done {
    @discard()
    fail io.error(@path, if outcome is :failed(reason) { reason } else { :other })
  }

  io.sync_parent(@path)
  true
}

// A draft that can't be removed is left for the next one to clear away.
pub fn Draft.discard(self) { _ = Disk.unlink(@file) }
