// The next version of a file, which is written beside it and takes its place in one step.
//
// These are the steps of `io.update`, which can't be used itself since it holds the whole file in
// memory, starts no cores and undoes a chmod. A draft holds the file's turn in the same way.
import file_details
import io
import system { Disk, FsError, OpenFile }
import ./input { Stamp }

// Another program has changed a file that the draft depends on.
pub data FileChanged {}

pub type Draft {
  path: Path,
  pub readonly target: Path,     // the file that the path leads to, through any links
  pub readonly original: Stamp,  // that file's, from before the draft took its permissions
  file: OpenFile,
  folder: OpenFile,  // has to stay open for as long as the file is
}

// Waits for the file's turn.
pub fn Draft.begin(path: Path) -> Draft {
  loop {
    return begin_at_once(path) catch e {
      wait_for_turn(path)  // If there can be no save at all, this fails and says why.
      if e.reason is not :busy { fail e }
      continue
    }
  }
}

// Only `io.update` can wait for a turn, so this makes one that may read no bytes. Once it has the
// turn, it saves an empty file as it is, and fails with `too_large` for any other.
fn wait_for_turn(path: Path) {
  io.update(
    path,
    max_bytes: 0,
    found => copy (found else fail io.error(path, :missing)),
  ) catch io.Error { reason: :too_large, .. } {}
}

fn begin_at_once(path: Path) -> Draft {
  // So any chmod that the draft misses will change the stamp.
  claim before stamp_at(_) { Disk.draft_in_turn never called }
  claim if succeeds { last stamp_at(_) returned stamp and stamp == result.original }

  target = file_details.resolve_link(path)
  name = target.name() else fail io.error(path, :invalid)
  original = stamp_at(target)
  folder = match Disk.open_to_change(:path(target)) {
    :ok(opened) => opened
    :failed(reason) => fail io.error(path, reason)
  }

  match Disk.draft_in_turn(folder, name.bytes, :writable, none) {
    :ok(file) => Draft { path, target, original, file, folder }
    :failed(reason) => fail io.error(path, reason)
  }
}

fn stamp_at(path: Path) -> Stamp {
  Stamp.of(file_details.metadata(path, follow: true) else fail io.error(path, :missing))
}

pub fn Draft.write_at(self, at: Size, bytes: [u8]) {
  @file.write_at(at, bytes) catch reason { fail io.error(@path, reason) }
}

// Other tasks run meanwhile.
pub fn Draft.sync(self) {
  claim if succeeds {
    any Disk.sync_yielding(synced, _) returned :done { identical(synced, @file) }
  }

  match Disk.sync_yielding(@file, true) {
    :done => {}
    :failed(reason) => fail io.error(@path, reason)
    else => fail io.error(@path, :other)
  }
}

// Replaces the file, or fails with FileChanged if something else has changed it since the draft was
// begun. The draft has to be synced before this, and the file's folder after.
pub fn Draft.publish(self) {
  claim before Disk.publish(_, _, _) {
    last file_details.metadata(@path, true) returned some(now) and Stamp.of(now) == @original
  }

  today = stamp_at(@path) catch _ { fail FileChanged {} }
  if today != @original { fail FileChanged {} }
  match Disk.publish(@file, false, false) {
    :done => {}
    :failed(reason) => fail io.error(@path, reason)
    else => fail io.error(@path, :other)
  }
}

// A draft that can't be removed is left for the next one to clear away.
pub fn Draft.discard(self) { _ = Disk.unlink(@file) }
