// A file that's read a piece at a time, by any core.
import file_details
import io
import system { FileTime }
import unix { Metadata }

// What shows that a file has changed. A program can put `modified` back, but not `changed`. The
// permissions are here for a chmod or a chown that comes within a tick of the disk's clock.
pub data Stamp {
  size: Size,
  modified: FileTime,
  changed: FileTime,
  device: Int,
  inode: Int,
  mode: Int,
  user: Int,
  group: Int,
}

pub fn Stamp.of(metadata: Metadata) -> Stamp {
  Metadata { size, modified, changed, device, inode, mode, user, group, .. } = metadata
  Stamp { size, modified, changed, device, inode, mode, user, group }
}

// A pipe can only be read once, so what comes from one is kept in memory.
pub type Input = file(io.File, Stamp) | memory(List<u8>)

pub fn Input.open(path: Path) -> Input {
  file = io.open(path)
  metadata = file_details.metadata_of(file)

  // Some special files claim to be empty.
  if metadata.kind is not :file or metadata.size == 0 { return :memory(file.read_all()) }
  :file(file, Stamp.of(metadata))
}

// Returns one version of a file that may be changing, even one that's always being added to.
// `io.read` alone takes any file that has grown for one of those, and so may mix two versions.
pub fn read_whole(path: Path) -> List<u8> {
  loop {
    contents = io.read(path)
    if begins_with(io.open(path), contents) { return contents }
  }
}

const chunk_size = 1 << 18

fn begins_with(file: io.File, contents: [u8]) -> Bool {
  for at in 0..contents.size by chunk_size {
    chunk = contents[at..].first_items(chunk_size)
    found = file.read_exact(at, chunk.size) else return false
    if found != chunk { return false }
  }

  true
}

pub fn Input.size(self) -> Size {
  match self {
    :file(_, stamp) => stamp.size
    :memory(bytes) => bytes.size
  }
}

// Fails with `changed` if the file's stamp is no longer the one that it was opened with.
pub fn Input.read_into(self, at: Size, edit into: [u8]) {
  match self {
    :file(file, stamp) => {
      is_short = file.read_at(at, edit into) < into.size
      if is_short or Stamp.of(file_details.metadata_of(file)) != stamp { fail file.error(:changed) }
    }
    :memory(bytes) => into.copy_from(bytes[at..at + into.size])
  }
}
