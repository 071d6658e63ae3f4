// A file that's read a piece at a time, by any core.
import io

// A pipe can only be read once, so what comes from one is kept in memory.
pub type Input = file(io.File, io.Stat) | memory(List<u8>)

pub fn Input.open(path: Path) -> Input {
  file = io.open(path)
  stat = file.stat()

  // Some special files claim to be empty.
  if stat.kind is :file and stat.size > 0 { :file(file, stat) } else { :memory(file.read_all()) }
}

pub fn Input.size(self) -> Size {
  match self {
    :file(_, stat) => stat.size
    :memory(bytes) => bytes.size
  }
}

// Fails with `changed` if the file is no longer as it was when it was opened.
pub fn Input.read_into(self, at: Size, edit into: [u8]) {
  match self {
    :file(file, stat) => if file.read_at(at, edit into) < into.size or file.stat() != stat {
      fail file.error(:changed)
    }
    :memory(bytes) => into.copy_from(bytes[at..at + into.size])
  }
}
