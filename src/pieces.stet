// Divides a text file into pieces of whole lines, which cores can read and work on separately.
import crc
import io
import masks
import ./input { Input }

// Some editors put this at the start of a file. It isn't part of the first line.
pub const byte_order_mark = "\u{feff}"

// Vector code may read this far past a piece's last line.
pub const padding = 128

// A piece has to fit in a core's cache, along with all that's made from it.
pub const usual_piece_size = 1 << 18

// A core takes a run of this many pieces at a time, and reads them all into one buffer.
pub const pieces_per_run = 8

// Piece number n has the lines that start from offset `n * piece_size` up to the next piece's. The
// file's last line is whatever follows its last newline, even if that's nothing.
pub data Pieces { file: read Input, piece_size: Size }

pub fn Pieces.count(self) -> Size { @file.size() / @piece_size + 1 }

// Returns the number of each run's first piece.
pub fn Pieces.runs(self) -> List<Size> {
  List.filled_by(@count().ceil_div(pieces_per_run), run => run * pieces_per_run)
}

// Returns what `f` makes of each piece of the run that starts with number `first`.
pub fn Pieces.map_run<T: Owned, E>(self, first: Size, f: fn(Size, Piece) -> T fails E) -> List<T>
    fails E | io.Error {
  var buffer = List<u8>(), results = List<T>()
  for number in first..min(first + pieces_per_run, @count()) {
    (start, end) = @read(number, edit buffer)
    offset = max(number * @piece_size - 1, 0)
    results.push(f(number, Piece {
      text: buffer,
      start,
      end,
      has_first_line: number == 0,
      has_last_line: offset + end > @file.size(),
    }))
  }

  results
}

// Fails with `changed` unless the piece is as an earlier reading found it. A file's stamp doesn't
// show a write through a mapping, one that began earlier, or one within a tick of the disk's clock.
pub fn Pieces.check_unchanged(self, piece: Piece, earlier_checksum: u32) {
  claim if succeeds and @file is :file(..) { piece.checksum() == earlier_checksum }

  if @file is :file(file, _) and piece.checksum() != earlier_checksum { fail file.error(:changed) }
}

// Returns where the piece's lines start and end in the buffer.
fn Pieces.read(self, number: Size, edit buffer: List<u8>) -> (Size, Size) {
  // A line starts at the piece's own offset only if the byte before that is a newline.
  offset = max(number * @piece_size - 1, 0)
  last = min((number + 1) * @piece_size - 1, @file.size()) - offset
  var overhang = 4 * padding
  loop {
    size = min(last + overhang, @file.size() - offset)
    buffer.truncate(size)
    buffer.grow_to(size, 0)
    @file.read_into(offset, edit buffer)
    if offset + size == @file.size() { buffer.grow_by(1 + padding, '\n') }

    start = if number > 0 {
      buffer.find_or_end('\n') + 1
    } else if buffer.starts_with(byte_order_mark) {
      byte_order_mark.size
    } else {
      0
    }

    if start > last and number > 0 { return (0, 0) }
    end = last + buffer[last..].find_or_end('\n') + 1
    if end + padding <= buffer.size { return (start, end) }
    overhang *= 4
  }
}

// The lines are `text[start..end]`. Each ends with a newline, which is added to the file's last.
pub data Piece { text: [u8], start: Size, end: Size, has_first_line: Bool, has_last_line: Bool }

pub fn Piece.lines(self) -> [u8] { @text[@start..@end] }

// Whether its last line is the empty one after a file's final newline, which people don't count.
pub fn Piece.ends_with_nothing(self) -> Bool {
  @has_last_line and (@lines() == "\n" or @lines().ends_with("\n\n"))
}

pub fn Piece.checksum(self) -> u32 { crc.crc32c(0, @text[..@end]) }

const block_size = 64

simd fn Piece.line_starts(self) -> List<Size> {
  if @start == @end { return [] }
  text = @text[..]
  var starts: List<Size> = [@start]
  var found = [Size(0); 1024 + block_size], count = 0, at = @start
  while at < @end {
    block = text[at..at + block_size]
    var newlines = masks.bitmask_x64(k => block[k] == '\n')

    // A block seldom has more than four, and storing that many each time saves a hard branch.
    edit room = found[count..count + block_size]
    total = newlines.count_ones()
    for k in 0..4 {
      room[k] = at + 1 + masks.first_set_bit(newlines)
      newlines = masks.clear_first_set_bit(newlines)
    }

    for k in 4..total {
      room[k] = at + 1 + masks.first_set_bit(newlines)
      newlines = masks.clear_first_set_bit(newlines)
    }

    count += total
    if count > 1024 {
      starts.extend(found[..count])
      count = 0
    }

    at += block_size
  }

  // The piece's last newline, and any after it, start no line of its own.
  starts.extend(found[..count])
  starts.truncate(starts.size - text[@end - 1..at].count(byte => byte == '\n'))
  starts
}

// Returns the lines whose flags are set, each exactly as it is in the file. A byte-order mark
// stays.
pub simd fn Piece.keep_lines(self, stays: [Bool]) -> List<u8> {
  starts = @line_starts()
  if starts.size != stays.size { panic("the file has the lines that it had") }

  var kept = List<u8>()
  kept.reserve(@text.size)
  if @has_first_line { kept.extend(@text[..@start]) }
  for line, start in starts {
    size = (starts.get(line + 1) else @end) - start
    if size > block_size {
      if stays[line] { kept.extend(@text[start..start + size]) }
    } else {
      // Copying a whole block, wanted or not, saves two hard branches.
      end = kept.size + size * Int(stays[line])
      kept.extend(@text[start..start + block_size])
      kept.truncate(end)
    }
  }

  if @has_last_line and stays.last() == true { kept.pop() }
  kept
}
