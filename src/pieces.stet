// Divides a text file into pieces of whole lines, which cores can read and work on separately.
import masks
import ./input { Input }

// Some editors put this at the start of a file. It isn't part of the first line.
pub const byte_order_mark = "\u{feff}"

// Vector code may read this far past a piece's last line.
pub const padding = 128

// A piece has to fit in a core's cache, along with all that's made from it.
pub const usual_piece_size = 1 << 18

// A piece has the lines that start from `from` up to `to`, which are offsets in the file.
pub data Range { from: Size, to: Size }

// The file's last line is whatever follows its last newline, even if that's nothing.
pub fn ranges(file_size: Size, piece_size: Size) -> List<Range> {
  List.filled_by(file_size / piece_size + 1, number => range_of(number, file_size, piece_size))
}

pub fn range_of(number: Size, file_size: Size, piece_size: Size) -> Range {
  Range { from: number * piece_size, to: min((number + 1) * piece_size, file_size + 1) }
}

pub fn Range.is_first(self) -> Bool { @from == 0 }

// The lines are `text[start..end]`. Each ends with a newline, which is added to the file's last.
pub data Piece { text: List<u8>, start: Size, end: Size, has_first_line: Bool, has_last_line: Bool }

pub fn Piece.lines(self) -> [u8] { @text[@start..@end] }

pub fn read(range: Range, file: Input) -> Piece {
  // A line starts at `from` only if the byte before it is a newline.
  offset = max(range.from - 1, 0)
  var overhang = 4 * padding
  loop {
    size = min(range.to + overhang, file.size()) - offset
    var text = file.read_at(offset, size)
    reaches_end = offset + size == file.size()
    if reaches_end { text.grow_by(1 + padding, '\n') }

    last = range.to - 1 - offset
    start = if not range.is_first() {
      text.find_or_end('\n') + 1
    } else if text.starts_with(byte_order_mark) {
      byte_order_mark.size
    } else {
      0
    }

    if start > last and not range.is_first() {
      return Piece { text, start: 0, end: 0, has_first_line: false, has_last_line: false }
    }

    end = last + text[last..].find_or_end('\n') + 1
    if end + padding <= text.size {
      return Piece {
        text,
        start,
        end,
        has_first_line: range.is_first(),
        has_last_line: reaches_end and end > size,
      }
    }

    overhang *= 4
  }
}

const block_size = 64

simd fn Piece.line_starts(self) -> List<Size> {
  if @start == @end { return [] }
  text = @text[..]
  var starts: List<Size> = [@start]
  var found = [Size(0); 1024 + block_size], count = 0, at = @start
  while at < @end {
    block = text[at..at + block_size]
    var newlines = masks.bitmask_x64(k => block[k] == '\n')

    // A block seldom has more than four, and storing that many each time saves a hard branch.
    edit room = found[count..count + block_size]
    total = newlines.count_ones()
    for k in 0..4 {
      room[k] = at + 1 + masks.first_set_bit(newlines)
      newlines = masks.clear_first_set_bit(newlines)
    }

    for k in 4..total {
      room[k] = at + 1 + masks.first_set_bit(newlines)
      newlines = masks.clear_first_set_bit(newlines)
    }

    count += total
    if count > 1024 {
      starts.extend(found[..count])
      count = 0
    }

    at += block_size
  }

  // The piece's last newline, and any after it, start no line of its own.
  starts.extend(found[..count])
  starts.truncate(starts.size - text[@end - 1..at].count(byte => byte == '\n'))
  starts
}

// Returns the lines whose flags are set, each exactly as it is in the file. A byte-order mark
// stays.
pub simd fn Piece.keep_lines(self, stays: [Bool]) -> List<u8> {
  starts = @line_starts()
  if starts.size != stays.size { panic("the file has the lines that it had") }

  var kept = List<u8>()
  kept.reserve(@text.size)
  if @has_first_line { kept.extend(@text[..@start]) }
  for line, start in starts {
    size = (starts.get(line + 1) else @end) - start
    if size > block_size {
      if stays[line] { kept.extend(@text[start..start + size]) }
    } else {
      // Copying a whole block, wanted or not, saves two hard branches.
      end = kept.size + size * Int(stays[line])
      kept.extend(@text[start..start + block_size])
      kept.truncate(end)
    }
  }

  if @has_last_line and stays.last() == true { kept.pop() }
  kept
}
