// Divides a text file into pieces of whole lines, which cores can read and work on separately.
import ./input { Input }

// Some editors put this at the start of a file. It isn't part of the first line.
pub const byte_order_mark = "\u{feff}"

// Vector code may read this far past a piece's last line.
pub const padding = 128

// A piece has to fit in a core's cache, along with all that's made from it.
pub const usual_piece_size = 1 << 18

// A piece has the lines that start from `from` up to `to`, which are offsets in the file.
pub data Range { from: Size, to: Size }

// The file's last line is whatever follows its last newline, even if that's nothing.
pub fn ranges(file_size: Size, piece_size: Size) -> List<Range> {
  List.filled_by(file_size / piece_size + 1, number => {
    from = number * piece_size
    Range { from, to: min(from + piece_size, file_size + 1) }
  })
}

pub fn Range.is_first(self) -> Bool { @from == 0 }

// The lines are `text[start..end]`. Each ends with a newline, which is added to the file's last.
pub data Piece { text: List<u8>, start: Size, end: Size, has_last_line: Bool }

pub fn Piece.lines(self) -> [u8] { @text[@start..@end] }

pub fn read(range: Range, file: Input) -> Piece {
  // A line starts at `from` only if the byte before it is a newline.
  offset = max(range.from - 1, 0)
  var overhang = 4 * padding
  loop {
    size = min(range.to + overhang, file.size()) - offset
    var text = file.read_at(offset, size)
    reaches_end = offset + size == file.size()
    if reaches_end { text.grow_by(1 + padding, '\n') }

    last = range.to - 1 - offset
    start = if not range.is_first() {
      text.find_or_end('\n') + 1
    } else if text.starts_with(byte_order_mark) {
      byte_order_mark.size
    } else {
      0
    }

    if start > last and not range.is_first() {
      return Piece { text, start: 0, end: 0, has_last_line: false }
    }

    end = last + text[last..].find_or_end('\n') + 1
    if end + padding <= text.size {
      return Piece { text, start, end, has_last_line: reaches_end and end > size }
    }

    overhang *= 4
  }
}
