// The first reading of a piece of a graph file, which outlines its lines and collects the names
// that it declares. Any line that's neither blank nor a declaration is taken for a link.
import hint
import masks
import ./graph { blank_line, link_line }
import ./names { Shelf, Shelves, max_short_size, shelf_for }
import ./pieces { Piece, padding }
import ./statements { is_tidy_ending, is_tidy_gap, parse_line }

pub data Survey {
  shelves: Shelves = Shelves.new(),
  permanent: List<(Shelf, u32)> = [],  // each one's shelf, and its position there
  outline: List<u8> = [],
  link_starts: List<u32> = [],   // in the piece's text
  first_not_utf8: Size? = none,  // a line, counting from 0
}

pub fn survey(piece: Piece) -> Survey {
  (starts, is_ascii) = piece.line_starts()
  if not is_ascii and piece.lines().find_invalid_utf8() is some(at) {
    return Survey { first_not_utf8: piece.lines()[..at].count(byte => byte == '\n') }
  }

  var found = Survey { outline: List.filled(starts.size, link_line) }
  found.add_lines(piece.text, starts, lines_to_look_at(piece.text, starts))
  found.link_starts = link_starts(starts, found.outline)
  found
}

const record_bytes: u64 = "record".bytes.load_le64_padded()
const permanent_bytes: u64 = "permanen".bytes.load_le64(0)

// Returns the numbers of the lines that don't begin as only a link can.
fn lines_to_look_at(text: [u8], starts: [Size]) -> List<u32> {
  var lines = List.filled(starts.size, u32(0)), count = 0
  for line, start in starts {
    front = text.load_le64(start)

    // If the line starts with "record", this is the byte after that, and otherwise it's larger.
    after_record = ((front ^ record_bytes) <<% 8).rotate_left(8)
    lines[count] = u32(line)
    count += Int((after_record <= 32) | (front == permanent_bytes) | (u8.wrap(front) <= '#'))
  }

  lines.truncate(count)
  lines
}

const name_offset = "record ".size

simd fn Survey.add_lines(edit self, text: [u8], starts: [Size], lines: [u32]) {
  for line in lines {
    start = starts[line]
    window = text[start..start + padding]
    name = window[name_offset..]
    size = masks.bitmask_x32(k => name[k] -% '!' > '~' - '!').trailing_zeros()
    if window[0] == 'r'
        and is_tidy_gap(window[name_offset - 1])
        and size > 0
        and name[0] != '#'
        and is_tidy_ending(name, size) {
      @shelves.add_short(name, size)
      @outline[line] = u8(size)
    } else {
      @outline[line] = @add_any_line(text, start)
    }
  }
}

// Returns the line in outline.
fn Survey.add_any_line(edit self, text: [u8], start: Size) -> u8 {
  hint.no_inline()

  // The second reading says what's wrong with a bad line.
  match parse_line(text, start) catch _ { return link_line } {
    :blank => blank_line
    :link(..) => link_line
    :record(name, is_permanent) => {
      shelf = shelf_for(name.size)
      if is_permanent { @permanent.push((shelf, u32(@shelves.count_on(shelf)))) }
      @shelves.add(name.in_text(text))
      u8(shelf)
    }
  }
}

simd fn link_starts(starts: [Size], outline: [u8]) -> List<u32> {
  require starts.size == outline.size

  link_count = outline.count(form => form == link_line)
  var kept = List.filled(link_count + 1, u32(0)), count = 0
  for line, start in starts {
    kept[count] = u32(start)
    count += Int(outline[line] == link_line)
  }

  kept.truncate(link_count)
  kept
}
