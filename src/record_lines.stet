// The first reading of a piece of a graph file, which outlines its lines and collects the names
// that it declares. Any line that's neither blank nor a declaration is taken for a link.
import masks
import cpu/simd512
import ./graph { blank_line, link_line }
import ./names { Shelf, Shelves, max_short_size, shelf_for }
import ./pieces { Piece, padding, usual_piece_size }
import ./statements { is_tidy_ending, is_tidy_gap, parse_line }

pub data Survey {
  shelves: Shelves = Shelves.new(),
  permanent: List<(Shelf, u32)> = [],  // each one's shelf, and its position there
  outline: List<u8> = [],
  line_count: Size = 0,          // as a person would count them
  link_starts: List<u32> = [],   // in the piece's text
  first_not_utf8: Size? = none,  // a line, counting from 0
}

pub fn survey(piece: Piece) -> Survey {
  var found = Survey {}, stretch = Stretch {}, link_starts = List<u32>(), is_ascii = true
  link_starts.reserve(piece.lines().first_items(usual_piece_size).size / 16)
  for start in piece.start..piece.end by stretch_size {
    if not stretch.scan(piece, start) { is_ascii = false }
    found.add_lines(piece.text, edit stretch)
    stretch.add_link_starts(edit link_starts)
  }

  if not is_ascii and piece.lines().find_invalid_utf8() is some(at) {
    return Survey { first_not_utf8: piece.lines()[..at].count(byte => byte == '\n') }
  }

  // These two are kept until the end of the run, so they're given no spare room.
  found.link_starts = copy link_starts[..]
  found.outline = copy found.outline[..]
  found.line_count = found.outline.size - Int(piece.ends_with_nothing())
  found
}

// The text is scanned a block at a time, and worked on in stretches that fit in the nearest cache.
const block_size = 64
const max_blocks = 64
const stretch_size = max_blocks * block_size

type Offset = u16 where it <= stretch_size

// The masks have a bit for each byte of a block at which such a line starts.
type Stretch {
  start: Size = 0,
  block_count: Size where it <= max_blocks = 0,
  lines: [u64; max_blocks] = [0; max_blocks],
  links: [u64; max_blocks] = [0; max_blocks],
  lines_before: [Size; max_blocks] = [0; max_blocks],
  line_count: Size = 0,
  others: [Offset; stretch_size + block_size] = [0; stretch_size + block_size],  // not yet in links
  other_count: Size = 0,
  link_starts: [Offset; stretch_size + block_size] = [0; stretch_size + block_size],
}

// Whether a line that begins with these bytes has to be looked at, as it may not be a link. It
// could be blank, indented or a comment, or start with "re" or "pe".
inline fn may_not_be_link(first: u8, second: u8) -> Bool {
  (first <= '#') | (((first | 2) == 'r') & (second == 'e'))
}

// Finds the lines that start in this stretch. Returns true if it's sure that it's all ASCII.
simd fn Stretch.scan(edit self, piece: Piece, start: Size) -> Bool {
  simd512.enable()
  size = min(stretch_size, piece.end - start)
  text = piece.text[start..]
  var seen = [u8(0); block_size], line_count = 0, other_count = 0
  var follows_newline = u64(Int(start == piece.start or piece.text[start - 1] == '\n'))
  block_count = size.ceil_div(block_size)
  for number in 0..block_count {
    at = number * block_size
    block = text[at..at + block_size + 1]
    for k in 0..block_size { seen[k] |= block[k] }
    newlines = masks.bitmask_x64(k => block[k] == '\n')
    var lines = (newlines <<% 1) | follows_newline
    follows_newline = newlines >> 63
    if size - at < block_size { lines &= (u64(1) << (size - at)) - 1 }

    others = lines & masks.bitmask_x64(k => may_not_be_link(block[k], block[k + 1]))
    @lines[number] = lines
    @links[number] = lines ^ others
    @lines_before[number] = line_count
    line_count += lines.count_ones()
    other_count += store_offsets(edit @others[other_count..], at, others, 2)
  }

  (@start, @block_count, @line_count, @other_count) = (start, block_count, line_count, other_count)
  seen.is_ascii()
}

// Stores the offsets of the mask's bits, and returns their number. Storing the usual number each
// time, wanted or not, saves a hard branch.
inline fn store_offsets(edit room: [Offset], block_start: Size, mask: u64, usual: Size) -> Size {
  require room.size >= block_size, block_start <= stretch_size - block_size, usual <= block_size

  var left = mask
  for k in 0..usual {
    room[k] = Offset(block_start + masks.first_set_bit(left))
    left = masks.clear_first_set_bit(left)
  }

  var count = usual
  while left != 0 {
    room[count] = Offset(block_start + masks.first_set_bit(left))
    left = masks.clear_first_set_bit(left)
    count += 1
  }

  mask.count_ones()
}

simd fn Stretch.add_link_starts(edit self, edit starts: List<u32>) {
  var count = 0
  for number in 0..@block_count {
    count += store_offsets(edit @link_starts[count..], number * block_size, @links[number], 3)
  }

  // No line starts far into a piece, though its last may be of any size.
  if count == 0 { return }
  base = u32(@start + stretch_size) - stretch_size
  for offset in @link_starts[..count] { starts.push(base + offset) }
}

const name_offset = "record ".size
const record_bytes: u64 = "record".bytes.load_le64_padded()
const record_mask: u64 = (1 << 48) - 1

// Outlines the stretch's lines, and puts any others that turn out to be links among its links.
simd fn Survey.add_lines(edit self, text: [u8], edit stretch: Stretch) {
  first_line = @outline.size
  @outline.grow_by(stretch.line_count, link_line)
  for at in 0..stretch.other_count {
    offset = Int(stretch.others[at])
    (block, bit) = (offset / block_size, u64(1) << (offset % block_size))
    line =
      first_line + stretch.lines_before[block] + (stretch.lines[block] & (bit - 1)).count_ones()
    start = stretch.start + offset
    window = text[start..start + padding]
    name = window[name_offset..]
    size = masks.bitmask_x32(k => name[k] -% '!' > '~' - '!').trailing_zeros()
    if (window.load_le64(0) & record_mask) == record_bytes
        and is_tidy_gap(window[name_offset - 1])
        and size > 0
        and name[0] != '#'
        and is_tidy_ending(name, size) {
      @shelves.add_short(name, size)
      @outline[line] = u8(size)
      continue
    }

    // A name that only starts like a keyword seldom ends where that would.
    is_link = window[0] > '#' and window["record".size] > ' ' and window["permanent".size] > ' '
    if not is_link { @outline[line] = @add_any_line(text, start) }
    if @outline[line] == link_line { stretch.links[block] |= bit }
  }
}

// Returns the line in outline.
fn Survey.add_any_line(edit self, text: [u8], start: Size) -> u8 {
  // The second reading says what's wrong with a bad line.
  match parse_line(text, start) catch _ { return link_line } {
    :blank => blank_line
    :link(..) => link_line
    :record(name, is_permanent) => {
      shelf = shelf_for(name.size)
      if is_permanent { @permanent.push((shelf, u32(@shelves.count_on(shelf)))) }
      @shelves.add(name.in_text(text))
      u8(shelf)
    }
  }
}
