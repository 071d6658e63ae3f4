// The first reading of a piece of a graph file, which collects the names that it declares.
import ./names { Shelf, Shelves, shelf_for }
import ./pieces { Piece }
import ./statements { next_line, parse_line }

pub data Survey {
  shelves: Shelves = Shelves.new(),
  permanent: List<(Shelf, u32)> = [],  // each one's shelf, and its position there
  line_count: Size = 0,
  has_bad_line: Bool = false,
  first_not_utf8: Size? = none,  // a line, counting from 0
}

pub fn survey(piece: Piece) -> Survey {
  if piece.lines().find_invalid_utf8() is some(at) {
    return Survey { first_not_utf8: piece.lines()[..at].count(byte => byte == '\n') }
  }

  var found = Survey {}, at = piece.start
  while at < piece.end {
    found.add_any_line(piece.text, at)
    found.line_count += 1
    at = next_line(piece.text, at)
  }

  found
}

fn Survey.add_any_line(edit self, text: [u8], start: Size) {
  statement = parse_line(text, start) catch _ {
    @has_bad_line = true  // The second reading says what's wrong with it.
    return
  }

  :record(name, is_permanent) = statement else return
  shelf = shelf_for(name.size)
  if is_permanent { @permanent.push((shelf, u32(@shelves.count_on(shelf)))) }
  @shelves.add(name.in_text(text))
}
