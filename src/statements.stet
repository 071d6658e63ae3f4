// One line of a graph file. It's blank or has one of these forms:
//
//     record NAME
//     permanent NAME
//     NAME owns|shares|protects|mentions NAME
//
// A word that starts with # begins a comment. Only LF ends a line.
import ./graph { Kind }
import ./name_index { Word }
import ./pieces { byte_order_mark }

const gaps = ascii_set(" \t\r\u{c}")
const word_ends = ascii_set(" \t\r\u{c}\n")
const harmless_after_cr = ascii_set(" \t\r")

pub type Statement =
  | blank
  | record(name: Word, is_permanent: Bool)
  | link(source: Word, Kind, target: Word)

pub type BadLine = malformed | unknown_kind(Text) | unprintable_name | split_comment

pub BadLine is Shown {
  fn text(self) -> Text {
    match self {
      :malformed => "expected `record NAME`, `permanent NAME` or a link such as `NAME owns NAME`"
      :unknown_kind(word) => "expected owns, shares, protects or mentions, but found {word}"
      :unprintable_name => "a name can't contain control characters"
      :split_comment => "a comment goes on after a carriage return, but only LF ends a line"
    }
  }
}

// Reads the line that starts at `start`, which has to end with a newline. The number of words tells
// a declaration from a link, so no name is reserved.
pub fn parse_line(text: [u8], start: Size) -> Statement {
  var words = [Word { start: 0, size: 0 }; 3], count = 0, at = text.skip(start, gaps)
  while text[at] != '\n' and text[at] != '#' {
    if count == words.size { fail BadLine.malformed }
    words[count] = Word { start: at, size: text[at..].find_in_or_end(word_ends) }
    at = text.skip(at + words[count].size, gaps)
    count += 1
  }

  keyword = words[0].in_text(text)
  statement: Statement = match count {
    0 => :blank
    2 if keyword == "record" or keyword == "permanent" => {
      if not is_valid_name(words[1].in_text(text)) { fail BadLine.unprintable_name }
      :record(words[1], keyword == "permanent")
    }
    3 => {
      verb = words[1].in_text(text)
      kind = Kind.all.first_where(kind => verb == kind.name)
        else fail BadLine.unknown_kind(verb.utf8_lossy())
      :link(words[0], kind, words[2])
    }
    else => fail BadLine.malformed
  }

  if text[at] == '#' and looks_split(text[at..].cut('\n').0) { fail BadLine.split_comment }
  statement
}

// Some editors start a new line at a lone CR, and so would show the rest as a statement.
fn looks_split(comment: [u8]) -> Bool {
  comment.find('\r') is some(at) and comment.skip(at, harmless_after_cr) < comment.size
}

// A name that began with a byte-order mark would lose it, if a removal brought its line to the top.
fn is_valid_name(name: [u8]) -> Bool {
  name.utf8() is some(text)
    and not text.starts_with(byte_order_mark)
    and not text.chars.any(c => c.is_unsafe_to_print())
}

// Most lines are tidy: they have one space or tab between words, and nothing after the last. The
// readers have quick ways for those, and leave the others to `parse_line`.
pub inline fn is_tidy_gap(byte: u8) -> Bool { byte == ' ' or byte == '\t' }

pub inline fn is_tidy_ending(text: [u8], at: Size) -> Bool {
  text[at] == '\n' or (text[at] == '\r' and text[at + 1] == '\n')
}
