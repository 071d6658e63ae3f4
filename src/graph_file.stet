// The graph's text format. Each line is blank or has one of these forms, in any order:
//
//     record NAME
//     permanent NAME
//     NAME owns|shares|protects|mentions NAME
//
// A word that starts with # begins a comment.
import ./graph { Graph, Kind, Line, Link }
import ./names { Id, Names }

// A line can bring in two new names, so this keeps every id within 32 bits.
const max_lines = (1 << 31) - 1

// The names of this many lines are looked up together.
const batch_size = 128

// Some editors put this at the start of a file. It isn't part of the first line.
pub const byte_order_mark = "\u{feff}"

pub type Problem =
  | not_utf8
  | too_many_lines
  | malformed
  | unknown_kind(Text)
  | unprintable_name
  | declared_twice(Text)
  | undeclared(Text)

pub data BadGraph { line_number: Int, problem: Problem }

pub BadGraph is Shown {
  fn text(self) -> Text {
    explanation: Text = match @problem {
      :not_utf8 => "it isn't UTF-8"
      :too_many_lines => "a graph can have at most {max_lines.with_commas()} lines"
      :malformed => "expected `record NAME`, `permanent NAME` or a link such as `NAME owns NAME`"
      :unknown_kind(word) => "expected owns, shares, protects or mentions, but found {word}"
      :unprintable_name => "a name can't contain control characters"
      :declared_twice(name) => "{name} is already declared"
      :undeclared(name) => "{name} is never declared as a record"
    }

    "line {@line_number}: {explanation}"
  }
}

pub fn parse(contents: [u8]) -> Graph {
  text = decode(contents)
  var builder = Builder { names: Names.new() }
  var batch = List<Statement>(), batch_names = List<Str>(), line_number = 0
  for line in text.split('\n') {
    line_number += 1
    if line_number > max_lines { fail BadGraph { line_number, problem: :too_many_lines } }
    statement = parse_line(line, edit batch_names) catch problem {
      fail BadGraph { line_number, problem }
    }

    batch.push(statement)
    if batch.size == batch_size {
      builder.add(batch, batch_names)
      batch.clear()
      batch_names.clear()
    }
  }

  builder.add(batch, batch_names)
  builder.finish()
}

// A line whose names haven't been looked up yet. Each number is a position in its batch's names.
type Statement =
  | blank
  | record(name: Size, is_permanent: Bool)
  | link(source: Size, Kind, target: Size)

type Builder { names: Names, lines: List<Line> = [], permanent: List<Id> = [] }

fn Builder.add(edit self, batch: [Statement], batch_names: [Str]) {
  ids = @names.add_all(batch_names)
  for statement in batch {
    match statement {
      :blank => @lines.push(:blank)
      :record(name, is_permanent) => {
        if is_permanent { @permanent.push(ids[name]) }
        @lines.push(:record(ids[name]))
      }
      :link(source, kind, target) =>
        @lines.push(:link(Link { source: ids[source], kind, target: ids[target] }))
    }
  }
}

fn Builder.finish(take self) -> Graph {
  check_declarations(@names, @lines)
  var is_permanent = List.filled(@names.count(), false)
  for id in @permanent { is_permanent[id] = true }
  Graph { names: take @names, is_permanent, lines: take @lines }
}

// Returns the file with only the lines whose flags are set, each exactly as it was.
pub fn keep_lines(contents: [u8], stays: [Bool]) -> List<u8> {
  var kept = List<u8>(), start = 0
  kept.reserve(contents.size)
  if contents.starts_with(byte_order_mark) {
    kept.extend(byte_order_mark)
    start = byte_order_mark.size
  }

  for line_stays in stays {
    end = if contents[start..].find('\n') is some(at) { start + at + 1 } else { contents.size }
    if line_stays { kept.extend(contents[start..end]) }
    start = end
  }

  kept
}

fn decode(contents: [u8]) -> Str {
  text = contents.utf8() else {
    at = contents.find_invalid_utf8() else panic("bytes that aren't UTF-8 have an invalid one")
    fail BadGraph { line_number: contents[..at].count(b => b == '\n') + 1, problem: :not_utf8 }
  }

  text.trim_prefix(byte_order_mark)
}

// The number of words tells a declaration from a link, so no name is reserved.
fn parse_line(line: Str, edit names: List<Str>) -> Statement {
  from line

  var words: [Str; 3] = ["", "", ""]
  var count = 0
  for word in line.words() {
    if word.starts_with("#") { break }
    if count == words.size { fail Problem.malformed }
    words[count] = word
    count += 1
  }

  match count {
    0 => :blank
    2 if words[0] == "record" or words[0] == "permanent" => {
      if not is_valid_name(words[1]) { fail Problem.unprintable_name }
      names.push(words[1])
      :record(names.size - 1, words[0] == "permanent")
    }
    3 => {
      kind = Kind.from_name(words[1]) else fail Problem.unknown_kind(words[1])
      names.push(words[0])
      names.push(words[2])
      :link(names.size - 2, kind, names.size - 1)
    }
    else => fail Problem.malformed
  }
}

// A name that began with a byte-order mark would lose it, if a removal brought its line to the top.
fn is_valid_name(name: Str) -> Bool {
  not name.starts_with(byte_order_mark) and not name.chars.any(c => c.is_unsafe_to_print())
}

// Fails unless each name is declared exactly once.
fn check_declarations(names: Names, lines: [Line]) {
  var is_declared = List.filled(names.count(), false)
  for index, line in lines {
    :record(id) = line else continue
    if is_declared[id] {
      fail BadGraph { line_number: index + 1, problem: :declared_twice(names.name(id)) }
    }

    is_declared[id] = true
  }

  for index, line in lines {
    :link(link) = line else continue
    for id in [link.source, link.target] {
      if not is_declared[id] {
        fail BadGraph { line_number: index + 1, problem: :undeclared(names.name(id)) }
      }
    }
  }
}
