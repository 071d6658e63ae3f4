// Reads a graph file, whose lines may come in any order. So it's read twice: once to collect the
// names that it declares, and once to look up those in its links.
import ./graph { Graph, Line, Link }
import ./name_index { NameIndex, Word, no_id }
import ./names { Id, Names, Shelves }
import ./statements { BadLine, Statement, byte_order_mark, next_line, parse_line }

// This keeps every id within 31 bits.
const max_lines = (1 << 31) - 1

// The names of this many lines are looked up together.
const batch_size = 128

pub type Problem =
  | not_utf8
  | too_many_lines
  | malformed
  | unknown_kind(Text)
  | unprintable_name
  | declared_twice(Text)
  | undeclared(Text)

pub data BadGraph { line_number: Int, problem: Problem }

pub BadGraph is Shown {
  fn text(self) -> Text {
    explanation: Text = match @problem {
      :not_utf8 => "it isn't UTF-8"
      :too_many_lines => "a graph can have at most {max_lines.with_commas()} lines"
      :malformed => "expected `record NAME`, `permanent NAME` or a link such as `NAME owns NAME`"
      :unknown_kind(word) => "expected owns, shares, protects or mentions, but found {word}"
      :unprintable_name => "a name can't contain control characters"
      :declared_twice(name) => "{name} is already declared"
      :undeclared(name) => "{name} is never declared as a record"
    }

    "line {@line_number}: {explanation}"
  }
}

pub fn parse(contents: [u8]) -> Graph {
  if contents.find_invalid_utf8() is some(at) {
    fail BadGraph { line_number: contents[..at].count(b => b == '\n') + 1, problem: :not_utf8 }
  }

  body = contents.strip_prefix(byte_order_mark) else contents
  text = concat([body, "\n", [u8(0); names.max_short_size]])
  var shelves = Shelves.new(), permanent = List<Word>(), at = 0, line_number = 0
  while at <= body.size {
    line_number += 1
    if line_number > max_lines { fail BadGraph { line_number, problem: :too_many_lines } }
    statement = parse_line(text, at) catch e {
      fail BadGraph { line_number, problem: problem_of(e) }
    }

    if statement is :record(name, is_permanent) {
      shelves.add(name.in_text(text))
      if is_permanent { permanent.push(name) }
    }

    at = next_line(text, at)
  }

  declared = Names.of(shelves)
  (index, _) = name_index.index_of(declared)
  lines = read_lines(text, body.size, declared, index)
  var is_permanent = List.filled(declared.count(), false)
  for name in permanent {
    is_permanent[index.find(declared, name.in_text(text)) else panic("it's declared")] = true
  }

  Graph { names: declared, index, is_permanent, lines }
}

fn problem_of(bad_line: BadLine) -> Problem {
  match bad_line {
    :malformed => :malformed
    :unknown_kind(word) => :unknown_kind(word)
    :unprintable_name => :unprintable_name
  }
}

// Fails unless each name is declared exactly once.
fn read_lines(text: [u8], size: Size, declared: Names, index: NameIndex) -> List<Line> {
  var lines = List<Line>(), is_declared = List.filled(declared.count(), false), at = 0
  var batch = List<Statement>(), words = List<Word>(), undeclared: BadGraph? = none
  while at <= size {
    batch.clear()
    words.clear()
    while at <= size and batch.size < batch_size {
      statement = parse_line(text, at) catch _ { panic("every line has been read once") }
      if statement is :record(name, _) { words.push(name) }
      if statement is :link(source, _, target) { words.extend([source, target]) }
      batch.push(statement)
      at = next_line(text, at)
    }

    var ids = List.filled(words.size, no_id), next = 0
    index.find_all(declared, text, words, edit ids)
    for statement in batch {
      line_number = lines.size + 1
      match statement {
        :blank => lines.push(:blank)
        :record(..) => {
          id = ids[next]
          next += 1
          if is_declared[id] {
            fail BadGraph { line_number, problem: :declared_twice(declared.name(id)) }
          }

          is_declared[id] = true
          lines.push(:record(id))
        }
        :link(_, kind, _) => {
          for end in next..next + 2 {
            if ids[end] != no_id or undeclared is not none { continue }
            name = words[end].in_text(text).utf8_lossy()
            undeclared = BadGraph { line_number, problem: :undeclared(name) }
          }

          lines.push(:link(Link { source: ids[next], kind, target: ids[next + 1] }))
          next += 2
        }
      }
    }
  }

  if undeclared is some(error) { fail error }
  lines
}

// Returns the file with only the lines whose flags are set, each exactly as it was.
pub fn keep_lines(contents: [u8], stays: [Bool]) -> List<u8> {
  var kept = List<u8>(), start = 0
  kept.reserve(contents.size)
  if contents.starts_with(byte_order_mark) {
    kept.extend(byte_order_mark)
    start = byte_order_mark.size
  }

  for line_stays in stays {
    end = if contents[start..].find('\n') is some(at) { start + at + 1 } else { contents.size }
    if line_stays { kept.extend(contents[start..end]) }
    start = end
  }

  kept
}
