// Reads a graph file, whose lines may come in any order. So it's read twice: once to collect the
// names that it declares, and once to look up those in its links. Each time, all the cores work on
// a piece at a time, so the file is never in memory at once.
import cores
import ./graph { Graph, Part }
import ./link_lines { Mistake }
import ./name_index { NameIndex }
import ./names { Id, Names, Shelves, shelf_count }
import ./pieces { Piece, byte_order_mark, usual_piece_size }
import ./record_lines { Survey }
import ./statements { BadLine }

// This keeps every id within 31 bits.
const max_lines = (1 << 31) - 1

pub type Problem =
  | not_utf8
  | too_many_lines
  | malformed
  | unknown_kind(Text)
  | unprintable_name
  | declared_twice(Text)
  | undeclared(Text)

pub data BadGraph { line_number: Int, problem: Problem }

pub BadGraph is Shown {
  fn text(self) -> Text {
    explanation: Text = match @problem {
      :not_utf8 => "it isn't UTF-8"
      :too_many_lines => "a graph can have at most {max_lines.with_commas()} lines"
      :malformed => "expected `record NAME`, `permanent NAME` or a link such as `NAME owns NAME`"
      :unknown_kind(word) => "expected owns, shares, protects or mentions, but found {word}"
      :unprintable_name => "a name can't contain control characters"
      :declared_twice(name) => "{name} is already declared"
      :undeclared(name) => "{name} is never declared as a record"
    }

    "line {@line_number}: {explanation}"
  }
}

pub fn parse(contents: [u8], piece_size: Size = usual_piece_size) -> Graph {
  read(contents.size, piece_size, (at, size) => copy contents[at..at + size])
}

// `read_at(offset, size)` returns exactly those bytes of the file.
//
// A file with several mistakes is blamed for the first that isn't UTF-8, or else the first that's
// wrong by itself, the first repeated declaration, or the first name that has none.
pub fn read<E: Copy>(
  file_size: Size,
  piece_size: Size,
  read_at: concurrent fn(Size, Size) -> List<u8> fails E,
) -> Graph fails E | BadGraph {
  ranges = pieces.ranges(file_size, piece_size)
  Census { shelves, counts, permanent, .. } = cores.fold(
    ranges,
    :in_order,
    Census {},
    range => record_lines.survey(pieces.read(range, read_at)),
    (edit census, take survey) => census.add(survey),
  )

  declared = Names.of(shelves)
  (index, repeats) = name_index.index_of(declared)
  found = cores.map(List.filled_by(ranges.size, number => number), number => {
    read_part(pieces.read(ranges[number], read_at), counts[number], declared, index)
  })

  var parts = List<Part>(), first_undeclared: BadGraph? = none
  for (part, undeclared) in take found {
    parts.push(part)
    first_undeclared = first_undeclared else undeclared
  }

  check_repeats(parts, declared, repeats)
  if first_undeclared is some(error) { fail error }

  var is_permanent = List.filled(declared.count(), false)
  for (shelf, position) in permanent { is_permanent[declared.first_id_on(shelf) + position] = true }
  Graph { names: declared, index, is_permanent, parts }
}

// What the first reading finds.
type Census {
  shelves: Shelves = Shelves.new(),
  permanent: List<(names.Shelf, u32)> = [],  // each one's shelf, and its position there
  counts: List<Counts> = [],                 // by piece
  line_count: Size = 0,
}

data Counts {
  lines_before: Size,
  names_before: [u32; shelf_count],
  lines: Size,
  records: Size,
  has_bad_line: Bool,
}

fn Census.add(edit self, survey: Survey) {
  if survey.first_not_utf8 is some(line) {
    fail BadGraph { line_number: @line_count + line + 1, problem: :not_utf8 }
  }

  var names_before = [u32(0); shelf_count], records = 0
  for shelf in 0..shelf_count {
    names_before[shelf] = u32(@shelves.count_on(shelf))
    records += survey.shelves.count_on(shelf)
  }

  @counts.push(Counts {
    lines_before: @line_count,
    names_before,
    lines: survey.line_count,
    records,
    has_bad_line: survey.has_bad_line,
  })

  // A file that's too long is refused by the second reading, unless that finds an earlier mistake.
  @line_count += survey.line_count
  if @line_count > max_lines { return }
  @shelves.add_all(survey.shelves)
  for (shelf, position) in survey.permanent {
    @permanent.push((shelf, names_before[shelf] + position))
  }
}

// Also returns the complaint about the first name in it that's never declared.
fn read_part(piece: Piece, counts: Counts, declared: Names, index: NameIndex) -> (Part, BadGraph?) {
  first_line = counts.lines_before + 1
  too_long = BadGraph { line_number: max_lines + 1, problem: :too_many_lines }
  if first_line > max_lines { fail too_long }

  var part = Part { sources: [], targets: [], outline: [], first_ids: counts.names_before }
  for shelf in 0..shelf_count { part.first_ids[shelf] += declared.first_id_on(shelf) }
  part.sources.reserve_exact(counts.lines - counts.records)
  part.targets.reserve_exact(counts.lines - counts.records)
  part.outline.reserve_exact(counts.lines)
  undeclared = link_lines.read(piece, declared, index, edit part) catch Mistake { line, why } {
    if first_line + line > max_lines { fail too_long }
    fail BadGraph { line_number: first_line + line, problem: problem_of(why) }
  }

  if counts.lines_before + counts.lines > max_lines { fail too_long }
  (
    part,
    undeclared.map(first => {
      BadGraph { line_number: first_line + first.line, problem: :undeclared(first.name) }
    }),
  )
}

fn problem_of(bad_line: BadLine) -> Problem {
  match bad_line {
    :malformed => :malformed
    :unknown_kind(word) => :unknown_kind(word)
    :unprintable_name => :unprintable_name
  }
}

// `repeats` are the ids that were given to a name's later declarations.
fn check_repeats(parts: [Part], declared: Names, repeats: [Id]) {
  if repeats.is_empty() { return }
  repeated = Set.of(repeats)
  var line_number = 0
  for part in parts {
    for line in part.lines() {
      line_number += 1
      if line is :record(id) and repeated.has(id) {
        fail BadGraph { line_number, problem: :declared_twice(declared.name(id)) }
      }
    }
  }

  panic("each repeat has a line")
}

// Returns the file with only the lines whose flags are set, each exactly as it was.
pub fn keep_lines(contents: [u8], stays: [Bool]) -> List<u8> {
  var kept = List<u8>(), start = 0
  kept.reserve(contents.size)
  if contents.starts_with(byte_order_mark) {
    kept.extend(byte_order_mark)
    start = byte_order_mark.size
  }

  for line_stays in stays {
    end = if contents[start..].find('\n') is some(at) { start + at + 1 } else { contents.size }
    if line_stays { kept.extend(contents[start..end]) }
    start = end
  }

  kept
}
