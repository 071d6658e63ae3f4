// Reads a graph file, whose lines may come in any order. So it's read twice: once to collect the
// names that it declares, and once to look up those in its links. Each time, all the cores work on
// a piece at a time, so the file is never in memory at once.
import cores
import io
import ./graph { Graph, Part }
import ./id_sets { set_of }
import ./input { Input }
import ./link_lines
import ./name_index { NameIndex }
import ./names { Id, Names, Shelves, shelf_count }
import ./pieces { Piece, Pieces, pieces_per_run, usual_piece_size }
import ./record_lines { Survey }
import ./statements { BadLine }

// This keeps every id within 31 bits.
const max_lines = (1 << 31) - 1

pub type Problem =
  | not_utf8
  | too_many_lines
  | bad_line(BadLine)
  | declared_twice(Text)
  | undeclared(Text)

pub data BadGraph { line_number: Int, problem: Problem }

pub BadGraph is Shown {
  fn text(self) -> Text {
    explanation: Text = match @problem {
      :not_utf8 => "it isn't UTF-8"
      :too_many_lines => "a graph can have at most {max_lines.with_commas()} lines"
      :bad_line(why) => "{why}"
      :declared_twice(name) => "{name} is already declared"
      :undeclared(name) => "{name} is never declared as a record"
    }

    "line {@line_number}: {explanation}"
  }
}

// The index is kept apart, so that its memory can be freed once the names have been looked up.
pub data IndexedGraph { graph: Graph, index: NameIndex }

pub fn IndexedGraph.find(self, name: Str) -> Id? { @index.find(@graph.names, name) }

// A file with several mistakes is blamed for the first that isn't UTF-8, or else the first that's
// wrong by itself, the first repeated declaration, or the first name that has none.
pub fn read(
  file: Input,
  piece_size: Size = usual_piece_size,
  line_limit: Size = max_lines,
) -> IndexedGraph {
  pieces = Pieces { file, piece_size }
  Census { shelves, sketches, permanent, checksums, .. } = cores.fold(
    pieces.runs(),
    :in_order,
    Census { file_size: file.size(), line_limit },
    first => pieces.map_run(first, (_, piece) => (record_lines.survey(piece), piece.checksum())),
    (edit census, take surveys) => for (survey, checksum) in take surveys {
      census.add(survey)
      census.checksums.push(checksum)
    },
  )

  declared = Names.of(shelves)
  (index, repeats) = name_index.index_of(declared)
  (Finished { parts, hold_count, first_undeclared }, _) = cores.fold_stream(
    sketches,
    take_run,
    :in_order,
    Finished {},
    (take run) => pieces.map_run(run[0].number, (number, piece) => {
      pieces.check_unchanged(piece, checksums[number])
      finish(edit run[number % pieces_per_run], piece, declared, index, line_limit)
    }),
    (edit finished, take results) => for (part, undeclared) in take results {
      finished.first_undeclared = finished.first_undeclared else undeclared
      finished.hold_count += part.hold_count()
      finished.parts.push(part)
    },
  )

  check_repeats(parts, declared, repeats)
  if first_undeclared is some(error) { fail error }

  permanent_ids = permanent.map(((shelf, position)) => declared.first_id_on(shelf) + position)
  record_count = declared.count()
  graph = Graph {
    names: declared,
    permanent: set_of(permanent_ids, record_count),
    parts,
    checksums,
    hold_count,
  }

  IndexedGraph { graph, index }
}

// What the first reading finds.
type Census {
  file_size: Size,
  line_limit: Size,
  shelves: Shelves = Shelves.new(),
  permanent: List<(names.Shelf, u32)> = [],  // each one's shelf, and its position there
  sketches: Deque<Sketch> = Deque(),
  checksums: List<u32> = [],
  line_count: Size = 0,
}

// What's known of a piece between the readings.
type Sketch {
  number: Size,
  lines_before: Size,
  line_count: Size,
  names_before: [u32; shelf_count],
  outline: List<u8>,
  link_starts: List<u32>,
}

type Finished { parts: List<Part> = [], hold_count: Size = 0, first_undeclared: BadGraph? = none }

fn take_run(edit sketches: Deque<Sketch>) -> List<Sketch>? {
  var run: List<Sketch> = [try sketches.pop_front()]
  while run.size < pieces_per_run and sketches.pop_front() is some(sketch) { run.push(sketch) }
  run
}

fn Census.add(edit self, take survey: Survey) {
  lines_before = @line_count
  if survey.first_not_utf8 is some(line) {
    fail BadGraph { line_number: lines_before + line + 1, problem: :not_utf8 }
  }

  var names_before = [u32(0); shelf_count]
  for shelf in 0..shelf_count { names_before[shelf] = u32(@shelves.count_on(shelf)) }

  // A file that's too long is refused by the second reading, unless that finds an earlier mistake.
  @line_count += survey.line_count
  if @line_count <= @line_limit {
    @shelves.add_all(survey.shelves, @file_size / 16)
    for (shelf, position) in survey.permanent {
      @permanent.push((shelf, names_before[shelf] + position))
    }
  }

  @sketches.push_back(Sketch {
    number: @sketches.size,
    lines_before,
    line_count: survey.line_count,
    names_before,
    outline: take survey.outline,
    link_starts: take survey.link_starts,
  })
}

// Also returns the complaint about the piece's first name that's never declared.
fn finish(
  edit sketch: Sketch,
  piece: Piece,
  declared: Names,
  index: NameIndex,
  line_limit: Size,
) -> (Part, BadGraph?) {
  first_line = sketch.lines_before + 1
  too_long = BadGraph { line_number: line_limit + 1, problem: :too_many_lines }
  links = link_lines.read(piece, sketch.link_starts.take(), declared, index) catch mistake {
    if first_line + mistake.line > line_limit { fail too_long }
    fail BadGraph { line_number: first_line + mistake.line, problem: :bad_line(mistake.why) }
  }

  if sketch.lines_before + sketch.line_count > line_limit { fail too_long }
  var first_ids = sketch.names_before
  for shelf in 0..shelf_count { first_ids[shelf] += declared.first_id_on(shelf) }
  undeclared = links.undeclared.map(first => {
    BadGraph { line_number: first_line + first.line, problem: :undeclared(first.name) }
  })

  part = Part {
    sources: take links.sources,
    targets: take links.targets,
    outline: sketch.outline.take(),
    first_ids,
  }

  (part, undeclared)
}

// `repeats` are the ids that were given to a name's later declarations.
fn check_repeats(parts: [Part], declared: Names, repeats: [Id]) {
  if repeats.is_empty() { return }
  repeated = Set.of(repeats)
  var line_number = 0
  for part in parts {
    for line in part.lines() {
      line_number += 1
      if line is :record(id) and repeated.has(id) {
        fail BadGraph { line_number, problem: :declared_twice(declared.name(id)) }
      }
    }
  }

  panic("each repeat has a line")
}
