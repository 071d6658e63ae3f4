// The second reading of a piece of a graph file, which looks up the names in its links.
import masks
import cpu/simd512
import ./graph { End, Kind, source_mark, target_mark }
import ./name_index { Batch, NameIndex, batch_size, no_id }
import ./names { Names, max_short_size }
import ./pieces { Piece, padding }
import ./statements { BadLine, is_tidy_ending, is_tidy_gap, parse_line }

const links_per_run = batch_size / 2

// Lines are counted from 0, at the start of the piece.
pub data Mistake { line: Size, why: BadLine }
pub data Undeclared { line: Size, name: Text }

pub data Links {
  sources: List<End>,
  targets: List<End>,
  undeclared: Undeclared?,  // the first name that isn't a record's
}

// `starts` are where the links' lines begin.
pub fn read(piece: Piece, take starts: List<u32>, names: Names, index: NameIndex) -> Links {
  // Each start is replaced by its link's source, which saves the memory for another list.
  link_count = starts.size
  var links = Links { sources: starts, targets: List.filled(link_count, End(0)), undeclared: none }

  // Two runs are under way at once, so that each waits for memory while the other is worked on.
  var runs = [Run {}, Run {}]
  for number in 0..=link_count.ceil_div(links_per_run) {
    runs.edit_two(number % 2, 1 - number % 2, (edit run, edit earlier) => {
      run.first = min(number * links_per_run, link_count)
      run.split(piece, links.sources[run.first..].first_items(links_per_run), earlier, index)
      earlier.finish(piece, names, index, run, edit links)
      run.batch.guess(index, names, 2 * run.count)
    })
  }

  links
}

// Links whose names are looked up together. Each has its source and then its target in the batch.
type Run {
  first: Size = 0,
  count: Size = 0,
  batch: Batch = Batch.new(),
  marks: [End; batch_size] = [0; batch_size],
}

fn Run.split(edit self, piece: Piece, starts: [u32], earlier: Run, index: NameIndex) {
  @count = starts.size
  if @count == 0 { return }
  var done = 0
  loop {
    done = @put_tidy_links(piece.text, starts, done, earlier.batch)
    if done == @count { break }
    @put_any_link(piece, starts[done], done, index)
    done += 1
  }

  @batch.hash(index)
}

simd fn Run.finish(
  edit self,
  piece: Piece,
  names: Names,
  index: NameIndex,
  later: Run,
  edit links: Links,
) {
  (first, count) = (@first, @count)
  has_all = @batch.confirm(
    index,
    names,
    piece.text,
    2 * count,
    at => later.batch.prefetch_bucket(at, index),
  )
  if not has_all and links.undeclared is none {
    at = @batch.ids.find(no_id) else panic("a name wasn't found")
    name = @batch.word(at, piece.text).utf8_lossy()
    links.undeclared = Undeclared { line: line_at(piece, links.sources[first + at / 2]), name }
  }

  var sources = [End(0); links_per_run], targets = [End(0); links_per_run]
  for link in 0..links_per_run {
    sources[link] = @batch.ids[2 * link] | @marks[2 * link]
    targets[link] = @batch.ids[2 * link + 1] | @marks[2 * link + 1]
  }

  links.sources[first..first + count].copy_from(sources[..count])
  links.targets[first..first + count].copy_from(targets[..count])
}

fn line_at(piece: Piece, start: Size) -> Size {
  piece.text[piece.start..start].count(byte => byte == '\n')
}

// How a kind is spelled, as the first `size` bytes of a 64-bit number.
data Verb { letters: u64, mask: u64, size: Int, marks: [End; 2] }

// The low three bits of their first letters tell the kinds apart.
const verbs: [Verb; 8] = make_verbs()

fn make_verbs() -> [Verb; 8] {
  var made = [Verb { letters: 1, mask: 0, size: 0, marks: [0, 0] }; 8]
  for kind in Kind.all {
    made[kind.name[0] % 8] = Verb {
      letters: kind.name.bytes.load_le64_padded(),
      mask: u64.max_value() >> (64 - 8 * kind.name.size),
      size: kind.name.size,
      marks: [source_mark(kind), target_mark(kind)],
    }
  }

  made
}

// Puts links in the batch, starting with number `first`, and returns the number of the one at which
// it stops. That's one that's untidy, or has a long name, or is wrong.
simd fn Run.put_tidy_links(
  edit self,
  text: [u8],
  starts: [u32],
  first: Size,
  earlier: Batch,
) -> Size {
  require starts.size <= links_per_run

  simd512.enable()
  for link in first..starts.size {
    earlier.prefetch_guess(2 * link)
    earlier.prefetch_guess(2 * link + 1)
    start = Int(starts[link])
    text.prefetch(start + 512)
    line = text[start..start + padding]
    breaks = masks.bitmask_x64(k => line[k] <= ' ')
    later_breaks = masks.clear_first_set_bit(breaks)
    source_size = masks.first_set_bit(breaks)
    verb_end = masks.first_set_bit(later_breaks)
    end = masks.first_set_bit(masks.clear_first_set_bit(later_breaks))
    target_size = end - verb_end - 1
    letters = line.load_le64(source_size + 1)
    verb = verbs[letters % 8]
    is_tidy = 1 <= source_size <= max_short_size
      and 1 <= target_size <= max_short_size
      and (letters & verb.mask) == verb.letters
      and verb_end - source_size - 1 == verb.size
      and is_tidy_gap(line[source_size])
      and is_tidy_gap(line[verb_end])
      and line[verb_end + 1] != '#'
      and is_tidy_ending(line, end)
    if not is_tidy { return link }

    @batch.put_short(2 * link, line, source_size)
    @batch.put_short(2 * link + 1, line[verb_end + 1..], target_size)
    @marks[2 * link] = verb.marks[0]
    @marks[2 * link + 1] = verb.marks[1]
  }

  starts.size
}

fn Run.put_any_link(edit self, piece: Piece, start: Size, link: Size, index: NameIndex) {
  statement = parse_line(piece.text, start) catch why {
    fail Mistake { line: line_at(piece, start), why }
  }

  :link(source, kind, target) = statement else panic("the first reading took this for a link")
  @batch.put(2 * link, piece.text, source, index)
  @batch.put(2 * link + 1, piece.text, target, index)
  @marks[2 * link] = source_mark(kind)
  @marks[2 * link + 1] = target_mark(kind)
}
