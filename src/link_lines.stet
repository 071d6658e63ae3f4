// The second reading of a piece of a graph file, which looks up the names in its links.
import hint
import masks
import ./graph { End, Kind, source_mark, target_mark }
import ./name_index { Batch, NameIndex, batch_size, no_id }
import ./names { Names, max_short_size }
import ./pieces { Piece, padding }
import ./statements { BadLine, is_tidy_ending, is_tidy_gap, parse_line }

const links_per_batch = batch_size / 2

// Lines are counted from 0, at the start of the piece.
pub data Mistake { line: Size, why: BadLine }
pub data Undeclared { line: Size, name: Text }

pub data Links {
  sources: List<End>,
  targets: List<End>,
  undeclared: Undeclared?,  // the first name that isn't a record's
}

// `starts` are where the links' lines begin.
pub simd fn read(piece: Piece, take starts: List<u32>, names: Names, index: NameIndex) -> Links {
  // Each start is replaced by its link's source, which saves the memory for another list.
  var sources = starts, targets = List.filled(sources.size, End(0))
  var batch = Batch(index, piece.text), marks = [End(0); batch_size], undeclared: Undeclared? = none
  for first in 0..sources.size by links_per_batch {
    count = min(links_per_batch, sources.size - first)
    edit some_sources = sources[first..first + count]
    edit some_targets = targets[first..first + count]
    var done = 0
    loop {
      done = put_tidy_links(piece.text, some_sources, done, edit batch, edit marks)
      if done == count { break }
      put_any_link(piece, some_sources[done], done, edit batch, edit marks)
      done += 1
    }

    if not batch.find_all(names, 2 * count) and undeclared is none {
      at = batch.ids.find(no_id) else panic("a name wasn't found")
      name = batch.word(at).in_text(piece.text).utf8_lossy()
      undeclared = Undeclared { line: line_at(piece, some_sources[at / 2]), name }
    }

    for link in 0..count {
      some_sources[link] = batch.ids[2 * link] | marks[2 * link]
      some_targets[link] = batch.ids[2 * link + 1] | marks[2 * link + 1]
    }
  }

  Links { sources, targets, undeclared }
}

fn line_at(piece: Piece, start: Size) -> Size {
  piece.text[piece.start..start].count(byte => byte == '\n')
}

// How a kind is spelled, as the first `size` bytes of a 64-bit number.
data Verb { letters: u64, mask: u64, size: Int, marks: [End; 2] }

// The low three bits of their first letters tell the kinds apart.
const verbs: [Verb; 8] = make_verbs()

fn make_verbs() -> [Verb; 8] {
  var made = [Verb { letters: 1, mask: 0, size: 0, marks: [0, 0] }; 8]
  for kind in Kind.all {
    made[kind.name[0] % 8] = Verb {
      letters: kind.name.bytes.load_le64_padded(),
      mask: u64.max_value() >> (64 - 8 * kind.name.size),
      size: kind.name.size,
      marks: [source_mark(kind), target_mark(kind)],
    }
  }

  made
}

// Puts links in the batch, starting with number `first`, and returns the number of the one at which
// it stops. That's one that's untidy, or has a long name, or is wrong.
simd fn put_tidy_links(
  text: [u8],
  starts: [u32],
  first: Size,
  edit batch: Batch,
  edit marks: [End; batch_size],
) -> Size {
  require starts.size <= links_per_batch

  hint.no_inline()
  for link in first..starts.size {
    start = Int(starts[link])
    line = text[start..start + padding]
    breaks = masks.bitmask_x64(k => line[k] <= ' ')
    later_breaks = masks.clear_first_set_bit(breaks)
    source_size = masks.first_set_bit(breaks)
    verb_end = masks.first_set_bit(later_breaks)
    end = masks.first_set_bit(masks.clear_first_set_bit(later_breaks))
    target_size = end - verb_end - 1
    letters = line.load_le64(source_size + 1)
    verb = verbs[letters % 8]
    is_tidy = 1 <= source_size <= max_short_size
      and 1 <= target_size <= max_short_size
      and (letters & verb.mask) == verb.letters
      and verb_end - source_size - 1 == verb.size
      and is_tidy_gap(line[source_size])
      and is_tidy_gap(line[verb_end])
      and line[verb_end + 1] != '#'
      and is_tidy_ending(line, end)
    if not is_tidy { return link }

    batch.put_short(2 * link, start, line, source_size)
    batch.put_short(2 * link + 1, start + verb_end + 1, line[verb_end + 1..], target_size)
    marks[2 * link] = verb.marks[0]
    marks[2 * link + 1] = verb.marks[1]
  }

  starts.size
}

fn put_any_link(piece: Piece, start: Size, link: Size, edit batch: Batch, edit marks: [End]) {
  hint.no_inline()
  statement = parse_line(piece.text, start) catch why {
    fail Mistake { line: line_at(piece, start), why }
  }

  :link(source, kind, target) = statement else panic("the first reading took this for a link")
  batch.put(2 * link, source)
  batch.put(2 * link + 1, target)
  marks[2 * link] = source_mark(kind)
  marks[2 * link + 1] = target_mark(kind)
}
