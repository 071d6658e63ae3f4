// The second reading of a piece of a graph file, which outlines its lines and looks up its links.
import ./graph { Kind, Part, blank_line, link_line, source_mark, target_mark }
import ./name_index { NameIndex, Word, no_id }
import ./names { Id, Names, shelf_for }
import ./pieces { Piece }
import ./statements { BadLine, next_line, parse_line }

// The names of this many links are looked up together.
const batch_size = 128

// Lines are counted from 0, at the start of the piece.
pub data Mistake { line: Size, why: BadLine }
pub data Undeclared { line: Size, name: Text }

// Adds the piece's lines to `part`, and returns the first name in them that's never declared.
pub fn read(piece: Piece, names: Names, index: NameIndex, edit part: Part) -> Undeclared? {
  var words = List<Word>(), kinds = List<Kind>(), ids = [Id(0); 2 * batch_size]
  var undeclared: Undeclared? = none, at = piece.start
  while at < piece.end {
    words.clear()
    kinds.clear()
    while at < piece.end and kinds.size < batch_size {
      statement = parse_line(piece.text, at) catch why {
        fail Mistake { line: part.outline.size, why }
      }

      match statement {
        :blank => part.outline.push(blank_line)
        :record(name, _) => part.outline.push(u8(shelf_for(name.size)))
        :link(source, kind, target) => {
          part.outline.push(link_line)
          words.extend([source, target])
          kinds.push(kind)
        }
      }

      at = next_line(piece.text, at)
    }

    index.find_all(names, piece.text, words, edit ids[..words.size])
    if undeclared is none and ids[..words.size].find(no_id) is some(missing) {
      undeclared = Undeclared {
        line: piece.text[piece.start..words[missing].start].count(byte => byte == '\n'),
        name: words[missing].in_text(piece.text).utf8_lossy(),
      }
    }

    for link, kind in kinds {
      part.sources.push(ids[2 * link] | source_mark(kind))
      part.targets.push(ids[2 * link + 1] | target_mark(kind))
    }
  }

  undeclared
}
