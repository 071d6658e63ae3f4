type Scrap = newline | letter | mark | long_word

test "each line is in exactly one piece" (scraps: List<Scrap>, size: u8) {
  contents = scraps
    .map(scrap => match scrap {
      :newline => "\n"
      :letter => "a"
      :mark => "\u{feff}"
      :long_word => "b".repeat(600)
    })
    .join("")

  file = Input.memory(copy contents.bytes)
  pieces = Pieces { file, piece_size: 1 + size % 64 + contents.size / 64 }
  var joined = List<u8>(), last_lines = 0
  for first in pieces.runs() {
    _ = pieces.map_run(first, (_, piece) => {
      if piece.lines().is_empty() { return }
      expect piece.lines().ends_with("\n") and piece.end + padding <= piece.text.size
      expect last_lines == 0
      joined.extend(piece.lines())
      last_lines += Int(piece.has_last_line)
    })
  }

  expect joined == (contents.trim_prefix(byte_order_mark) + "\n").bytes and last_lines == 1
}
