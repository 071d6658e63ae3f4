type Scrap = newline | letter | mark | long_word

test "each line is in exactly one piece" (scraps: List<Scrap>, size: u8) {
  contents = scraps
    .map(scrap => match scrap {
      :newline => "\n"
      :letter => "a"
      :mark => "\u{feff}"
      :long_word => "b".repeat(600)
    })
    .join("")

  var joined = List<u8>(), last_lines = 0
  for range in ranges(contents.size, 1 + size % 64 + contents.size / 64) {
    piece = read(range, :memory(copy contents.bytes))
    if piece.lines().is_empty() { continue }
    expect piece.lines().ends_with("\n") and piece.end + padding <= piece.text.size
    expect last_lines == 0
    joined.extend(piece.lines())
    last_lines += Int(piece.has_last_line)
  }

  expect joined == (contents.trim_prefix(byte_order_mark) + "\n").bytes and last_lines == 1
}
