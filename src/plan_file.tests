test "lines are written in order, however many rounds they take" {
  count = each(0, 1, lines_per_round, 2 * lines_per_round + lines_per_chunk + 1)
  items = List.filled_by(count, at => u8(at % 251))
  var written = List<u8>()
  write_lines(items, bytes => written.extend(bytes), chunk => copy chunk)
  expect written == items
}
