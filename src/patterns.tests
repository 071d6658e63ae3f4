import ./plain

test "a pattern has to fit the whole name" {
  expect fits("EXH-1962-*", each("EXH-1962-5", "EXH-1962-", "EXH-1962-*"))
  expect not fits("EXH-1962-*", each("EXH-1962", "old-EXH-1962-5", "exh-1962-5"))
  expect fits("*.tif", "a.tif.tif") and not fits("*.tif", "a.tiff")
  expect not fits("ab*ba", "aba") and not fits("", "a")
}

test "no number of stars passes a slash" {
  expect not fits(each("EXH-1962-*", "*", "**", "*label-3", "*/*/*"), "EXH-1962-5/label-3")
  expect fits(each("EXH-1962-*/*", "*/*", "*/label-3", "E*5/l*3"), "EXH-1962-5/label-3")
}

test "no other character is special" {
  (pattern, name) = each(("a?", "ab"), ("a.", "ab"), ("[ab]", "a"), (`\*`, "*"), ("\{a,b}", "a"))
  expect fits(pattern, pattern) and not fits(pattern, name)
}

// Returns every word of at most this size.
fn words_of(letters: Str, max_size: Size) -> List<Text> {
  if max_size == 0 { return [""] }
  shorter = words_of(letters, max_size - 1)
  var words: List<Text> = [""]
  for letter in letters.chars { words.append(shorter.map(word => "{letter}{word}")) }
  words
}

test "every short pattern fits the short names that the plain version says" {
  set_time_limit(120s)
  names = words_of("aé/", 5)
  for pattern in words_of("aé/*", 5) {
    expect names.filter(name => fits(pattern, name))
      == names.filter(name => plain.fits(pattern, name))
  }
}

test "a pattern with many stars is quick to rule out" {
  expect not fits("*a".repeat(50) + "b", "a".repeat(10_000))
}
