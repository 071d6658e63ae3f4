test "names are numbered as a plain list would number them" (batches: List<List<u8>>) {
  var names = Names.new(), model = List<Text>()
  for batch in batches {
    texts = batch.map(number => "é{number}")
    for text in texts { model.push_unique(text) }
    ids = names.add_all(texts.map(text => text[..]))
    expect ids.map(id => model[id]) == texts
  }

  expect names.count() == model.size and names.find("é") is none
  for id, text in model {
    expect names.name(Id(id)) == text and names.find(text) == Id(id)
  }
}

test "two names with the same hash are told apart" {
  var seen = Map<u32, Text>(), number = 0
  while not seen.has(hash_of("r{number}")) {
    seen[hash_of("r{number}")] = "r{number}"
    number += 1
  }

  second = "r{number}"
  first = seen[hash_of(second)]
  var names = Names.new()
  expect names.add_all([first]) == [0] and names.find(second) is none
  expect names.add_all([second, first, second]) == [1, 0, 1]
}
