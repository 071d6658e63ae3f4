import ./graph_file
import ./names { Shelves }

fn names_of(texts: [Text]) -> Names {
  var shelves = Shelves.new()
  for text in texts { shelves.add(text) }
  Names.of(shelves)
}

fn find_in_batches(index: NameIndex, names: Names, texts: [Text]) -> List<Id?> {
  var found = List<Id?>()
  for wanted in texts.chunks(batch_size) {
    text = wanted.join("") + "x".repeat(max_short_size)
    var batch = Batch.new(), start = 0
    for at, name in wanted {
      if 0 < name.size <= max_short_size and at % 2 == 0 {
        batch.put_short(at, text.bytes[start..], name.size)
      } else {
        batch.put(at, text, Word { start, size: name.size }, index)
      }

      start += name.size
    }

    has_all = batch.find_all(index, names, text, wanted.size)
    expect has_all == not batch.ids[..wanted.size].has(no_id)
    for id in batch.ids[..wanted.size] {
      found.push(if id == no_id { none } else { id })
    }
  }

  found
}

// Checks the index against a list, in which the names are numbered by shelf and then in order.
fn check_against_list(declared: [Text], others: [Text], salts: Salts) {
  model = declared.sorted_by(text => if text.size > 32 { 0 } else { text.size })
  names = names_of(declared)
  (index, repeats) = salted_index_of(names, salts)
  expect List.filled_by(names.count(), id => copy names.name(Id(id))) == model

  var first_ids = Map<Text, Id>(), later_ids = List<Id>()
  for id, text in model {
    if first_ids.get_or_insert(text, Id(id)) != id { later_ids.push(Id(id)) }
  }

  expect repeats.sorted() == later_ids
  wanted = declared + others
  expect wanted.map(text => index.find(names, text)) == wanted.map(text => first_ids.get(text))
  expect find_in_batches(index, names, wanted) == wanted.map(text => first_ids.get(text))
}

fn name_from(number: u8) -> Text { "é{number % 4}".pad_end(number / 6, '.') }

test "names are numbered as a plain list would number them" (declared: List<u8>, others: List<u8>) {
  check_against_list(
    declared.map(name_from),
    others.map(name_from) + ["é", "é1\u{0}", ""],
    draw_salts(),
  )
}

test "many names are all found" {
  set_time_limit(120s)
  check_against_list(
    List.filled_by(30_000, n => "r{n % 29_000}"),
    List.filled_by(999, n => "s{n}"),
    draw_salts(),
  )
}

// With these known, a test can choose names that collide.
const known_salts: Salts = [
  0xfa76_1d64_f8bd_642f, 0xf903_7ed1_fcb4_28db, 0xfdbc_6af0_fe88_c6e3, 0xfb99_65cc_f937_4cc3,
]

test "two names with the same hash are told apart" {
  set_time_limit(120s)
  var seen = Map<u32, Text>(), number = 100_000
  while not seen.has(hash_of("r{number}", known_salts)) {
    seen[hash_of("r{number}", known_salts)] = "r{number}"
    number += 1
  }

  second = "r{number}"
  first = seen[hash_of(second, known_salts)]
  check_against_list([first], [second], known_salts)
  check_against_list([first, second, second], [], known_salts)
}

test "names that overflow a bucket, a region and the end of the table are found" {
  region = each(0, region_count - 1)
  crowd = List
    .filled_by(5000, n => "r{n}")
    .filter(name => region_of(hash_of(name, known_salts)) == region)
  expect crowd.size > 3 * bucket_size
  check_against_list(crowd[1..] + crowd[2..], [crowd[0]], known_salts)
}

// A lookup may have to go through this many buckets.
fn NameIndex.longest_crowd(self) -> Size {
  var longest = 0, size = 0
  for bucket in @buckets {
    size = if bucket.has(0) { 0 } else { size + 1 }
    longest = max(longest, size)
  }

  longest
}

fn read_names(texts: [Text]) -> graph_file.IndexedGraph {
  graph_file.read(:memory(texts.map(text => "record {text}\n").join("").into_bytes()))
}

// Returns the names that one run keeps in the first eighth of its table.
fn neighbors_among(texts: [Text]) -> List<Text> {
  indexed = read_names(texts)
  index = indexed.index
  slots =
    index.buckets[..index.buckets.size / 8].flat_map(bucket => bucket.filter(slot => slot != 0))
  slots.map(slot => copy indexed.graph.name(Id(index.layout.id_in(slot))))
}

test "accession numbers that were chosen to crowd the table don't" {
  set_time_limit(120s)
  chosen = neighbors_among(List.filled_by(16_000, n => "OBJ-{n}"))
  expect chosen.size > 1500 and read_names(chosen).index.longest_crowd() < 10
}

test "no run shows which names will crowd the next, wherever in them they differ" {
  set_time_limit(120s)
  (before, after) = (each(0, 4, 8, 16, 24, 27, 40), each(0, 40))
  chosen = neighbors_among(List.filled_by(16_000, n => {
    "{"x".repeat(before)}{n.zero_pad(5)}{"y".repeat(after)}"
  }))

  expect chosen.size > 1500 and read_names(chosen).index.longest_crowd() < 10
}
