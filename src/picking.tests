import ./graph_file

// The records have the ids 0 to 3.
const records = "record a-1\nrecord a-2\nrecord b-1\nrecord b/1\n"

// Returns the pattern that picked each record, or a dot.
fn picked_by(given: [Text], named: [Id] = [], to_keep: [Size] = []) -> Text {
  graph = graph_file.parse(records)
  picked = pick(graph, given, named, BitSet.of(to_keep))
  List
    .filled_by(4, id => {
      pattern = if to_keep.has(id) {
        none
      } else {
        pattern_for(graph.names, given, set_of(named, 4), Id(id))
      }

      expect picked.has(Id(id)) == (pattern is not none)
      copy (pattern else ".")
    })
    .join(" ")
}

test "a record is picked by the first pattern that fits it" {
  expect picked_by([]) == ". . . ."
  expect picked_by(["a*", "*1"]) == "a* a* *1 ."
  expect picked_by(["*1", "a*", "*1"]) == "*1 a* *1 ."
}

test "a record that's named or to keep isn't picked" {
  expect picked_by(["*"], named: [0], to_keep: [2]) == ". * . ."
}

test "a pattern is only a mistake if it fits no record at all" {
  expect picked_by(["a*", "a-2", "b-*", "b/*"], named: [2], to_keep: [3]) == "a* a* . ."
  expect picked_by(["a*", "c*", "d*"]) fails UnmatchedPattern { pattern: "c*" }
  expect picked_by([""]) fails UnmatchedPattern { pattern: "" }
}

test "every name is tried, however many chunks they take" {
  count = each(0, names_per_chunk, 2 * names_per_chunk + 1)
  graph = graph_file.parse(List.filled_by(count, at => "record r{at}\n").join(""))
  expect fitting(graph.names, "r*") == List.filled_by(count, id => Id(id))
}
