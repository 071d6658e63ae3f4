import ./graph { Link }
import ./graph_file
import ./model { Museum }

test "the records that stay in reach are those that the model says" {
  set_time_limit(120s)
  for seed in 0..1000 {
    museum = Museum.random(seed, 30)
    graph = graph_file.parse(museum.file())
    records =
      List.filled_by(graph.record_count(), id => Size(id)).filter(id => (id + seed) % 3 == 0)
    goes = BitSet.of(museum.named.map(record => Size(record)))
    (found, reached) =
      (among(BitSet.of(records), graph, goes), museum.reachable(Set.of(museum.named)))
    expect records.filter(id => found.has(id)) == records.filter(id => reached.has(id))
  }
}

// The records root, case and vase have the ids 0 to 2, and the question is about the vase.
fn verdict(links: Str, offered: [Link], searched: [Size]) -> Bool? {
  graph = graph_file.parse("permanent root\nrecord case\nrecord vase\n{links}")
  found = Routes { links: offered, searched: BitSet.of(searched) }
  checked(BitSet.of([2]), graph, BitSet.new(), found)?.has(2)
}

test "a search that misses a route, or makes one up, isn't believed" {
  route = [Link(0, :owns, 1), Link(1, :shares, 2)]
  expect verdict("root owns case\ncase shares vase", route, []) == true
  expect verdict("case shares vase", [], [1]) == false
  expect verdict("case shares vase", route, []) is none
  expect verdict("root owns case\ncase shares vase", [], each(List<Size>(), [1], [0, 1])) is none
}
