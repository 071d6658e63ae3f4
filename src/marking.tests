import ./graph_file
import ./id_sets { set_of }
import ./model { Museum, Tie }

test "a graph that's wide enough to share out is marked as the model says" {
  set_time_limit(120s)
  size = 12_000
  ties = List.filled_by(size, at => {
    source = if at < 3 * chunk_size { 0 } else { at * 7919 % size }
    Tie { source, verb: ["owns", "shares", "shares", "mentions"][at % 4], target: at * 31 % 9001 }
  })

  museum = Museum { is_permanent: List.filled_by(size, id => id % 5000 == 0), ties, named: [] }
  gone = List.filled_by(size / 10, at => Id(10 * at + 10 - at / 600))
  graph = graph_file.parse(museum.file())
  targets = Groups.all(graph, :forward)

  // The later markings start from the trail of the one before.
  var trail = List<Id>()
  for gone_count in [gone.size / 2, gone.size, 0] {
    found =
      out_of_reach(graph, graph.permanent, targets, set_of(gone[..gone_count], size), edit trail)
    reached = museum.reachable(Set.of(gone[..gone_count].map(id => Int(id))))
    expect reached.size > 2 * chunk_size and trail.size > 0
    expect List.filled_by(size, id => found.has(id))
      == List.filled_by(size, id => not reached.has(id))
  }
}
