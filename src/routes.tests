import ./graph_file
import ./id_sets { set_of }
import ./model { Museum }

test "a route is found to each record that the model says is in reach, and to no other" {
  set_time_limit(120s)
  for seed in 0..400 {
    // The last few take several batches.
    museum = Museum.random(seed, if seed < 390 { 30 } else { 8 * batch_size })
    (graph, gone) = (graph_file.parse(museum.file()), Set.of(museum.named))
    goes = set_of(museum.named.map(record => Id(record)), graph.record_count())
    Routes { links, .. } = to(
      goes.complement(graph.record_count()),
      graph,
      BitSet.new(),
      Groups.all(graph, :backward),
      goes,
    )
    expect graph.has_holds(links)

    var reached = Set.of(graph.permanent.list().map(id => Int(id))).difference(gone)
    for link in links {
      expect reached.has(link.source()) and reached.add(link.target())
    }

    expect reached == museum.reachable(gone)
  }
}
