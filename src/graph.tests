import random
import ./graph_file
import ./id_sets { set_of }

test "a scan finds what a filter does, with a sieve or without" {
  (side, count) = (each(Side.all), each(0, 5, 500, 2 * max_sieved))
  var rng = random.new(count)

  // Records that are a sieve's size apart get the same mark.
  draw = List.filled_by(4 * max_sieved, _ => Id(rng.below(4000) + sieve_size * rng.below(3)))
  links = List.filled_by(999, at => Link(draw[at], Kind.all[rng.below(4)], draw[rng.below(999)]))
  var graph = graph_file.parse("")
  graph.parts = links.chunks(400).map(run => Part {
    sources: run.map(link => link.source_end),
    targets: run.map(link => link.target_end),
    outline: List.filled(run.size, link_line),
    first_ids: [0; shelf_count],
  })

  records = set_of(List.filled_by(count, at => draw[2 * at]), 3 * sieve_size)
  expect graph.links_with(side, records, link => link.holds())
    == links.filter(link => records.has(link.on(side)) and link.kind().holds)
}
