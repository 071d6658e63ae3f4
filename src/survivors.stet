// The part of the audit that checks that nothing stays which should have gone.
import bitset { BitSet }
import ./consequences
import ./graph { Graph, Link }
import ./id_sets { set_of }
import ./names { Id }
import ./rules { is_in_reach, leaves_nothing_behind }

// `find_routes` offers the links by which some records are in reach, and isn't trusted.
pub fn may_stay(
  graph: Graph,
  requested: [Id],
  kept: BitSet,
  goes: BitSet,
  find_routes: pure fn(BitSet) -> List<Link>,
) -> Bool {
  claim if result { leaves_nothing_behind(graph, requested, kept, goes) }

  if not requested.all(id => goes.has(id)) { return false }
  leaving = graph.links_with(:source, goes, link => link.holds() & (not goes.has(link.target())))
  var spared = set_of([], graph.record_count())
  for link in leaving {
    if link.owns() and not kept.has(link.target()) { return false }
    spared.add(link.target())
  }

  reached_by(graph, kept, goes, find_routes(spared)) is some(reached) and reached.has_all(spared)
}

// Returns none unless each link is the graph's, and leads on from the earlier ones to a survivor.
pub fn reached_by(graph: Graph, kept: BitSet, goes: BitSet, routes: [Link]) -> BitSet? {
  claim if result is some(reached) { are_in_reach(graph, kept, goes, reached) }

  if not graph.has_holds(routes) { return none }
  var reached = graph.roots(kept)
  reached.remove_all(goes)
  prove every id: Id {
    if reached.has(id) { is_in_reach(graph, kept, goes, id) }
  } by {
    consequences.root_is_in_reach(graph, kept, goes, id)
  }

  for link in routes {
    // The prover finds this by itself. It's here for the reader.
    invariant are_in_reach(graph, kept, goes, reached)

    if not reached.has(link.source()) or goes.has(link.target()) { return none }
    proof consequences.reach_spreads(graph, kept, goes, link.source(), link.target())
    reached.add(link.target())
  }

  reached
}

pub spec fn are_in_reach(graph: Graph, kept: BitSet, goes: BitSet, records: BitSet) -> Bool {
  every id: Id {
    if records.has(id) { is_in_reach(graph, kept, goes, id) }
  }
}
