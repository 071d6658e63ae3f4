// Decides which records the links that remain after a plan leave in reach. Being kept doesn't count
// here, since that's forgotten once the plan has been applied.
import bitset { BitSet }
import ./graph { Graph }
import ./groups { Groups }
import ./names { Id }
import ./routes { Routes }
import ./rules { Route, stays_in_reach }
import ./survivors

// Returns a set that has just those of the records that stay in reach, and perhaps some others.
pub fn among(records: BitSet, graph: Graph, goes: BitSet) -> BitSet {
  claim every id: Id {
    if records.has(id) { result.has(id) == stays_in_reach(graph, goes, id) }
  }

  var staying = copy records
  staying.remove_all(goes)
  found = routes.to(staying, graph, BitSet.new(), Groups.all(graph, :backward), goes)
  checked(records, graph, goes, found) else panic("the routes are wrong")
}

// The search isn't trusted. Its links have to show what's in reach, and the rest of what it looked
// at has to be held by nothing else that stays.
fn checked(records: BitSet, graph: Graph, goes: BitSet, found: Routes) -> BitSet? {
  claim if result is some(reached) {
    every id: Id {
      if records.has(id) { reached.has(id) == stays_in_reach(graph, goes, id) }
    }
  }

  reached = try survivors.reached_by(graph, BitSet.new(), goes, found.links)
  var stranded = copy found.searched
  stranded.add_all(records)
  stranded.remove_all(reached)
  stranded.remove_all(goes)

  ways_in = graph.holds_to(stranded, link => {
    not stranded.has(link.source()) and not goes.has(link.source())
  })

  if not ways_in.is_empty() or stranded.has_any(graph.permanent) { return none }
  prove every id: Id {
    every route: Route {
      if stranded.has(id) and route.leads_to(graph, BitSet.new(), id) { not route.avoids(goes) }
    }
  } by {
    meets_a_loss(graph, goes, stranded, route, id, route.records.size - 1)
  }

  reached
}

// Going back along a route from a stranded record, each is stranded too until one goes.
proof fn meets_a_loss(
  graph: Graph,
  goes: BitSet,
  stranded: BitSet,
  route: Route,
  end: Id,
  step: Int,
) {
  require not stranded.has_any(graph.permanent),
    every link in graph.links() {
      if link.kind() is :owns | :shares and stranded.has(link.target()) {
        stranded.has(link.source()) or goes.has(link.source())
      }
    }

  require route.leads_to(graph, BitSet.new(), end)
  require 0 <= step < route.records.size, stranded.has(route.records[step])
  claim not route.avoids(goes)

  if not goes.has(route.records[step - 1]) {
    meets_a_loss(graph, goes, stranded, route, end, step - 1)
  }
}
