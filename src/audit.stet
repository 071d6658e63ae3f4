// Checks the tracer's answer against the rules, in two scans of the links. The tracer is written
// for speed and isn't proved, but this is, and no plan is made without it.
import bitset { BitSet }
import ./flags { set_of }
import ./graph { Graph, Link }
import ./names { Id }

// What's requested goes, and so does all that's owned by a record that goes.
pub spec fn cascades(graph: Graph, requested: [Id], goes: BitSet) -> Bool {
  (every id in requested { goes.has(id) }) and every link in graph.links() {
    if link.kind() is :owns and goes.has(link.source()) { goes.has(link.target()) }
  }
}

// A shared record stays while any reachable sharer remains, unless it or its owner is deleted.
pub spec fn keeps_shared(graph: Graph, requested: [Id], goes: BitSet) -> Bool {
  every route: List<Id> {
    if is_route(graph, goes, route) {
      every link in graph.links() {
        if link.kind() is :shares and link.source() == route[route.size - 1] {
          not goes.has(link.target())
            or requested.has(link.target())
            or loses_an_owner(graph, goes, link.target())
        }
      }
    }
  }
}

// The route starts at a permanent record, each record on it owns or shares the next, and all stay.
spec fn is_route(graph: Graph, goes: BitSet, route: [Id]) -> Bool {
  route.size > 0
    and graph.permanent.has(route[0])
    and (every id in route { not goes.has(id) })
    and every step in 1..route.size { owns_or_shares(graph, route[step - 1], route[step]) }
}

spec fn owns_or_shares(graph: Graph, source: Id, target: Id) -> Bool {
  any link in graph.links() {
    link.kind() is :owns | :shares and link.source() == source and link.target() == target
  }
}

spec fn loses_an_owner(graph: Graph, goes: BitSet, record: Int) -> Bool {
  any link in graph.links() {
    link.kind() is :owns and link.target() == record and goes.has(link.source())
  }
}

// The links that lead to a record in `out_of_reach`, from one that stays.
pub fn entering(graph: Graph, goes: BitSet, out_of_reach: BitSet) -> List<Link> {
  claim are_entering(result, graph, goes, out_of_reach)

  graph.links_with(:target, out_of_reach, link => not goes.has(link.source()))
}

pub spec fn are_entering(links: [Link], graph: Graph, goes: BitSet, out_of_reach: BitSet) -> Bool {
  (every link in links { graph.links().has(link) and not goes.has(link.source()) })
    and every link in graph.links() {
      if out_of_reach.has(link.target()) and not goes.has(link.source()) { links.has(link) }
    }
}

// `out_of_reach` has the records that the tracer found to be so, and all that go. It isn't trusted,
// but it saves marking the whole graph. `links` are those `entering` it, which the plan needs too.
pub fn passes(
  graph: Graph,
  requested: [Id],
  goes: BitSet,
  out_of_reach: BitSet,
  links: [Link],
) -> Bool {
  proved require are_entering(links, graph, goes, out_of_reach)
  claim if result { cascades(graph, requested, goes) }
  claim if result { keeps_shared(graph, requested, goes) }
  claim if result { out_of_reach.has_all(goes) }

  must_go = forced_losses(graph, requested, goes)
  if not goes.has_all(must_go) or not out_of_reach.has_all(goes) { return false }

  var stranded = copy out_of_reach
  stranded.remove_all(goes)
  if stranded.has_any(graph.permanent) { return false }

  for link in links {
    if link.holds() & (not out_of_reach.has(link.source())) & (not must_go.has(link.target())) {
      return false
    }
  }

  prove every route: List<Id> {
    if is_route(graph, goes, route) { not out_of_reach.has(route[route.size - 1]) }
  } by {
    route_is_in_reach(graph, goes, out_of_reach, route, route.size - 1)
  }

  true
}

// Returns the records that were requested or lose an owner.
fn forced_losses(graph: Graph, requested: [Id], goes: BitSet) -> BitSet {
  claim every id in requested { result.has(id) }
  claim every link in graph.links() {
    if link.kind() is :owns and goes.has(link.source()) { result.has(link.target()) }
  }

  claim every id: Id {
    if result.has(id) { requested.has(id) or loses_an_owner(graph, goes, id) }
  }

  var must_go = set_of(requested, graph.record_count())
  for link in graph.links_with(:source, goes, link => link.owns()) { must_go.add(link.target()) }

  must_go
}

// If a set has no surviving permanent record, and no link leads to a survivor in it from outside,
// then no route enters it.
proof fn route_is_in_reach(graph: Graph, goes: BitSet, out: BitSet, route: [Id], step: Int) {
  require is_route(graph, goes, route), 0 <= step < route.size
  require every id: Id {
    if graph.permanent.has(id) and not goes.has(id) { not out.has(id) }
  }

  require every link in graph.links() {
    if link.kind() is :owns | :shares and not out.has(link.source()) {
      goes.has(link.target()) or not out.has(link.target())
    }
  }

  claim not out.has(route[step])

  if step > 0 { route_is_in_reach(graph, goes, out, route, step - 1) }
}
