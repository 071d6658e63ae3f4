// Checks the tracer's answer against the rules, in two passes over the graph. The tracer is written
// for speed and isn't proved, but this is, and no plan is made without it.
import ./flags { flags_for, is_set }
import ./graph { Graph, Link }
import ./names { Id }

// What's requested goes, and so does all that's owned by a record that goes.
pub spec fn cascades(graph: Graph, requested: [Id], goes: [Bool]) -> Bool {
  (every id in requested { is_set(goes, id) }) and every link in graph.links() {
    if link.kind is :owns and is_set(goes, link.source) { is_set(goes, link.target) }
  }
}

// A shared record stays while any reachable sharer remains, unless it or its owner is deleted.
pub spec fn keeps_shared(graph: Graph, requested: [Id], goes: [Bool]) -> Bool {
  every route: List<Id> {
    if is_route(graph, goes, route) {
      every link in graph.links() {
        if link.kind is :shares and link.source == route[route.size - 1] {
          not is_set(goes, link.target)
            or requested.has(link.target)
            or loses_an_owner(graph.links(), goes, link.target)
        }
      }
    }
  }
}

// The route starts at a permanent record, each record on it owns or shares the next, and all stay.
spec fn is_route(graph: Graph, goes: [Bool], route: [Id]) -> Bool {
  route.size > 0
    and is_set(graph.is_permanent, route[0])
    and (every id in route { not is_set(goes, id) })
    and every step in 1..route.size { owns_or_shares(graph, route[step - 1], route[step]) }
}

spec fn owns_or_shares(graph: Graph, source: Id, target: Id) -> Bool {
  any link in graph.links() {
    link.kind is :owns | :shares and link.source == source and link.target == target
  }
}

spec fn loses_an_owner(links: [Link], goes: [Bool], record: Int) -> Bool {
  any link in links {
    link.kind is :owns and link.target == record and is_set(goes, link.source)
  }
}

// `in_reach` is the tracer's last marking. It isn't trusted, but it saves marking again.
pub fn passes(graph: Graph, requested: [Id], goes: [Bool], in_reach: [Bool]) -> Bool {
  tested claim if result { cascades(graph, requested, goes) }
  tested claim if result { keeps_shared(graph, requested, goes) }

  must_go = forced_losses(graph, requested, goes)
  for id, is_permanent in graph.is_permanent {
    if must_go[id] and not goes[id] { return false }
    if is_permanent and not goes[id] and not in_reach[id] { return false }
  }

  unexplained = graph.links_where(link => {
    link.kind.holds
      and in_reach[link.source]
      and not if goes[link.target] { must_go[link.target] } else { in_reach[link.target] }
  })

  if not unexplained.is_empty() { return false }

  prove every route: List<Id> {
    if is_route(graph, goes, route) { is_set(in_reach, route[route.size - 1]) }
  } by {
    route_is_marked(graph, goes, in_reach, route, route.size - 1)
  }

  true
}

// Returns which records were requested or lose an owner.
fn forced_losses(graph: Graph, requested: [Id], goes: [Bool]) -> List<Bool> {
  tested claim result.size == graph.record_count()
  tested claim every id in requested { is_set(result, id) }
  tested claim every link in graph.links() {
    if link.kind is :owns and is_set(goes, link.source) { is_set(result, link.target) }
  }

  tested claim every id: Id {
    if is_set(result, id) { requested.has(id) or loses_an_owner(graph.links(), goes, id) }
  }

  var must_go = flags_for(requested, graph.record_count())
  for link in graph.links_where(link => link.kind is :owns and goes[link.source]) {
    must_go[link.target] = true
  }

  must_go
}

// A marking that has every surviving permanent record, and that no link leads out of, has them all.
proof fn route_is_marked(graph: Graph, goes: [Bool], marked: [Bool], route: [Id], step: Int) {
  require is_route(graph, goes, route), 0 <= step < route.size
  require every id in 0..graph.is_permanent.size {
    if graph.is_permanent[id] and not is_set(goes, id) { is_set(marked, id) }
  }

  require every link in graph.links() {
    if link.kind is :owns | :shares and is_set(marked, link.source) {
      is_set(goes, link.target) or is_set(marked, link.target)
    }
  }

  claim is_set(marked, route[step])

  if step > 0 { route_is_marked(graph, goes, marked, route, step - 1) }
}
