// The owning and sharing links, by the record at each end.
//
// Most plans touch a tiny part of the graph, and a few scans of the links find that part in less
// time and memory than it takes to group them all.
import ./graph { Graph, Link }
import ./groups { Direction, Groups }
import ./id_sets { set_of }
import ./names { Id }

pub type Holds {
  pub readonly targets: Groups,  // what each record owns or shares
  pub readonly sources: Groups,  // those that own or share it
  pub readonly is_complete: Bool,
}

pub fn Holds.all(graph: Graph) -> Holds {
  Holds {
    targets: Groups.all(graph, :forward),
    sources: Groups.all(graph, :backward),
    is_complete: true,
  }
}

pub fn Holds.into_sources(take self) -> Groups { take @sources }

// By this many scans, grouping all the links would have been as quick.
const max_scans = 16

type Budget { scans: Int, links: Int }

// Returns the targets of every record that could go with those requested, and the sources of every
// record that a search could visit, unless that's too many.
pub fn Holds.near(graph: Graph, requested: [Id]) -> Holds? {
  var budget = Budget { scans: max_scans, links: 1024 + graph.hold_count / 128 }
  (targets, leaving) = try follow(graph, requested, :forward, edit budget)
  doubted = leaving.filter(link => not link.owns()).map(link => link.target())
  (sources, _) = try follow(graph, doubted, :backward, edit budget)
  Holds { targets, sources, is_complete: false }
}

// Follows holding links as far as they lead from these records, with a scan for each step. Going
// backward, it stops at permanent records as a search does.
fn follow(
  graph: Graph,
  first: [Id],
  direction: Direction,
  edit budget: Budget,
) -> (Groups, List<Link>)? {
  var seen = if direction is :forward {
    set_of([], graph.record_count())
  } else {
    copy graph.permanent
  }

  var groups = Groups.empty(), followed = List<Link>(), reached = copy first
  loop {
    reached.retain(id => seen.add(id))
    if reached.is_empty() { return (groups, followed) }
    if budget.scans == 0 { return none }

    edge = set_of(reached, graph.record_count())
    links = graph.links_with(direction.from, edge, link => link.holds())
    budget.scans -= 1
    budget.links -= links.size
    if budget.links < 0 { return none }

    for link in links { groups.add(link, direction) }
    reached = links.map(link => link.on(direction.to))
    followed.append(links)
  }
}
