// The owning and sharing links, in flat arrays that are indexed by record.
import ./graph { Graph, Link }
import ./names { Id }

pub type Holds {
  targets: Groups,  // two for each record, side by side: what it owns, and then what it shares
  sources: Groups,  // one for each record: those that own or share it
}

pub fn Holds.of(graph: Graph) -> Holds {
  links = graph.links_where(link => link.holds(), _ => true)
  targets = Groups.of(links, 2 * graph.record_count(), link => {
    (2 * Int(link.source()) + Int(not link.owns()), link.target())
  })

  sources = Groups.of(links, graph.record_count(), link => (Int(link.target()), link.source()))
  Holds { targets, sources }
}

pub fn Holds.link_count(self) -> Size { @targets.ids.size }

pub fn Holds.holders_of(self, id: Id) -> [Id] { @sources.run(id, 1) }

pub fn Holds.owned_by(self, id: Id) -> [Id] { @targets.run(2 * Int(id), 1) }

pub fn Holds.shared_by(self, id: Id) -> [Id] { @targets.run(2 * Int(id) + 1, 1) }

pub fn Holds.held_by(self, id: Id) -> [Id] { @targets.run(2 * Int(id), 2) }

// Group n is `ids[starts[n]..starts[n + 1]]`.
type Groups { starts: List<u32>, ids: List<Id> }

// A counting sort of the links that hold. `place` gives a link's group and the id to store there.
fn Groups.of(links: [Link], group_count: Int, place: fn(Link) -> (Int, Id)) -> Groups {
  var starts = List.filled(group_count + 1, u32(0))
  for link in links { starts[place(link).0] += 1 }

  for group in 1..starts.size { starts[group] += starts[group - 1] }

  // Each entry is now its group's end, and moves to its start as the group fills from the back.
  var ids = List.filled(starts[group_count], Id(0))
  for link in reverse links {
    (group, id) = place(link)
    starts[group] -= 1
    ids[starts[group]] = id
  }

  Groups { starts, ids }
}

// Returns the ids of `count` groups in a row.
fn Groups.run(self, first: Int, count: Int) -> [Id] { @ids[@starts[first]..@starts[first + count]] }
