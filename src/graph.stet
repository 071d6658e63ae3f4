// The records and the links between them.
import ./names { Id, Names }

// A link that holds its target keeps it in reach of the permanent collection. The cases are spelled
// as they are in a graph file.
pub table Kind | holds: Bool {
  owns         | true
  shares       | true
  protects     | false
  mentions     | false
}

pub data Link { source: Id, kind: Kind, target: Id }

// What one line of a graph file says. A comment counts as blank.
pub type Line = blank | record(Id) | link(Link)

pub data Graph {
  names: Names,
  is_permanent: List<Bool>,  // by id
  lines: List<Line>,         // one for each line of the file, in order
}

pub fn Graph.record_count(self) -> Size { @is_permanent.size }

pub fn Graph.name(self, id: Id) -> Str { @names.name(id) }
