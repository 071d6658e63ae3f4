// The records and the links between them.
import ./name_index { NameIndex }
import ./names { Id, Names }

// A link that holds its target keeps it in reach of the permanent collection. The cases are spelled
// as they are in a graph file.
pub table Kind | holds: Bool {
  owns         | true
  shares       | true
  protects     | false
  mentions     | false
}

pub data Link { source: Id, kind: Kind, target: Id }

// What one line of a graph file says. A comment counts as blank.
pub type Line = blank | record(Id) | link(Link)

pub data Graph {
  names: Names,
  index: NameIndex,
  is_permanent: List<Bool>,  // by id
  lines: List<Line>,         // one for each line of the file, in order
}

pub fn Graph.record_count(self) -> Size { @is_permanent.size }

pub fn Graph.name(self, id: Id) -> Str { @names.name(id) }

pub fn Graph.find(self, name: Str) -> Id? { @index.find(@names, name) }

// Returns the records in the order in which the file first names them, in a link or a declaration.
pub fn Graph.in_order_of_appearance(self, records: [Id]) -> List<Id> {
  var waiting = Set.of(records), ordered = List<Id>()
  for line in @lines {
    if waiting.is_empty() { break }
    ends = match line {
      :blank => continue
      :record(id) => [id, id]
      :link(link) => [link.source, link.target]
    }

    for id in ends {
      if waiting.swap_remove(id) { ordered.push(id) }
    }
  }

  ordered + waiting.keys()
}
