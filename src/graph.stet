// The records and the links between them.
import parallel
import ./name_index { NameIndex }
import ./names { Id, Names, Shelf, shelf_count }

// A link that holds its target keeps it in reach of the permanent collection. The cases are spelled
// as they are in a graph file.
pub table Kind | holds: Bool {
  owns         | true
  shares       | true
  protects     | false
  mentions     | false
}

pub data Link { source: Id, kind: Kind, target: Id }

// What one line of a graph file says. A comment counts as blank.
pub type Line = blank | record(Id) | link(Link)

// One end of a stored link. It's an id, with one of the two bits of the link's kind on top.
pub type End = u32

const kind_bit: End = 1 << 31

pub inline fn id_of(end: End) -> Id { end % kind_bit }

pub inline fn source_mark(kind: Kind) -> End {
  if kind is :shares | :mentions { kind_bit } else { 0 }
}

pub inline fn target_mark(kind: Kind) -> End {
  if kind.holds { 0 } else { kind_bit }
}

// A line in outline is one of these, or else the shelf of the name that it declares.
pub const link_line: u8 = shelf_count
pub const blank_line: u8 = shelf_count + 1

// A run of the file's lines.
pub data Part {
  sources: List<End>,            // for each link, in order
  targets: List<End>,            // the same
  outline: List<u8>,             // for each line
  first_ids: [Id; shelf_count],  // of the names that it declares, which follow on from these
}

pub inline fn Part.link(self, at: Int) -> Link {
  (source, target) = (@sources[at], @targets[at])
  kind: Kind = if target < kind_bit {
    if source < kind_bit { :owns } else { :shares }
  } else {
    if source < kind_bit { :protects } else { :mentions }
  }

  Link { source: id_of(source), kind, target: id_of(target) }
}

pub fn Part.lines(self) -> List<Line> {
  var lines = List<Line>(), next_ids = @first_ids, next_link = 0
  lines.reserve(@outline.size)
  for form in @outline {
    if form == link_line {
      lines.push(:link(@link(next_link)))
      next_link += 1
    } else if Shelf.of(form) is some(shelf) {
      lines.push(:record(next_ids[shelf]))
      next_ids[shelf] += 1
    } else {
      lines.push(:blank)
    }
  }

  lines
}

pub data Graph {
  names: Names,
  index: NameIndex,
  is_permanent: List<Bool>,  // by id
  parts: List<Part>,         // in the file's order
}

pub fn Graph.record_count(self) -> Size { @is_permanent.size }

pub fn Graph.name(self, id: Id) -> Str { @names.name(id) }

pub fn Graph.find(self, name: Str) -> Id? { @index.find(@names, name) }

pub spec fn Graph.links(self) -> [Link] {
  @parts.flat_map(part => range_list(0, part.sources.size).map(at => part.link(at)))
}

pub fn Graph.lines(self) -> List<Line> { @parts.flat_map(part => part.lines()) }

// Returns the links that pass the test, in the file's order.
pub inline fn Graph.links_where(self, passes: pure fn(Link) -> Bool) -> List<Link> {
  parallel
    .map(@parts, part => {
      var found = List<Link>()
      for at in 0..part.sources.size {
        if passes(part.link(at)) { found.push(part.link(at)) }
      }

      found
    })
    .flatten()
}

// Returns the records in the order in which the file first names them, in a link or a declaration.
pub fn Graph.in_order_of_appearance(self, records: [Id]) -> List<Id> {
  var waiting = Set.of(records), ordered = List<Id>()
  for part in @parts {
    if waiting.size <= 1 { break }
    for line in part.lines() {
      ends = match line {
        :blank => continue
        :record(id) => [id, id]
        :link(link) => [link.source, link.target]
      }

      for id in ends {
        if waiting.swap_remove(id) { ordered.push(id) }
      }
    }
  }

  ordered + waiting.keys()
}
