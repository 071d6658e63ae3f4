// The records and the links between them.
import bitset { BitSet }
import masks
import parallel
import ./name_index { NameIndex }
import ./names { Id, Names, Shelf, shelf_count }

// A link that holds its target keeps it in reach of the permanent collection. The cases are spelled
// as they are in a graph file.
pub table Kind | holds: Bool {
  owns         | true
  shares       | true
  protects     | false
  mentions     | false
}

// One end of a link. It's an id, with one of the two bits of the link's kind on top.
pub type End = u32

const kind_bit: End = 1 << 31

pub inline fn source_mark(kind: Kind) -> End {
  if kind is :shares | :mentions { kind_bit } else { 0 }
}

pub inline fn target_mark(kind: Kind) -> End {
  if kind.holds { 0 } else { kind_bit }
}

pub inline fn id_of(end: End) -> Id { end % kind_bit }

// This is for the source of a link that holds, or an end that has been given its mark.
pub inline fn is_share(end: End) -> Bool { end >= kind_bit }

pub type Link { source_end: End, target_end: End }

pub fn Link.new(source: Id, kind: Kind, target: Id) -> Link {
  require source < kind_bit, target < kind_bit

  Link { source_end: source + source_mark(kind), target_end: target + target_mark(kind) }
}

pub inline fn Link.source(self) -> Id { id_of(@source_end) }

pub inline fn Link.target(self) -> Id { id_of(@target_end) }

pub inline fn Link.share_mark(self) -> End { @source_end & kind_bit }

pub inline fn Link.kind(self) -> Kind {
  if @holds() {
    if @source_end < kind_bit { :owns } else { :shares }
  } else {
    if @source_end < kind_bit { :protects } else { :mentions }
  }
}

// These test the kind without a branch.
pub inline fn Link.holds(self) -> Bool { @target_end < kind_bit }

pub inline fn Link.owns(self) -> Bool { (@source_end < kind_bit) & @holds() }

pub inline fn Link.protects(self) -> Bool { (@source_end < kind_bit) & (not @holds()) }

// What one line of a graph file says. A comment counts as blank.
pub type Line = blank | record(Id) | link(Link)

// A line in outline is one of these, or else the shelf of the name that it declares.
pub const link_line: u8 = shelf_count
pub const blank_line: u8 = shelf_count + 1

// A run of the file's lines.
pub data Part {
  sources: List<End>,            // for each link, in order
  targets: List<End>,            // the same
  outline: List<u8>,             // for each line
  first_ids: [Id; shelf_count],  // of the names that it declares, which follow on from these
}

pub inline fn Part.link(self, at: Int) -> Link {
  Link { source_end: @sources[at], target_end: @targets[at] }
}

pub fn Part.hold_count(self) -> Size { @targets.count(end => end < kind_bit) }

pub fn Part.lines(self) -> List<Line> {
  var lines = List<Line>(), next_ids = @first_ids, next_link = 0
  lines.reserve(@outline.size)
  for form in @outline {
    if form == link_line {
      lines.push(:link(@link(next_link)))
      next_link += 1
    } else if Shelf.of(form) is some(shelf) {
      lines.push(:record(next_ids[shelf]))
      next_ids[shelf] += 1
    } else {
      lines.push(:blank)
    }
  }

  lines
}

pub data Graph {
  names: Names,
  index: NameIndex,
  permanent: BitSet,
  parts: List<Part>,  // in the file's order
  hold_count: Size,   // of the links that own or share
}

pub fn Graph.record_count(self) -> Size { @names.count() }

pub fn Graph.name(self, id: Id) -> Str { @names.name(id) }

pub fn Graph.find(self, name: Str) -> Id? { @index.find(@names, name) }

pub spec fn Graph.links(self) -> [Link] {
  @parts.flat_map(part => range_list(0, part.sources.size).map(at => part.link(at)))
}

pub fn Graph.lines(self) -> List<Line> { @parts.flat_map(part => part.lines()) }

// Returns the links that pass both tests, in the file's order. Each test is run on a block of links
// at a time, so it shouldn't branch, and the second is skipped for a block that all fail the first.
pub inline fn Graph.links_where(
  self,
  first: pure fn(Link) -> Bool,
  second: pure fn(Link) -> Bool,
) -> List<Link> {
  parallel.map(@parts, part => part.links_where(first, second)).flatten()
}

const block_size = 32

simd fn Part.links_where(self, first: fn(Link) -> Bool, second: fn(Link) -> Bool) -> List<Link> {
  var found = List<Link>(), start = 0
  while start + block_size <= @sources.size {
    sources = @sources[start..start + block_size]
    targets = @targets[start..start + block_size]
    var passed: u64 =
      masks.bitmask_x32(k => first(Link { source_end: sources[k], target_end: targets[k] }))
    if passed != 0 {
      passed &= masks.bitmask_x32(k => second(Link {
        source_end: sources[k],
        target_end: targets[k],
      }))
    }

    while passed != 0 {
      found.push(@link(start + masks.first_set_bit(passed)))
      passed = masks.clear_first_set_bit(passed)
    }

    start += block_size
  }

  for at in start..@sources.size {
    if first(@link(at)) and second(@link(at)) { found.push(@link(at)) }
  }

  found
}

// Returns the records in the order in which the file first names them, in a link or a declaration.
// It may stop once it has `enough`.
pub fn Graph.in_order_of_appearance(self, records: BitSet, enough: Size? = none) -> List<Id> {
  var waiting = copy records, ordered = List<Id>()
  count = records.count()
  for part in @parts {
    if ordered.size >= count - 1 { break }
    for line in part.lines() {
      ends = match line {
        :blank => continue
        :record(id) => [id, id]
        :link(link) => [link.source(), link.target()]
      }

      for id in ends {
        if waiting.remove(id) { ordered.push(id) }
      }
    }

    if enough is some(size) and ordered.size >= size { return ordered }
  }

  ordered + waiting.list().map(id => Id(id))
}
