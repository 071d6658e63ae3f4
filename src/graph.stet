// The records and the links between them.
import bitset { BitSet }
import masks
import parallel
import ./names { Id, Names, Shelf, shelf_count }

// A link that holds its target keeps it in reach of the permanent collection. The cases are spelled
// as they are in a graph file.
pub table Kind | holds: Bool {
  owns         | true
  shares       | true
  protects     | false
  mentions     | false
}

// One end of a link. It's an id, with one of the two bits of the link's kind on top.
pub type End = u32

const kind_bit: End = 1 << 31

pub inline fn source_mark(kind: Kind) -> End {
  if kind is :shares | :mentions { kind_bit } else { 0 }
}

pub inline fn target_mark(kind: Kind) -> End {
  if kind.holds { 0 } else { kind_bit }
}

pub inline fn id_of(end: End) -> Id { end % kind_bit }

// This is for the source of a link that holds, or an end that has been given its mark.
pub inline fn is_share(end: End) -> Bool { end >= kind_bit }

pub type Link { source_end: End, target_end: End }

pub fn Link.new(source: Id, kind: Kind, target: Id) -> Link {
  require source < kind_bit, target < kind_bit

  Link { source_end: source + source_mark(kind), target_end: target + target_mark(kind) }
}

pub inline fn Link.source(self) -> Id { id_of(@source_end) }

pub inline fn Link.target(self) -> Id { id_of(@target_end) }

pub inline fn Link.share_mark(self) -> End { @source_end & kind_bit }

pub inline fn Link.kind(self) -> Kind {
  if @holds() {
    if @source_end < kind_bit { :owns } else { :shares }
  } else {
    if @source_end < kind_bit { :protects } else { :mentions }
  }
}

// These test the kind without a branch.
pub inline fn Link.holds(self) -> Bool { @target_end < kind_bit }

pub inline fn Link.owns(self) -> Bool { (@source_end < kind_bit) & @holds() }

pub inline fn Link.protects(self) -> Bool { (@source_end < kind_bit) & (not @holds()) }

// What one line of a graph file says. A comment counts as blank.
pub type Line = blank | record(Id) | link(Link)

// A line in outline is one of these, or else the shelf of the name that it declares.
pub const link_line: u8 = shelf_count
pub const blank_line: u8 = shelf_count + 1

// A run of the file's lines.
pub data Part {
  sources: List<End>,            // for each link, in order
  targets: List<End>,            // the same
  outline: List<u8>,             // for each line
  first_ids: [Id; shelf_count],  // of the names that it declares, which follow on from these
}

pub inline fn Part.link(self, at: Int) -> Link {
  Link { source_end: @sources[at], target_end: @targets[at] }
}

pub fn Part.hold_count(self) -> Size { @targets.count(end => end < kind_bit) }

pub fn Part.lines(self) -> List<Line> {
  var lines = List<Line>(), next_ids = @first_ids, next_link = 0
  lines.reserve(@outline.size)
  for form in @outline {
    if form == link_line {
      lines.push(:link(@link(next_link)))
      next_link += 1
    } else if Shelf.of(form) is some(shelf) {
      lines.push(:record(next_ids[shelf]))
      next_ids[shelf] += 1
    } else {
      lines.push(:blank)
    }
  }

  lines
}

pub data Graph {
  names: Names,
  permanent: BitSet,
  parts: List<Part>,  // in the file's order
  hold_count: Size,   // of the links that own or share
}

pub fn Graph.record_count(self) -> Size { @names.count() }

pub fn Graph.name(self, id: Id) -> Str { @names.name(id) }

pub spec fn Graph.links(self) -> [Link] {
  @parts.flat_map(part => range_list(0, part.sources.size).map(at => part.link(at)))
}

pub fn Graph.lines(self) -> List<Line> { @parts.flat_map(part => part.lines()) }

pub type Side = source | target

pub inline fn Link.on(self, side: Side) -> Id {
  if side is :source { @source() } else { @target() }
}

// Returns the links that have one of these records on this side and pass the test, in the file's
// order. The test is run on a block of links at a time, so it shouldn't branch.
pub inline fn Graph.links_with(
  self,
  side: Side,
  records: BitSet,
  passes: pure fn(Link) -> Bool,
) -> List<Link> {
  sieve = sieve_for(records)
  parallel
    .map(@parts, part => {
      ends = if side is :source { part.sources[..] } else { part.targets[..] }
      part.links_with(ends, records, sieve, passes)
    })
    .flatten()
}

// A sieve has a mark for the low 16 bits of each of a few records, which is much quicker to test
// than their set is. For more than a few it would rule little out, so then it's empty.
const sieve_size = 1 << 16
const max_sieved = 2048

fn sieve_for(records: BitSet) -> List<u8> {
  if records.count() > max_sieved { return [] }
  var sieve = List.filled(sieve_size, u8(0))
  for id in records.list() { sieve[id % sieve_size] = 1 }
  sieve
}

const block_size = 16

// `ends` is the part's sources or its targets.
simd fn Part.links_with(
  self,
  ends: [End],
  records: BitSet,
  sieve: [u8],
  passes: fn(Link) -> Bool,
) -> List<Link> {
  var found = List<Link>(), start = 0
  loop {
    if sieve.size == sieve_size { start = skip_unmarked(ends, start, sieve) }
    if start + block_size > ends.size { break }
    block = ends[start..start + block_size]
    sources = @sources[start..start + block_size]
    targets = @targets[start..start + block_size]
    var passed: u64 = masks.bitmask_x16(k => records.has(id_of(block[k])))
    if passed != 0 {
      passed &= masks.bitmask_x16(k => passes(Link {
        source_end: sources[k],
        target_end: targets[k],
      }))
    }

    while passed != 0 {
      found.push(@link(start + masks.first_set_bit(passed)))
      passed = masks.clear_first_set_bit(passed)
    }

    start += block_size
  }

  for at in start..ends.size {
    if records.has(id_of(ends[at])) and passes(@link(at)) { found.push(@link(at)) }
  }

  found
}

// Passes over whole blocks in which no end is marked, and returns where it stops.
inline fn skip_unmarked(ends: [End], from: Size, sieve: [u8]) -> Size {
  require sieve.size == sieve_size

  var start = from
  while start + block_size <= ends.size {
    ends.prefetch(start + 512)
    var marks: u8 = 0
    for k in 0..block_size { marks |= sieve[ends[start + k] % sieve_size] }
    if marks != 0 { break }
    start += block_size
  }

  start
}

// Returns the records in the order in which the file first names them, in a link or a declaration.
// It may stop once it has `enough`.
pub fn Graph.in_order_of_appearance(self, records: BitSet, enough: Size? = none) -> List<Id> {
  var waiting = copy records, ordered = List<Id>()
  count = records.count()
  for part in @parts {
    if ordered.size >= count - 1 { break }
    for line in part.lines() {
      ends = match line {
        :blank => continue
        :record(id) => [id, id]
        :link(link) => [link.source(), link.target()]
      }

      for id in ends {
        if waiting.remove(id) { ordered.push(id) }
      }
    }

    if enough is some(size) and ordered.size >= size { return ordered }
  }

  ordered + waiting.list().map(id => Id(id))
}
