// The records and the links between them.
import bitset { BitSet }
import masks
import parallel
import ./id_sets { set_of }
import ./names { Id, Names, Shelf, shelf_count }

// A link that holds its target keeps it in reach of the permanent collection. The cases are spelled
// as they are in a graph file.
pub table Kind | holds: Bool {
  owns         | true
  shares       | true
  protects     | false
  mentions     | false
}

// One end of a link. It's an id, with one of the two bits of the link's kind on top.
pub type End = u32

const kind_bit: End = 1 << 31

pub inline fn source_mark(kind: Kind) -> End {
  if kind is :shares | :mentions { kind_bit } else { 0 }
}

pub inline fn target_mark(kind: Kind) -> End {
  if kind.holds { 0 } else { kind_bit }
}

pub inline fn id_of(end: End) -> Id { end % kind_bit }

// This is for the source of a link that holds, or an end that has been given its mark.
pub inline fn is_share(end: End) -> Bool { end >= kind_bit }

pub type Link { source_end: End, target_end: End }

pub fn Link.new(source: Id, kind: Kind, target: Id) -> Link {
  require source < kind_bit, target < kind_bit

  // The rules and the code both read links through these three, so they can't be left unchecked.
  claim result.source() == source and result.kind() == kind and result.target() == target

  Link { source_end: source + source_mark(kind), target_end: target + target_mark(kind) }
}

pub inline fn Link.source(self) -> Id { id_of(@source_end) }

pub inline fn Link.target(self) -> Id { id_of(@target_end) }

pub inline fn Link.share_mark(self) -> End { @source_end & kind_bit }

pub inline fn Link.kind(self) -> Kind {
  if @holds() {
    if @source_end < kind_bit { :owns } else { :shares }
  } else {
    if @source_end < kind_bit { :protects } else { :mentions }
  }
}

// No two different links have the same one.
pub inline fn Link.sort_key(self) -> Int { Int.wrap((u64(@source_end) << 32) | u64(@target_end)) }

// These test the kind without a branch.
pub inline fn Link.holds(self) -> Bool { @target_end < kind_bit }

pub inline fn Link.owns(self) -> Bool { (@source_end < kind_bit) & @holds() }

pub inline fn Link.protects(self) -> Bool { (@source_end < kind_bit) & (not @holds()) }

// What one line of a graph file says. A comment counts as blank.
pub type Line = blank | record(Id) | link(Link)

// A line in outline is one of these, or else the shelf of the name that it declares.
pub const link_line: u8 = shelf_count
pub const blank_line: u8 = shelf_count + 1

// A run of the file's lines.
pub data Part {
  sources: List<End>,            // for each link, in order
  targets: List<End>,            // the same
  outline: List<u8>,             // for each line
  first_ids: [Id; shelf_count],  // of the names that it declares, which follow on from these
} where sources.size == targets.size, outline.count(form => form == link_line) == sources.size

pub inline fn Part.link(self, at: Int) -> Link {
  require 0 <= at < @sources.size

  Link { source_end: @sources[at], target_end: @targets[at] }
}

pub spec fn Part.links(self) -> [Link] { range_list(0, @sources.size).map(at => @link(at)) }

pub fn Part.hold_count(self) -> Size { @targets.count(end => end < kind_bit) }

// The links among these lines, in order.
pub spec fn links_in(lines: [Line]) -> [Link] {
  lines.flat_map(line => if line is :link(link) { [link] } else { [] })
}

// The id that a line declares follows on from those of the earlier lines with the same shelf.
spec fn Part.id_declared_at(self, at: Int) -> Int {
  require 0 <= at < @outline.size, @outline[at] < shelf_count

  @first_ids[@outline[at]] + @outline[..at].count(form => form == @outline[at])
}

pub fn Part.lines(self) -> List<Line> {
  claim links_in(result) == @links()
  claim result.size == @outline.size and every at, form in @outline {
    match result[at] {
      :link(_) => form == link_line
      :record(id) => form < shelf_count and id == @id_declared_at(at)
      :blank => form > link_line
    }
  }

  var lines = List<Line>(), next_ids = @first_ids, next_link = 0
  lines.reserve(@outline.size)
  for done, form in @outline {
    invariant lines.size == done
    invariant next_link == @outline[..done].count(each => each == link_line)
    invariant next_link <= @sources.size and links_in(lines) == @links()[..next_link]
    invariant every shelf in 0..shelf_count {
      next_ids[shelf] == @first_ids[shelf] + @outline[..done].count(each => each == shelf)
    }

    if form == link_line {
      lines.push(:link(@link(next_link)))
      next_link += 1
    } else if Shelf.of(form) is some(shelf) {
      lines.push(:record(next_ids[shelf]))
      next_ids[shelf] += 1
    } else {
      lines.push(:blank)
    }
  }

  lines
}

pub data Graph {
  names: Names,
  permanent: BitSet,
  parts: List<Part>,     // in the file's order
  checksums: List<u32>,  // of the text that each part was read from
  hold_count: Size,      // of the links that own or share
}

pub fn Graph.record_count(self) -> Size { @names.count() }

pub fn Graph.name(self, id: Id) -> Str { @names.name(id) }

// Returns the records that count as in reach by themselves.
pub fn Graph.roots(self, kept: BitSet) -> BitSet {
  var roots = copy @permanent
  roots.add_all(kept)
  roots
}

pub spec fn Graph.links(self) -> [Link] { @parts.flat_map(part => part.links()) }

// Only tests call this. It's here for its claim, that the lines they look at have just the links
// that the rules speak of.
pub fn Graph.lines(self) -> List<Line> {
  claim links_in(result) == @links()

  @parts.flat_map(part => part.lines())
}

pub type Side = source | target

pub inline fn Link.on(self, side: Side) -> Id {
  if side is :source { @source() } else { @target() }
}

// Returns the links that have one of these records on this side and pass the test, in the file's
// order. The test is run on a block of links at a time, so it shouldn't branch.
pub inline fn Graph.links_with(
  self,
  side: Side,
  records: BitSet,
  passes: pure fn(Link) -> Bool,
) -> List<Link> {
  claim every link in result {
    @links().has(link) and records.has(link.on(side)) and passes(link)
  }

  claim every link in @links() {
    if records.has(link.on(side)) and passes(link) { result.has(link) }
  }

  sieve = sieve_for(records)
  parallel.map(@parts, part => part.links_with(side, records, sieve, passes)).flatten()
}

// Returns the owning and sharing links that lead to one of these records and pass the test. It's
// only run on those, so it may be slow.
pub inline fn Graph.holds_to(self, records: BitSet, passes: pure fn(Link) -> Bool) -> List<Link> {
  claim every link in result {
    @links().has(link) and records.has(link.target()) and link.holds() and passes(link)
  }

  claim every link in @links() {
    if records.has(link.target()) and link.holds() and passes(link) { result.has(link) }
  }

  sieve = sieve_for(records)
  parallel.map(@parts, part => part.holds_to(records, sieve, passes)).flatten()
}

fn Part.holds_to(self, records: BitSet, sieve: [u8], passes: pure fn(Link) -> Bool) -> List<Link> {
  proved require sieves(sieve, records)
  claim every link in result {
    @links().has(link) and records.has(link.target()) and link.holds() and passes(link)
  }

  claim every link in @links() {
    if records.has(link.target()) and link.holds() and passes(link) { result.has(link) }
  }

  @links_with(:target, records, sieve, link => link.holds()).into_filtered(passes)
}

// Whether these are all owning and sharing links of the graph, and no two lead to the same record.
pub fn Graph.has_holds(self, links: [Link]) -> Bool {
  claim if result {
    every link in links { @links().has(link) and link.holds() }
  }

  var missing = set_of([], @record_count()), source_ends = List.filled(@record_count(), End(0))
  for done, link in links {
    invariant every earlier in links[..done] {
      earlier.holds()
        and missing.has(earlier.target())
        and source_ends.get(earlier.target()) == earlier.source_end
    }

    if not link.holds() or not missing.add(link.target()) { return false }
    source_ends[link.target()] = link.source_end
  }

  found = @holds_to(missing, link => source_ends[link.target()] == link.source_end)
  for link in found {
    invariant every wanted in links { missing.has(wanted.target()) or @links().has(wanted) }

    missing.remove(link.target())
  }

  missing.first_from(0) is none
}

// A sieve has a mark for the low 16 bits of each of a few records, which is much quicker to test
// than their set is. For more than a few it would rule little out, so then it's empty.
const sieve_size = 1 << 16
const max_sieved = 2048

spec fn sieves(sieve: [u8], records: BitSet) -> Bool {
  sieve.size == 0
    or (sieve.size == sieve_size and every id: Id {
      if records.has(id) { sieve[id % sieve_size] != 0 }
    })
}

fn sieve_for(records: BitSet) -> List<u8> {
  claim sieves(result, records)

  if records.count() > max_sieved { return [] }
  var sieve = List.filled(sieve_size, u8(0))
  for id in records.list() { sieve[id % sieve_size] = 1 }
  sieve
}

const block_size = 16

simd fn Part.links_with(
  self,
  side: Side,
  records: BitSet,
  sieve: [u8],
  passes: pure fn(Link) -> Bool,
) -> List<Link> {
  proved require sieves(sieve, records)
  claim every link in result {
    @links().has(link) and records.has(link.on(side)) and passes(link)
  }

  claim every link in @links() {
    if records.has(link.on(side)) and passes(link) { result.has(link) }
  }

  ends = if side is :source { @sources[..] } else { @targets[..] }
  prove every at in 0..ends.size { @links()[at] == @link(at) and @links().has(@link(at)) }

  var found = List<Link>(), start = 0
  while start < ends.size {
    // The prover finds the first of these by itself. It's here for the reader.
    invariant every link in found {
      @links().has(link) and records.has(link.on(side)) and passes(link)
    }

    invariant every at in 0..start {
      if records.has(@link(at).on(side)) and passes(@link(at)) { found.has(@link(at)) }
    }

    if sieve.size == sieve_size { start = skip_unmarked(ends, start, sieve) }
    if start + block_size <= ends.size {
      @add_links(edit found, start, @test_block(ends, start, records, passes))
      start += block_size
    } else if start < ends.size {
      if records.has(id_of(ends[start])) and passes(@link(start)) { found.push(@link(start)) }
      start += 1
    }
  }

  found
}

// Returns a bit for each link of the block, which is set if its end is one of the records and it
// passes.
inline fn Part.test_block(
  self,
  ends: [End],
  start: Size,
  records: BitSet,
  passes: pure fn(Link) -> Bool,
) -> u64 {
  require start + block_size <= ends.size, ends.size == @sources.size
  claim every k in 0..64 {
    has_bit(result, k)
      == (k < block_size and records.has(id_of(ends[start + k])) and passes(@link(start + k)))
  }

  has_record: u64 = masks.bitmask_x16(k => records.has(id_of(ends[start + k])))
  if has_record == 0 { return 0 }
  has_record & masks.bitmask_x16(k => passes(@link(start + k)))
}

// Adds the links of the block whose bits are set.
inline fn Part.add_links(self, edit found: List<Link>, start: Size, mask: u64) {
  claim every link in old found { found.has(link) }
  claim every k in 0..64 {
    if has_bit(mask, k) { found.has(@link(start + k)) }
  }

  claim every link in found {
    (old found).has(link) or any k in 0..64 { has_bit(mask, k) and link == @link(start + k) }
  }

  var left = mask
  while left != 0 {
    invariant every k in 0..64 {
      if has_bit(left, k) {
        has_bit(mask, k)
      } else if has_bit(mask, k) {
        found.has(@link(start + k))
      }
    }

    found.push(@link(start + masks.first_set_bit(left)))
    left = masks.clear_first_set_bit(left)
  }
}

// Passes over whole blocks in which no end is marked, and returns where it stops.
inline fn skip_unmarked(ends: [End], from: Size, sieve: [u8]) -> Size {
  require sieve.size == sieve_size, from <= ends.size
  claim from <= result <= ends.size
  claim every at in from..result { sieve[ends[at] % sieve_size] == 0 }

  var start = from
  while start + block_size <= ends.size {
    ends.prefetch(start + 512)
    var marks: u8 = 0
    for k in 0..block_size { marks |= sieve[ends[start + k] % sieve_size] }
    if marks != 0 { break }
    start += block_size
  }

  start
}

// Returns the records in the order in which the file first names them, in a link or a declaration.
// It may stop once it has `enough`.
pub fn Graph.in_order_of_appearance(self, records: BitSet, enough: Size? = none) -> List<Id> {
  claim every id in result { records.has(id) }
  claim every id: Id {
    if enough is none and records.has(id) { result.has(id) }
  }

  var waiting = copy records, ordered = List<Id>()
  count = records.count()
  for part in @parts {
    invariant is_divided(records, ordered, waiting)

    if ordered.size >= count - 1 { break }
    for id in part.records_appearing() {
      if waiting.remove(id) { ordered.push(id) }
    }

    if enough is some(size) and ordered.size >= size { return ordered }
  }

  ordered + waiting.list().map(id => Id(id))
}

spec fn is_divided(records: BitSet, ordered: [Id], waiting: BitSet) -> Bool {
  every id: Id { records.has(id) == (ordered.has(id) or waiting.has(id)) }
}

fn Part.records_appearing(self) -> List<Id> {
  var ids = List<Id>()
  for line in @lines() {
    match line {
      :blank => {}
      :record(id) => ids.push(id)
      :link(link) => ids.extend([link.source(), link.target()])
    }
  }

  ids
}

pub fn Graph.in_order_of_declaration(self, records: BitSet) -> List<Id> {
  claim every id: Id { result.has(id) == records.has(id) }
  claim every at, id in result { not result[..at].has(id) }

  if records.is_empty() { return [] }
  var waiting = copy records, ordered = List<Id>()
  for id in parallel.map(@parts, part => part.declared_among(records)).flatten() {
    invariant is_divided(records, ordered, waiting)
    invariant every at, earlier in ordered {
      not waiting.has(earlier) and not ordered[..at].has(earlier)
    }

    if waiting.remove(id) { ordered.push(id) }
  }

  if not waiting.is_empty() { panic("each record is declared") }
  ordered
}

fn Part.declared_among(self, records: BitSet) -> List<Id> {
  @lines().filter_map(line => if line is :record(id) and records.has(id) { id } else { none })
}
