// Finds routes from the permanent collection to the records that lose a sharer and stay, so that
// the audit can see that they're in reach without marking the whole graph.
//
// The tracer's own searches won't do, since a route that one found may have been lost since.
import bitset { BitSet }
import ./graph { End, Graph, Link, id_of, is_share }
import ./groups { Groups }
import ./names { Id }

// A group is fetched in two steps, this many records apart.
const fetch_distance = 16

// Returns links that lead to each of these records, if it's in reach. Each starts at a permanent
// record or at the end of an earlier one, and no two lead to the same record.
pub fn to(records: [Id], graph: Graph, sources: Groups, out_of_reach: BitSet) -> List<Link> {
  var finder = Finder {
    sources,
    seen: copy out_of_reach,
    reached: copy graph.permanent,
    last_waiting: List.filled(graph.record_count(), u32(0)),
  }

  finder.reached.remove_all(out_of_reach)
  finder.seen.add_all(graph.permanent)
  for at, record in records {
    if records.get(at + 2 * fetch_distance) is some(later) { sources.prefetch_start(later) }
    if records.get(at + fetch_distance) is some(later) { sources.prefetch_ends(later) }
    finder.search_from(record)
  }

  take finder.links
}

// Each record's holders are looked at once. If none is known to be in reach, its links wait for one
// to be.
type Finder {
  sources: read Groups,
  seen: BitSet,
  reached: BitSet,
  links: List<Link> = [],
  unsearched: List<Id> = [],
  waiting: List<Waiting> = [],
  last_waiting: List<u32>,  // for each record, the number of the last link that waits for it
}

// They're numbered from 1, so 0 stands for none.
data Waiting { link: Link, previous: u32 }

inline fn Finder.search_from(edit self, start: Id) {
  if @seen.add(start) { @unsearched.push(start) }
  while @unsearched.pop() is some(record) {
    ends = @sources.of(record)
    if ends.first_where(end => @reached.has(id_of(end))) is some(end) {
      @reach(link_from(end, record))
      continue
    }

    for end in ends {
      holder = id_of(end)
      @waiting.push(Waiting { link: link_from(end, record), previous: @last_waiting[holder] })
      @last_waiting[holder] = u32(@waiting.size)
      if @seen.add(holder) { @unsearched.push(holder) }
    }
  }
}

// Adds the link, and all those that were waiting for it in turn.
inline fn Finder.reach(edit self, link: Link) {
  var next = @links.size
  @add(link)
  while next < @links.size {
    var number = @last_waiting[@links[next].target()]
    next += 1
    while number > 0 {
      @add(@waiting[number - 1].link)
      number = @waiting[number - 1].previous
    }
  }
}

inline fn Finder.add(edit self, link: Link) {
  if @reached.add(link.target()) { @links.push(link) }
}

inline fn link_from(end: End, target: Id) -> Link {
  Link(id_of(end), if is_share(end) { :shares } else { :owns }, target)
}
