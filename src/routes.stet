// Finds routes from the permanent collection to the records that lose a sharer and stay, so that
// the audit can see that they're in reach without marking the whole graph.
//
// The tracer's searches won't do, since a route that one found may have been lost since.
import bitset { BitSet }
import ./graph { End, Graph, Link, id_of, is_share }
import ./groups { Groups }
import ./names { Id }

// A batch's searches take a step at a time together, so that they all wait for memory at once.
const batch_size = 128

// Each link starts at a permanent or kept record or at the end of an earlier one, and no two lead
// to the same record. A survivor that was searched is out of reach, unless it's one of those.
pub data Routes { links: List<Link>, searched: BitSet }

// Finds links that lead to each of these survivors, if it's in reach.
pub fn to(records: BitSet, graph: Graph, kept: BitSet, sources: Groups, goes: BitSet) -> Routes {
  var finder = Finder {
    sources,
    goes,
    seen: graph.roots(kept),
    reached: graph.roots(kept),
    last_waiting: List.filled(graph.record_count(), u32(0)),
  }

  finder.reached.remove_all(goes)
  for batch in records.list().chunks(batch_size) { finder.search_from(batch) }
  Routes { links: take finder.links, searched: take finder.seen }
}

// Each record's holders are looked at once. If none is known to be in reach, its links wait for one
// to be.
type Finder {
  sources: read Groups,
  goes: read BitSet,
  seen: BitSet,
  reached: BitSet,
  links: List<Link> = [],
  waiting: List<Waiting> = [],
  last_waiting: List<u32>,  // for each record, the number of the last link that waits for it
}

// They're numbered from 1, so 0 stands for none.
data Waiting { link: Link, previous: u32 }

simd fn Finder.search_from(edit self, starts: [Size]) {
  sources = @sources
  var round = starts.map(id => Id(id)), next_round = List<Id>(), groups = List<[End]>()
  round.retain(id => @seen.add(id))
  while not round.is_empty() {
    for record in round {
      sources.prefetch_start(record)
      @last_waiting.prefetch(record)
    }

    groups.clear()
    for record in round {
      ends = sources.of(record)
      ends.prefetch(0)
      groups.push(ends)
    }

    for at, record in round { @search(record, groups[at], edit next_round) }
    swap(edit round, edit next_round)
    next_round.clear()
  }
}

inline fn Finder.search(edit self, record: Id, holders: [End], edit unsearched: List<Id>) {
  if holders.first_where(end => @reached.has(id_of(end))) is some(end) {
    return @reach(link_from(end, record))
  }

  for end in holders {
    holder = id_of(end)
    if @goes.has(holder) { continue }
    @waiting.push(Waiting { link: link_from(end, record), previous: @last_waiting[holder] })
    @last_waiting[holder] = u32(@waiting.size)
    if @seen.add(holder) { unsearched.push(holder) }
  }
}

// Adds the link, and all those that were waiting for it in turn.
inline fn Finder.reach(edit self, link: Link) {
  var next = @links.size
  @add(link)
  while next < @links.size {
    var number = @last_waiting[@links[next].target()]
    next += 1
    while number > 0 {
      @add(@waiting[number - 1].link)
      number = @waiting[number - 1].previous
    }
  }
}

inline fn Finder.add(edit self, link: Link) {
  if @reached.add(link.target()) { @links.push(link) }
}

inline fn link_from(end: End, target: Id) -> Link {
  Link(id_of(end), if is_share(end) { :shares } else { :owns }, target)
}
