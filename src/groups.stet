// For each record, the other ends of the holding links that leave it, or of those that reach it.
import masks
import parallel
import ./graph { End, Graph, Link, Part, Side }
import ./names { Id }

pub table Direction | from: Side | to: Side {
  forward           | :source    | :target
  backward          | :target    | :source
}

inline fn key_of(link: Link, direction: Direction) -> Id { link.on(direction.from) }

inline fn end_of(link: Link, direction: Direction) -> End {
  link.share_mark() + link.on(direction.to)
}

// It either has every record, in pages of consecutive ids, or just a few. A group is in the file's
// order, and each of its ends is marked if the link is a share.
pub type Groups { pages: List<Page> = [], page_bits: PageBits = 0, few: Map<Id, List<End>> = Map() }

type PageBits = Int where 0 <= it < 32

// The group of its record n is `ends[starts[n]..starts[n + 1]]`, and bit n is set if that has any.
type Page { starts: List<u32>, ends: List<End>, is_used: List<u64> }

pub fn Groups.empty() -> Groups { Groups {} }

pub fn Groups.add(edit self, link: Link, direction: Direction) {
  require @pages.is_empty()

  @few.get_or_insert(key_of(link, direction), []).push(end_of(link, direction))
}

pub inline fn Groups.of(self, id: Id) -> [End] {
  if @pages.is_empty() { return @few_of(id) }
  page = @pages[id >> @page_bits]
  at = @place_in_page(id)
  page.ends[page.starts[at]..page.starts[at + 1]]
}

fn Groups.few_of(self, id: Id) -> [End] {
  if @few.get(id) is some(ends) { ends } else { [] }
}

inline fn Groups.place_in_page(self, id: Id) -> Int { Int(id) & ((1 << @page_bits) - 1) }

// This is quicker than `of`, as it reads only a bit.
pub inline fn Groups.is_known_empty(self, id: Id) -> Bool {
  if @pages.is_empty() { return false }
  at = @place_in_page(id)
  ((@pages[id >> @page_bits].is_used[at / 64] >> (at % 64)) & 1) == 0
}

// Reading a group takes two fetches. This starts the first, and `prefetch_ends` the second.
pub inline fn Groups.prefetch_start(self, id: Id) {
  if not @pages.is_empty() { @pages[id >> @page_bits].starts.prefetch(@place_in_page(id)) }
}

pub inline fn Groups.prefetch_ends(self, id: Id) { @of(id).prefetch(0) }

// The links are first sorted by page, a run of parts at a time, and then each page is sorted in a
// core's cache. Both are counting sorts, which keep the file's order.
const page_count_bits = 8
const max_pages = 1 << page_count_bits
const parts_per_run = 8

data Entry { key: Id, end: End }
data Run { entries: List<Entry>, starts: [u32; max_pages + 1] }

pub inline fn Groups.all(graph: Graph, direction: Direction) -> Groups {
  page_bits = max(graph.record_count().bit_width() - page_count_bits, 6)
  runs = parallel.map(graph.parts.chunks(parts_per_run).list(), parts => {
    sort_by_page(parts, direction, page_bits)
  })

  page_count = (graph.record_count() >> page_bits) + 1
  Groups {
    pages: parallel.filled_by(page_count, page => sort_page(runs, page, page_bits)),
    page_bits,
  }
}

inline fn sort_by_page(parts: [Part], direction: Direction, page_bits: PageBits) -> Run {
  var entries = List<Entry>()
  for part in parts { add_holds(part, direction, edit entries) }
  sorted_run(entries, page_bits)
}

inline fn add_holds(part: Part, direction: Direction, edit entries: List<Entry>) {
  var count = entries.size
  entries.grow_by(part.sources.size, Entry { key: 0, end: 0 })
  edit room = entries[..]
  for at in 0..part.sources.size {
    link = part.link(at)
    room[count] = Entry { key: key_of(link, direction), end: end_of(link, direction) }
    count += Int(link.holds())
  }

  entries.truncate(count)
}

simd fn sorted_run(unsorted: [Entry], page_bits: PageBits) -> Run {
  var starts = [u32(0); max_pages + 1]
  for entry in unsorted { starts[(entry.key >> page_bits) + 1] += 1 }
  for page in 0..max_pages { starts[page + 1] += starts[page] }

  var next = copy starts, entries = List.filled(unsorted.size, Entry { key: 0, end: 0 })
  for entry in unsorted {
    edit place = next[entry.key >> page_bits]
    entries[place] = entry
    place += 1
  }

  Run { entries, starts }
}

simd fn sort_page(runs: [Run], page: Size, page_bits: PageBits) -> Page {
  first_id = page << page_bits
  var starts = List.filled((1 << page_bits) + 1, u32(0))
  for number, run in runs {
    if runs.get(number + 2) is some(later) { later.prefetch(page) }
    for entry in run.on(page) { starts[entry.key - first_id] += 1 }
  }

  is_used = List.filled_by(starts.size / 64, word => {
    counts = starts[64 * word..][..64]
    masks.bitmask_x64(k => counts[k] != 0)
  })

  var total: u32 = 0
  for edit start in starts {
    total += start
    start = total
  }

  // Each start is now its group's end, and moves to its start as the group fills from the back.
  var ends = List.filled(total, End(0))
  for run in reverse runs {
    for entry in reverse run.on(page) {
      edit place = starts[entry.key - first_id]
      place -= 1
      ends[place] = entry.end
    }
  }

  Page { starts, ends, is_used }
}

inline fn Run.on(self, page: Size) -> [Entry] { @entries[@starts[page]..@starts[page + 1]] }

inline fn Run.prefetch(self, page: Size) {
  for at in 0..min(@on(page).size, 128) by 8 { @on(page).prefetch(at) }
}
