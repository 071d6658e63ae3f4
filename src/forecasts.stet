// Runs a long queue's short searches ahead of their turn, on all cores.
//
// A search only learns of the losses through the records that it visits, and a record that's out of
// reach stays so. So a forecast is just what the search would find in its turn, unless one of those
// records has fallen out of reach since. The plan is then the same as if there were no forecasts.
import bitset { BitSet }
import parallel
import ./graph { id_of }
import ./groups { Groups }
import ./names { Id }

// A record that has lost this sharer, and goes too if it turns out to be out of reach.
pub data Doubt { record: Id, sharer: Id }

pub type Verdict = in_reach | out_of_reach | undecided

pub data Outcome { verdict: Verdict, steps: u8 }

// What a search reads.
pub data Scene { sources: read Groups, roots: read BitSet, out_of_reach: read BitSet }

// The searches of a chunk take a step at a time together, so that they all wait for memory at once.
const chunk_size = 128

type Chunk {
  outcomes: [Outcome; chunk_size],
  visited: List<Id>,  // a row for each search, in which its first record also fills any spare room
}

// The forecasts for a run of doubts, in order.
pub type Forecasts { pub readonly doubts: List<Doubt>, chunks: List<Chunk>, row_size: Size }

pub fn Forecasts.of(take doubts: List<Doubt>, scene: Scene, max_steps: u8) -> Forecasts {
  chunks = parallel.map(doubts.chunks(chunk_size).list(), run => search_all(run, scene, max_steps))
  Forecasts { doubts, chunks, row_size: Int(max_steps) + 1 }
}

// A forecast is in the cache of the core that made it.
pub inline fn Forecasts.prefetch(self, at: Size) { @visited(at).prefetch(0) }

pub inline fn Forecasts.outcome(self, at: Size) -> Outcome {
  @chunks[at / chunk_size].outcomes[at % chunk_size]
}

// Returns the doubt's record if it's forecast to go. Otherwise it's record 0, which costs less to
// prefetch again than a branch would.
pub inline fn Forecasts.likely_loss(self, at: Size) -> Id {
  @doubts[at].record * Id(Int(@outcome(at).verdict is :out_of_reach))
}

pub inline fn Forecasts.visited(self, at: Size) -> [Id] {
  @chunks[at / chunk_size].visited.chunk(at % chunk_size, @row_size)
}

// Whether nothing that the search visited after its first record has fallen out of reach.
pub inline fn Forecasts.holds_true(self, at: Size, out_of_reach: BitSet) -> Bool {
  var has_fallen = false
  for record in @visited(at)[1..] { has_fallen = has_fallen | out_of_reach.has(record) }
  not has_fallen
}

// A search that's under way. It has yet to follow the records from `next` up to `count` in its row.
data Search { number: u8, next: u8, count: u8, steps: u8 }

simd fn search_all(doubts: [Doubt], scene: Scene, max_steps: u8) -> Chunk {
  require doubts.size <= chunk_size

  row_size = Int(max_steps) + 1
  var outcomes = [Outcome { verdict: :in_reach, steps: 0 }; chunk_size]
  var visited = List.filled(doubts.size * row_size, Id(0))
  var searches = [Search { number: 0, next: 0, count: 0, steps: 0 }; chunk_size], active = 0
  for number, doubt in doubts {
    visited.chunk(number, row_size).fill(doubt.record)
    scene.sources.prefetch_start(doubt.record)
    searches[active] = Search { number: u8(number), next: 0, count: 1, steps: 0 }
    active += Int((not scene.roots.has(doubt.record)) & (not scene.out_of_reach.has(doubt.record)))
  }

  var holders: [[u32]; chunk_size] = [[]; chunk_size]
  while active > 0 {
    for at, search in searches[..active] {
      holders[at] = scene.sources.of(visited[search.number * row_size + search.next])
      holders[at].prefetch(0)
    }

    var still_active = 0
    for at in 0..active {
      var search = searches[at]
      if holders[at].size > max_steps - search.steps {
        outcomes[search.number] = Outcome { verdict: :undecided, steps: max_steps }
        continue
      }

      edit row = visited.chunk(search.number, row_size)
      for end in holders[at] {
        holder = id_of(end)
        var is_new = not scene.out_of_reach.has(holder)
        for earlier in row[..search.count] { is_new = is_new & (earlier != holder) }
        row[search.count] = if is_new { holder } else { row[0] }
        search.count += u8(Int(is_new))
      }

      search.steps += u8(holders[at].size)
      search.next += 1
      if search.next == search.count {
        outcomes[search.number] = Outcome { verdict: :out_of_reach, steps: search.steps }
      } else if scene.roots.has(row[search.next]) {
        outcomes[search.number] = Outcome { verdict: :in_reach, steps: search.steps }
      } else {
        scene.sources.prefetch_start(row[search.next])
        searches[still_active] = search
        still_active += 1
      }
    }

    active = still_active
  }

  Chunk { outcomes, visited }
}
